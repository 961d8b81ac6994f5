// Finds the peaks in a spectrum with a top-hat filter.
//
// The top hat is three strips of channels side by side, each as wide as a peak. Twice the middle
// one less the outer two is zero on a flat or evenly sloping background, and positive on a peak. A
// stretch of positions where it's positive is a lobe, and a lobe's center of mass is the peak's
// position.
import ./runs { RawCounts }

// How many standard deviations of counting noise a peak must rise above both of its sides.
const min_significance = 8

// The first two are in channels, and `uncertainty` is about one standard deviation of the
// position's error. `height` is how many counts it stands above one side, plus how many above the
// other.
pub data Peak { position: F64, uncertainty: F64, height: F64 }

// The three strips' counts when the middle one is centered on `position`.
data TopHat { position: F64, left: Int, middle: Int, right: Int }

fn TopHat.response(self) -> Int { 2 * @middle - @left - @right }

// This compares with the higher side, so that a step in the background isn't taken for a peak.
fn TopHat.is_significant(self) -> Bool {
  side = max(@left, @right)
  F64(@middle - side) > F64(min_significance) * F64(@middle + side).sqrt()
}

fn slide_top_hat(counts: RawCounts, width: Int) -> List<TopHat> {
  var running: List<Int> = [0]
  for channel, count in counts { running.push(running[channel] + count) }

  var slid = List<TopHat>()
  for start in width..=counts.size - 2 * width {
    slid.push(TopHat {
      position: F64(start) + F64(width) / 2.0,
      left: running[start] - running[start - width],
      middle: running[start + width] - running[start],
      right: running[start + 2 * width] - running[start + width],
    })
  }

  slid
}

fn center_of(lobe: [TopHat]) -> F64 {
  lobe.sum(at => at.position * F64(at.response())) / lobe.sum(at => F64(at.response()))
}

// A significant lobe. `height` is its greatest response, and `noise` is one standard deviation of
// that.
data Lobe { center: F64, height: F64, noise: F64 }

fn Lobe.new(stretch: [TopHat]) -> Lobe {
  top = stretch.max_by(at => at.response()) else panic("a stretch isn't empty")
  noise = F64(4 * top.middle + top.left + top.right).sqrt()
  Lobe { center: center_of(stretch), height: F64(top.response()), noise }
}

// A center is moved by counting noise, and by where the peak happens to lie between channel edges.
// The constants here and in `push_from` were fitted to Gaussian peaks, and peaks.tests checks them.
fn Lobe.scatter(self, width: F64) -> F64 {
  (0.4 * width * @noise / @height).hypot(0.18 / width.pow(1.5))
}

// The response dips beside a peak, and that dip eats into a neighbor's lobe and moves its center.
fn Lobe.push_from(self, neighbor: Lobe, width: F64) -> F64 {
  widths_apart = (neighbor.center - @center) / width
  4.0 * width * neighbor.height / @height * (-widths_apart.powi(2) / 1.2).exp()
}

// Returns the peaks in rising order, where channel n runs from n to n + 1. `width` is a peak's full
// width at half its height, in channels.
pub fn find(counts: RawCounts, width: Int) -> List<Peak> {
  require width >= 1

  slid = slide_top_hat(counts, width)
  stretches = slid.chunks_by(at => at.response() > 0)
  var lobes = List<Lobe>()

  // The first and last stretches are cut off by the spectrum's ends, so their centers are unknown.
  for index in 1..stretches.size - 1 {
    if stretches[index].any(at => at.is_significant()) { lobes.push(Lobe(stretches[index])) }
  }

  List.filled_by(lobes.size, n => {
    var uncertainty = lobes[n].scatter(F64(width))
    for beside in [n - 1, n + 1] {
      neighbor = lobes.get(beside) else continue
      uncertainty = uncertainty.hypot(lobes[n].push_from(neighbor, F64(width)))
    }

    Peak { position: lobes[n].center, uncertainty, height: lobes[n].height }
  })
}
