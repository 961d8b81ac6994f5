import ./energy { Grid, Kev, Scale }
import ./fixtures { run_of, windows_of }
import ./sums { Sum }

fn banded(window: Str, bands: Str) -> Banded {
  with_bands(windows_of(window), windows_of(bands))[0]
}

test "bands go to the window that they name, in any order" {
  [iron, titanium, low, high] = windows_of("Fe=6:7 Ti=4:5 Fe=4:6 Fe=7:8") else panic("it has four")
  shared = Window { ..high, name: "Ti" }
  expect with_bands([iron] + windows_of("All=1:9 All=2:9") + [titanium], [shared, high, low]) == [
    Banded { window: iron, bands: :two(low, high) },
    Banded { window: titanium, bands: :one(shared) },
  ]
}

test "a band has to name exactly one window" {
  expect banded(each("fe=6:7", "Fe=6:7 Fe=6:7", "Fe=6:7 Fe=8:9"), "Fe=1:2") fails BadCorrection {
    ..,
  }
}

test "a band can't overlap its window, or share a side with another" {
  bands = each(
    "Fe=5:6.000000001",
    "Fe=6.999999999:8",
    "Fe=6.2:6.4",
    "Fe=5:8",
    "Fe=4:5 Fe=6.5:8",
    "Fe=4:5 Fe=4:5",
    "Fe=4:5 Fe=5:6",
    "Fe=8:9 Fe=7:8",
    "Fe=4:5 Fe=7:8 Fe=8:9",
  )

  expect banded("Fe=6:7", bands) fails BadCorrection { .. }
}

// The channels are 1 keV wide, from 0.
fn tally_of(target: Banded, counts: [u32]) -> Tally {
  scale = Scale { offset: 0, gain: 1 }
  var sum = Sum(Grid { scale, channels: 1 }, tallied: [target.spans()])
  sum.add(run_of(:sample("A"), 1, counts), scale)
  sum.tallies[target.spans()]
}

test "one band gives a level background, and two a sloping one" {
  for (bands, background) in [("A=0:1", "20"), ("A=4:7", "140"), ("A=0:1 A=4:7", "56")] {
    target = banded("A=1:3", bands)
    expect target.background(tally_of(target, [10, 500, 500, 0, 60, 70, 80])).per_second_text(1000)
      == "{background}.0000"
  }
}

type Stretch = Int where 1 <= it <= 200
type Gap = Int where 0 <= it <= 200

fn whole_kevs(low: Int, size: Int) -> Window {
  Window {
    name: "A",
    low: Kev.units(low * 1_000_000_000),
    high: Kev.units((low + size) * 1_000_000_000),
  }
}

test "two bands take off all of a straight background, and none of a line" (
  widths: [Stretch; 3],
  gaps: [Gap; 2],
  level: u16,
  slope: u16,
  line: u16,
) {
  is_rising = each(true, false)
  window_low = widths[0] + gaps[0]
  above = whole_kevs(window_low + widths[1] + gaps[1], widths[2])
  window = whole_kevs(window_low, widths[1])
  target = Banded { window, bands: :two(whole_kevs(0, widths[0]), above) }
  var counts = List.filled_by(1000, n => u32(60_000 * Int(level) + 5 * n * slope))
  if not is_rising { counts.reverse() }
  counts[window_low] += line
  expect target.less_background(tally_of(target, counts)).per_second_text(1000) == "{line}.0000"
}
