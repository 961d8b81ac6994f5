// The background under a window, as shown by bands beside it that are free of lines.
part proofs/backgrounds

import ./energy { Span }
import ./estimates { Estimate, counted }
import ./rates { Window }
import ./sums { Tally }

// A band is written as a window is, with the name of the window that it serves.
pub type Bands = one(Window) | two(below: Window, above: Window)

pub data Banded { window: Window, bands: Bands } where are_beside(bands, window)

fn are_beside(bands: Bands, window: Window) -> Bool {
  match bands {
    :one(band) => band.high <= window.low or window.high <= band.low
    :two(below, above) => below.high <= window.low and window.high <= above.low
  }
}

pub data BadCorrection { message: Text }

pub fn check_name(name: Str, windows: [Window]) {
  matches = windows.count(window => window.name == name)
  if matches != 1 {
    fail BadCorrection { message: "{name} must name exactly one window, but names {matches}" }
  }
}

// Returns the windows that have bands, in their order.
pub fn with_bands(windows: [Window], bands: [Window]) -> List<Banded> {
  for band in bands { check_name(band.name, windows) }
  windows.filter_map(window => {
    own: Bands = match bands.filter(band => band.name == window.name) {
      [] => return none
      [band] => :one(band)
      [a, b] => if a.low < b.low { :two(a, b) } else { :two(b, a) }
      else => fail misplaced_bands(window)
    }

    if not are_beside(own, window) { fail misplaced_bands(window) }
    Banded { window, bands: own }
  })
}

fn misplaced_bands(window: Window) -> BadCorrection {
  BadCorrection {
    message: "the window {window} may have one band on each side, and none that overlaps it",
  }
}

pub spec fn Banded.needs(self, span: Span) -> Bool {
  span == @window.span() or match @bands {
    :one(band) => span == band.span()
    :two(below, above) => span == below.span() or span == above.span()
  }
}

pub fn Banded.spans(self) -> List<Span> {
  claim every span: Span { result.has(span) == @needs(span) }

  match @bands {
    :one(band) => [@window.span(), band.span()]
    :two(below, above) => [@window.span(), below.span(), above.span()]
  }
}

// A background with `(level + slope × energy) / divisor` counts in each unit of energy.
spec data Straight { level: Int, slope: Int, divisor: Int }

// Its integral from one end of the window to the other, times twice its divisor.
spec fn Straight.area(self, window: Window) -> Int {
  (low, high) = (window.low.units, window.high.units)
  2 * @level * (high - low) + @slope * (high * high - low * low)
}

spec fn Straight.fills(self, band: Window, tally: Tally) -> Bool {
  tally.counts.get(band.span()) is some(count) and 2 * @divisor * count == @area(band)
}

pub fn Banded.background(self, tally: Tally) -> Estimate {
  // If two bands hold a straight background, this is just what that puts in the window.
  claim every line: Straight {
    if @bands is :two(below, above) and line.fills(below, tally) and line.fills(above, tally) {
      result.is_ratio(line.area(@window), 2 * line.divisor)
    }
  }

  match @bands {
    :one(band) => counted_in(band, tally).times(width(@window), width(band))
    :two(below, above) => {
      lower = share_of(below, above, @window, tally)
      upper = share_of(above, below, @window, tally)
      both = lower.plus(upper)
      prove every line: Straight {
        if line.fills(below, tally) and line.fills(above, tally) {
          both.is_ratio(line.area(@window), 2 * line.divisor)
        }
      } by {
        shares_make_the_area(line, @window, below, above, lower, upper, both)
      }

      both
    }
  }
}

pub fn Banded.less_background(self, tally: Tally) -> Estimate {
  // Nothing is left of a straight background, however high or steep it is.
  claim every line: Straight {
    if @bands is :two(below, above)
        and line.divisor > 0
        and line.fills(below, tally)
        and line.fills(above, tally)
        and line.fills(@window, tally) {
      result.amount.value() == 0
    }
  } by {
    nothing_is_left(line, @window, tally.counts[@window.span()], @background(tally))
  }

  counted_in(@window, tally).minus(@background(tally))
}

// What one of two bands adds to the background. The further off the other is, the more it counts.
fn share_of(band: Window, other: Window, window: Window, tally: Tally) -> Estimate {
  claim every line: Straight {
    if line.fills(band, tally) {
      result.is_ratio(line.share(band, other, window), 2 * line.divisor * distance(band, other))
    }
  } by {
    share_of_a_line(line, band, other, window, tally.counts[band.span()], result)
  }

  counted_in(band, tally)
    .times(width(window) * distance(window, other), width(band) * distance(band, other))
}

fn counted_in(window: Window, tally: Tally) -> Estimate { counted(tally.counts[window.span()]) }
fn width(window: Window) -> i128 { window.high.units - window.low.units }

// Twice the distance between their middles, which is a whole number of units.
fn distance(a: Window, b: Window) -> i128 {
  (a.low.units + a.high.units - b.low.units - b.high.units).abs()
}
