// The background under a window, as shown by bands beside it that are free of lines.
import ./energy { Span }
import ./estimates { Estimate, counted }
import ./rates { Window }
import ./sums { Tally }

// A band is written as a window is, with the name of the window that it serves.
pub type Bands = one(Window) | two(below: Window, above: Window)

pub data Banded { window: Window, bands: Bands } where are_beside(bands, window)

fn are_beside(bands: Bands, window: Window) -> Bool {
  match bands {
    :one(band) => band.high <= window.low or window.high <= band.low
    :two(below, above) => below.high <= window.low and window.high <= above.low
  }
}

pub data BadCorrection { message: Text }

pub fn check_name(name: Str, windows: [Window]) {
  matches = windows.count(window => window.name == name)
  if matches != 1 {
    fail BadCorrection { message: "{name} must name exactly one window, but names {matches}" }
  }
}

// Returns the windows that have bands, in their order.
pub fn with_bands(windows: [Window], bands: [Window]) -> List<Banded> {
  for band in bands { check_name(band.name, windows) }
  windows.filter_map(window => {
    own: Bands = match bands.filter(band => band.name == window.name) {
      [] => return none
      [band] => :one(band)
      [a, b] => if a.low < b.low { :two(a, b) } else { :two(b, a) }
      else => fail misplaced_bands(window)
    }

    if not are_beside(own, window) { fail misplaced_bands(window) }
    Banded { window, bands: own }
  })
}

fn misplaced_bands(window: Window) -> BadCorrection {
  BadCorrection {
    message: "the window {window} may have one band on each side, and none that overlaps it",
  }
}

pub fn Banded.spans(self) -> List<Span> {
  match @bands {
    :one(band) => [@window.span(), band.span()]
    :two(below, above) => [@window.span(), below.span(), above.span()]
  }
}

pub fn Banded.background(self, tally: Tally) -> Estimate {
  match @bands {
    :one(band) => counted_in(band, tally).times(width(@window), width(band))
    :two(below, above) => {
      share_of(below, above, @window, tally).plus(share_of(above, below, @window, tally))
    }
  }
}

pub fn Banded.less_background(self, tally: Tally) -> Estimate {
  counted_in(@window, tally).minus(@background(tally))
}

// What one of two bands adds to the background. The further off the other is, the more it counts.
fn share_of(band: Window, other: Window, window: Window, tally: Tally) -> Estimate {
  counted_in(band, tally)
    .times(width(window) * distance(window, other), width(band) * distance(band, other))
}

fn counted_in(window: Window, tally: Tally) -> Estimate { counted(tally.counts[window.span()]) }
fn width(window: Window) -> i128 { window.high.units - window.low.units }

// Twice the distance between their middles, which is a whole number of units.
fn distance(a: Window, b: Window) -> i128 {
  (a.low.units + a.high.units - b.low.units - b.high.units).abs()
}
