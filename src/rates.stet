// Count rates in the energy windows that the chemist chooses.
import ./energy { Energy, Grid, Kev, Span, kev_text }
import ./runs { Name }
import ./spectrum { Count }
import ./sums { Sum }

pub data Window { name: Name, low: Energy, high: Energy } where low < high

pub Window is Shown {
  fn text(self) -> Text { "{@name}={kev_text(@low)}:{kev_text(@high)}" }
}

pub Window is FromText {
  misfit = "must be NAME=LOW:HIGH, from 0 to 1000 keV with LOW below HIGH, as in Fe=6.2:6.6"

  fn read(text: Str) -> Window? {
    (name, range) = text.cut_last('=')
    (low_text, high_text) = (try range).cut(':')
    low = try Energy.of(try Kev.read(low_text))
    high = try Energy.of(try Kev.read(try high_text))
    if low < high { Window { name: try Name.of(name), low, high } } else { none }
  }
}

pub fn Window.span(self) -> Span { Span { low: @low, high: @high } }

pub fn Window.is_inside(self, grid: Grid) -> Bool {
  grid.scale.edge(0) <= @low and @high <= grid.scale.edge(grid.channels)
}

pub type Rate { pub readonly counts: Count, pub readonly live_ms: Int } where live_ms > 0

// A measurement's channel that's partly in the window gives that part of its counts.
pub fn rate_in(window: Window, sum: Sum) -> Rate {
  require sum.in_windows.has(window.span()), sum.live_ms > 0

  // A rate uses the live time of exactly the measurements that were summed.
  claim result.live_ms == sum.members.values().sum(member => member.live_ms)
  claim result.counts <= sum.total

  // Its counts come from each measurement's own channels, so the common ones can't change them.
  claim result.counts
    == sum.members.values().sum(member => member.spectrum.nearest_between(window.low, window.high))

  // A window of whole channels has just what the chemist gets by adding up those channels.
  claim every first in 0..sum.grid.channels {
    every end in first..=sum.grid.channels {
      if window.low == sum.grid.scale.edge(first) and window.high == sum.grid.scale.edge(end) {
        result.counts == sum.binned.channels[first..end].sum()
      }
    }
  }

  prove every first in 0..sum.grid.channels {
    every end in first..=sum.grid.channels {
      if window.low == sum.grid.scale.edge(first) and window.high == sum.grid.scale.edge(end) {
        sum.in_windows[window.span()] == sum.binned.channels[first..end].sum()
      }
    }
  } by {
    sums.channels_add_up(sum, first, end)
  }

  Rate { counts: sum.in_windows[window.span()], live_ms: sum.live_ms }
}

// How many of a sum's measurements had no channels for some of this window's energies. Their live
// time is in the rate all the same, so it may be too low.
pub fn count_falling_short(window: Window, sum: Sum) -> Int {
  // It counts just the measurements that miss part of the window, whatever the common channels are.
  claim result == sum.members.values().count(member => not member.reaches(window.low, window.high))

  sum.members.count((_, member) => not member.span.covers(window.span()))
}

const places = 4
const parts = 10_000

// Counts per live second, to the nearest ten-thousandth.
fn Rate.parts_per_second(self) -> i128 {
  claim 2 * (result * @live_ms - @counts * 10_000_000).abs() <= @live_ms

  (2 * i128(@counts) * 1000 * parts + @live_ms) / (2 * i128(@live_ms))
}

pub fn Rate.per_second_text(self) -> Text {
  scaled = @parts_per_second()
  "{scaled / parts}.{Int(scaled % parts).zero_pad(places)}"
}

// One standard deviation of the rate, from counting noise alone.
pub fn Rate.uncertainty_text(self) -> Text {
  (F64(@counts).sqrt() * 1000.0 / F64(@live_ms)).to_fixed(places)
}
