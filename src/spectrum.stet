// Moves whole counts from one set of channels to another.
//
// Each new channel gets the difference between the counts below its two edges. Only those running
// totals are rounded, so the roundings cancel and no count can be lost.
import ./energy { Grid, Kev, Scale }

pub type Count = Int where it >= 0

// Counts on an energy scale. `running[n]` is the total of the channels before n.
pub type Spectrum {
  pub readonly scale: Scale,
  pub readonly counts: List<Count>,
  running: List<Int>,
}
  claim @running.size == @counts.size + 1
  claim every n in 0..@running.size { @running[n] == @counts[..n].sum() }

pub fn Spectrum.new(scale: Scale, counts: [Count]) -> Spectrum {
  claim result.scale == scale and result.counts == counts

  var running: List<Int> = [0]
  for channel, count in counts { running.push(running[channel] + count) }
  Spectrum { scale, counts, running }
}

// Takes each channel's counts to be spread evenly across it, and rounds to the nearest count.
pub fn Spectrum.counts_below(self, energy: Kev) -> Count {
  distance = energy.units - @scale.offset.units
  if distance <= 0 { return 0 }

  gain = @scale.gain.units
  channel = distance / gain
  if channel >= @counts.size { return @total() }

  share = @counts[channel].mul_div(distance % gain, gain, :half_up)
    else panic("a share is at most the whole")
  @running[channel] + share
}

pub fn Spectrum.counts_between(self, low: Kev, high: Kev) -> Count {
  require low <= high

  @counts_below(high) - @counts_below(low)
}

fn Spectrum.total(self) -> Count { @running[@counts.size] }

// Counts on a grid, with those that fall outside it on either side.
pub data Binned { below: Count, channels: List<Count>, above: Count }

pub spec fn Binned.total(self) -> Int { @below + @channels.sum() + @above }

pub fn Spectrum.rebin(self, grid: Grid) -> Binned {
  claim result.channels.size == grid.channels

  // No count is lost or invented.
  claim result.total() == @counts.sum()

  below = @counts_below(grid.scale.edge(0))
  var channels = List<Count>(), placed = below
  for channel in 0..grid.channels {
    reached = @counts_below(grid.scale.edge(channel + 1))
    channels.push(reached - placed)
    placed = reached
  }

  Binned { below, channels, above: @total() - placed }
}
