// Moves whole counts from one set of channels to another.
//
// Each new channel gets the difference between the counts below its two edges. Only those running
// totals are rounded, so the roundings cancel and no count can be lost.
import ./energy { Grid, Kev, Scale, max_channels }

pub type Count = Int where it >= 0

// Counts on an energy scale. `running[n]` is the total of the channels before n.
pub type Spectrum {
  pub readonly scale: Scale,
  pub readonly counts: List<Count>,
  running: List<Int>,
}
  claim @running.size == @counts.size + 1
  claim every n in 0..@running.size { @running[n] == @counts[..n].sum() }

pub fn Spectrum.new(scale: Scale, counts: [Count]) -> Spectrum {
  claim result.scale == scale and result.counts == counts

  var running: List<Int> = [0]
  for channel, count in counts { running.push(running[channel] + count) }
  Spectrum { scale, counts, running }
}

// The sum over all channels of each one's counts times how much of its width lies within `distance`
// of the spectrum's start. Divided by `gain`, that's the exact, fractional count up to there.
spec fn overlaps(counts: [Count], gain: Int, distance: Int) -> Int {
  count = counts.last() else return 0
  channel = counts.size - 1
  overlaps(counts[..channel], gain, distance) + count * min(max(distance - gain * channel, 0), gain)
}

proof fn only_one_channel_is_split(counts: [Count], gain: Int, distance: Int) {
  require gain > 0
  claim overlaps(counts, gain, distance)
    == if distance <= 0 {
      0
    } else if distance / gain >= counts.size {
      counts.sum() * gain
    } else {
      counts[..distance / gain].sum() * gain + counts[distance / gain] * (distance % gain)
    }

  if counts.size > 0 {
    only_one_channel_is_split(counts[..counts.size - 1], gain, distance)
  }
}

// Whether `count` is within half a count of the exact number below this energy.
pub spec fn Spectrum.rounds_to(self, energy: Kev, count: Int) -> Bool {
  gain = @scale.gain.units
  exact_times_gain = overlaps(@counts, gain, energy.units - @scale.offset.units)
  2 * (count * gain - exact_times_gain).abs() <= gain
}

// The whole number that's nearest to the exact count below this energy. A half goes up.
pub spec fn nearest_count_below(scale: Scale, counts: [Count], energy: Kev) -> Int {
  opaque

  gain = scale.gain.units
  (2 * overlaps(counts, gain, energy.units - scale.offset.units) + gain) / (2 * gain)
}

pub spec fn Spectrum.nearest_below(self, energy: Kev) -> Int {
  nearest_count_below(@scale, @counts, energy)
}

// The whole counts from `low` up to `high`. Claims say this in place of `counts_between`, so that
// they check it.
pub spec fn Spectrum.nearest_between(self, low: Kev, high: Kev) -> Int {
  @nearest_below(high) - @nearest_below(low)
}

pub proof fn no_channel_is_split_at_an_edge(scale: Scale, counts: [Count], channel: Int) {
  require 0 <= channel <= counts.size <= max_channels
  claim nearest_count_below(scale, counts, scale.edge(channel)) == counts[..channel].sum()

  only_one_channel_is_split(counts, scale.gain.units, scale.gain.units * channel)
}

// The whole counts that belong in one of a grid's channels.
pub spec fn Spectrum.in_channel(self, grid: Grid, channel: Int) -> Int {
  if channel < 0 or channel >= grid.channels { return 0 }
  @nearest_between(grid.scale.edge(channel), grid.scale.edge(channel + 1))
}

// Takes each channel's counts to be spread evenly across it, and rounds to the nearest count.
pub fn Spectrum.counts_below(self, energy: Kev) -> Count {
  claim @rounds_to(energy, result)
  claim result == @nearest_below(energy)
  claim result <= @counts.sum()

  distance = energy.units - @scale.offset.units
  proof only_one_channel_is_split(@counts, @scale.gain.units, distance)
  if distance <= 0 { return 0 }

  gain = @scale.gain.units
  channel = distance / gain
  if channel >= @counts.size { return @total() }

  share = @counts[channel].mul_div(distance % gain, gain, :half_up)
    else panic("a share is at most the whole")
  @running[channel] + share
}

pub fn Spectrum.counts_between(self, low: Kev, high: Kev) -> Count {
  require low <= high
  claim result == @nearest_between(low, high)

  @counts_below(high) - @counts_below(low)
}

fn Spectrum.total(self) -> Count { @running[@counts.size] }

// Counts on a grid, with those that fall outside it on either side.
pub data Binned { below: Count, channels: List<Count>, above: Count }

pub spec fn Binned.total(self) -> Int { @below + @channels.sum() + @above }

pub fn Binned.add(edit self, other: Binned) {
  require other.channels.size == @channels.size
  claim @channels.size == other.channels.size
  claim @total() == (old self).total() + other.total()
  claim @below == old @below + other.below and @above == old @above + other.above
  claim every n in 0..@channels.size { @channels[n] == (old @channels)[n] + other.channels[n] }

  @below += other.below
  for channel, count in other.channels { @channels[channel] += count }
  @above += other.above
}

pub fn Spectrum.rebin(self, grid: Grid) -> Binned {
  claim result.channels.size == grid.channels

  // No count is lost or invented.
  claim result.total() == @counts.sum()

  // The right number of counts ends up below each edge of the grid.
  claim every n in 0..=grid.channels {
    @rounds_to(grid.scale.edge(n), result.below + result.channels[..n].sum())
  }

  claim result.below == @nearest_below(grid.scale.edge(0))
  claim every n in 0..grid.channels { result.channels[n] == @in_channel(grid, n) }
  claim result.above == @counts.sum() - @nearest_below(grid.scale.edge(grid.channels))

  below = @counts_below(grid.scale.edge(0))
  var channels = List<Count>(), placed = below
  for channel in 0..grid.channels {
    reached = @counts_below(grid.scale.edge(channel + 1))
    channels.push(reached - placed)
    placed = reached
  }

  Binned { below, channels, above: @total() - placed }
}
