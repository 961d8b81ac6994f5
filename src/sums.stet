// One sample's summed spectrum. Counts and live time can only enter it together.
import ./energy { Grid, Kev, Scale, Span }
import ./runs { Run, RunId }
import ./spectrum { Binned, Count, Spectrum }

// What one measurement brought to a sum. `spectrum` is its own channels, on its corrected scale,
// and `span` is the energies that they cover.
pub data Member {
  counts: Count,
  in_windows: Map<Span, Count>,
  live_ms: u32,
  span: Span,
  spectrum: ProofOnly<Spectrum>,
}

pub spec fn Member.is_made_from(self, run: Run, scale: Scale) -> Bool {
  @counts == run.counts.sum()
    and @live_ms == run.live_ms
    and @span == Span { low: scale.edge(0), high: scale.edge(run.counts.size) }
    and @spectrum.scale == scale
    and @spectrum.counts == run.counts.map(count => Count(count))
}

// Whether the measurement had channels for every energy from `low` to `high`. Claims say this in
// place of `Span.covers`, so that they check it.
pub spec fn Member.reaches(self, low: Kev, high: Kev) -> Bool {
  @span.low <= low and high <= @span.high
}

pub spec fn Member.reaches_all(self, spans: [Span]) -> Bool {
  every span in spans { @reaches(span.low, span.high) }
}

fn Member.covers_all(self, spans: [Span]) -> Bool {
  claim result == @reaches_all(spans)

  spans.all(span => @span.covers(span))
}

// The counts in each of several spans, from just the measurements that cover them all.
pub data Tally { used: Int = 0, live_ms: Int = 0, counts: Map<Span, Count> }

fn Tally.new(spans: [Span]) -> Tally { Tally { counts: Map.of(spans, span => (span, Count(0))) } }

// Whether this is `earlier` with one more measurement in it.
spec fn Tally.is_after(self, earlier: Tally, corrected: Spectrum, live_ms: u32) -> Bool {
  @used == earlier.used + 1
    and @live_ms == earlier.live_ms + live_ms
    and (every span: Span { @counts.has(span) == earlier.counts.has(span) })
    and every span, count in @counts {
      earlier.counts.get(span) is some(had)
        and count == had + corrected.nearest_between(span.low, span.high)
    }
}

fn Tally.add(edit self, corrected: Spectrum, live_ms: u32) {
  claim @is_after(old self, corrected, live_ms)

  @used += 1
  @live_ms += live_ms
  for span, edit count in @counts { count += corrected.counts_between(span.low, span.high) }
}

pub data TooManyCounts {}

// `in_windows` has the counts in each window, and `tallies` those for each net rate. They're taken
// while a measurement's own channels are at hand.
pub type Sum {
  pub readonly grid: Grid,
  pub readonly members: Map<RunId, Member>,
  pub readonly binned: Binned,
  pub readonly in_windows: Map<Span, Count>,
  pub readonly tallies: Map<List<Span>, Tally>,
  pub readonly total: Count = 0,
  pub readonly live_ms: Int = 0,
}
  claim @binned.channels.size == @grid.channels
  claim @binned.total() == @total
  claim @total == @members.values().sum(member => member.counts)
  claim @live_ms == @members.values().sum(member => member.live_ms)

  // Each channel is the members' rebinned channels added together, and so are the two ends.
  claim every n in 0..@grid.channels {
    @binned.channels[n] == @members.values().sum(member => member.spectrum.in_channel(@grid, n))
  }

  claim @binned.below
    == @members.values().sum(member => member.spectrum.nearest_below(@grid.scale.edge(0)))
  claim @binned.above == @members.values().sum(member => {
    member.counts - member.spectrum.nearest_below(@grid.scale.edge(@grid.channels))
  })

  claim every _, count in @in_windows { count <= @total }
  claim every window, count in @in_windows {
    count
      == @members.values().sum(member => member.spectrum.nearest_between(window.low, window.high))
  }

  claim every _, member in @members {
    every window, _ in @in_windows {
      member.in_windows.get(window) is some(count)
        and count == member.spectrum.nearest_between(window.low, window.high)
    }
  }

  // A tally has the live time and counts of every member that covers all its spans, and no other.
  claim every spans, tally in @tallies {
    every span: Span { tally.counts.has(span) == spans.has(span) }
  }

  claim every spans, tally in @tallies {
    tally.used == @members.values().count(member => member.reaches_all(spans))
      and tally.live_ms == @members.values().sum(member => {
        if member.reaches_all(spans) { member.live_ms } else { 0 }
      })
  }

  claim every spans, tally in @tallies {
    every span, count in tally.counts {
      count == @members.values().sum(member => {
        if member.reaches_all(spans) {
          member.spectrum.nearest_between(span.low, span.high)
        } else {
          0
        }
      })
    }
  }

pub fn Sum.new(grid: Grid, windows: [Span] = [], tallied: [List<Span>] = []) -> Sum {
  channels = List.filled(grid.channels, Count(0))
  in_windows = Map.of(windows, window => (window, Count(0)))
  tallies = Map.of(tallied, spans => (spans, Tally(spans)))
  Sum { grid, members: Map(), binned: Binned { below: 0, channels, above: 0 }, in_windows, tallies }
}

fn counts_by_window(corrected: Spectrum, windows: [Span]) -> Map<Span, Count> {
  claim every window in windows {
    result.get(window) is some(count)
      and count == corrected.nearest_between(window.low, window.high)
      and count <= corrected.counts.sum()
  }

  Map.of(windows, window => (window, corrected.counts_between(window.low, window.high)))
}

// Adds a measurement whose true energy scale is `scale`.
pub fn Sum.add(edit self, run: Run, scale: Scale) {
  // No measurement enters a sum twice.
  proved require not @members.has(run.id)
  claim if succeeds {
    @members.get(run.id) is some(member) and member.is_made_from(run, scale)
  }

  claim fails == (old @total + run.counts.sum() > Int.max_value())
  claim @grid == old @grid

  claim every other: RunId {
    other == run.id or identical(@members.get(other), (old @members).get(other))
  }

  counts: List<Count> = run.counts.map(count => Count(count))
  corrected = Spectrum(scale, counts)
  member = Member {
    counts: counts.sum(),
    in_windows: counts_by_window(corrected, @in_windows.keys()),
    live_ms: run.live_ms,
    span: Span { low: scale.edge(0), high: scale.edge(counts.size) },
    spectrum: proof_only(corrected),
  }

  @total = @total.checked_add(member.counts) else fail TooManyCounts {}
  @binned.add(corrected.rebin(@grid))
  for window, edit count in @in_windows { count += member.in_windows[window] }

  for spans, edit tally in @tallies {
    invariant every key, now in @tallies {
      (old @tallies).get(key) is some(was)
        and if _rest.has(key) or not member.reaches_all(key) {
          identical(now, was)
        } else {
          now.is_after(was, corrected, member.live_ms)
        }
    }

    if member.covers_all(spans) { tally.add(corrected, member.live_ms) }
  }

  @live_ms += member.live_ms
  @members[run.id] = member
}

// The members' counts between two of the grid's edges are the channels between those edges.
pub proof fn channels_add_up(sum: Sum, first: Int, end: Int) {
  require 0 <= first <= end <= sum.grid.channels
  claim sum.binned.channels[first..end].sum() == sum.members.values().sum(member => {
    member.spectrum.nearest_between(sum.grid.scale.edge(first), sum.grid.scale.edge(end))
  })

  if first < end { channels_add_up(sum, first, end - 1) }
}
