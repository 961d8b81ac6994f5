// One sample's summed spectrum. Counts and live time can only enter it together.
import ./energy { Grid, Scale }
import ./runs { Run, RunId }
import ./spectrum { Binned, Count, Spectrum }

// What one measurement brought to a sum.
pub data Member { counts: Count, live_ms: u32 }

pub data TooManyCounts {}

pub type Sum {
  pub readonly grid: Grid,
  pub readonly members: Map<RunId, Member>,
  pub readonly binned: Binned,
  pub readonly total: Count = 0,
  pub readonly live_ms: Int = 0,
}
  claim @binned.channels.size == @grid.channels
  claim @binned.total() == @total
  claim @total == @members.values().sum(member => member.counts)
  claim @live_ms == @members.values().sum(member => member.live_ms)

pub fn Sum.new(grid: Grid) -> Sum {
  channels = List.filled(grid.channels, Count(0))
  Sum { grid, members: Map(), binned: Binned { below: 0, channels, above: 0 } }
}

// Adds a measurement whose true energy scale is `scale`.
pub fn Sum.add(edit self, run: Run, scale: Scale) {
  // No measurement enters a sum twice.
  proved require not @members.has(run.id)
  claim if succeeds {
    @members.get(run.id) is some(member)
      and member.counts == run.counts.sum()
      and member.live_ms == run.live_ms
  }

  claim every other: RunId {
    other == run.id or @members.get(other) == (old @members).get(other)
  }

  counts: List<Count> = run.counts.map(count => Count(count))
  member = Member { counts: counts.sum(), live_ms: run.live_ms }
  @total = @total.checked_add(member.counts) else fail TooManyCounts {}
  @binned.add(Spectrum(scale, counts).rebin(@grid))
  @live_ms += member.live_ms
  @members[run.id] = member
}
