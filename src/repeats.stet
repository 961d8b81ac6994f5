// Whether a sample's measurements agree about the rate in a window.
import ./rates { Window }
import ./runs { RunId }
import ./spectrum { Count }
import ./sums { Member, Sum }

// These two are 0 for a measurement that doesn't cover the window.
spec fn counts_in(window: Window, member: Member) -> Int {
  if not member.reaches(window.low, window.high) { return 0 }
  member.spectrum.nearest_between(window.low, window.high)
}

spec fn live_ms_in(window: Window, member: Member) -> Int {
  if member.reaches(window.low, window.high) { member.live_ms } else { 0 }
}

// Whether one of the measurements that cover the window differs from its share of their counts by
// more than a tenth of that share plus 100. Both sides are multiplied by ten times their live time.
pub spec fn disagree(window: Window, sum: Sum) -> Bool {
  opaque

  total = sum.members.values().sum(member => counts_in(window, member))
  live_ms = sum.members.values().sum(member => live_ms_in(window, member))
  any _, member in sum.members {
    member.reaches(window.low, window.high)
      and 10 * (counts_in(window, member) * live_ms - total * member.live_ms).abs()
        > total * member.live_ms + 1000 * live_ms
  }
}

// The measurements with the lowest and the highest rate.
pub data Disagreement { lowest: RunId, highest: RunId }

pub fn disagreement(window: Window, sum: Sum) -> Disagreement? {
  require sum.in_windows.has(window.span())
  claim (result is not none) == disagree(window, sum)

  if has_a_stray(window, sum) { extremes(window, sum) } else { none }
}

fn has_a_stray(window: Window, sum: Sum) -> Bool {
  require sum.in_windows.has(window.span())
  claim result == disagree(window, sum)

  span = window.span()
  var total: i128 = 0, live_ms: i128 = 0
  spec members = sum.members.values()
  for n in 0..sum.members.size {
    invariant total == members[..n].sum(member => counts_in(window, member))
    invariant live_ms == members[..n].sum(member => live_ms_in(window, member))

    member = sum.members.value_at(n)
    if not member.span.covers(span) { continue }
    total += member.in_windows[span]
    live_ms += member.live_ms
  }

  prove every _, member in sum.members {
    if member.reaches(window.low, window.high) {
      member.in_windows.get(span) is some(count) and count == counts_in(window, member)
    }
  }

  // A share is kept multiplied by `live_ms`, so that it isn't rounded.
  sum.members.any((_, member) => {
    share = total * member.live_ms
    member.span.covers(span)
      and 10 * (member.in_windows[span] * live_ms - share).abs() > share + 1000 * live_ms
  })
}

// What one measurement counted in a window.
data Repeat { id: read RunId, counts: Count, live_ms: u32 }

fn Repeat.is_below(self, other: Repeat) -> Bool {
  i128(@counts) * other.live_ms < i128(other.counts) * @live_ms
}

fn extremes(window: Window, sum: Sum) -> Disagreement {
  var covering = sum.members.filter_map((id, member) => {
    if not member.span.covers(window.span()) { return none }
    Repeat { id, counts: member.in_windows[window.span()], live_ms: member.live_ms }
  })

  covering.sort_by(repeat => repeat.id)  // A tie goes to the first.
  var lowest = covering[0], highest = covering[0]
  for repeat in covering {
    if repeat.is_below(lowest) { lowest = repeat }
    if highest.is_below(repeat) { highest = repeat }
  }

  Disagreement { lowest: lowest.id, highest: highest.id }
}
