// Whether a sample's measurements agree about the rate in a window.
import ./rates { Window }
import ./sums { Member, Sum }

spec fn counts_in(window: Window, member: Member) -> Int {
  member.spectrum.nearest_below(window.high) - member.spectrum.nearest_below(window.low)
}

spec fn covers(member: Member, window: Window) -> Bool {
  member.span.low <= window.low and window.high <= member.span.high
}

// Whether one of the measurements that cover the window differs from its share of their counts by
// more than a tenth of that share plus 100. Both sides are multiplied by ten times their live time.
pub spec fn disagree(window: Window, sum: Sum) -> Bool {
  members = sum.members.values()
  total = members.sum(member => if covers(member, window) { counts_in(window, member) } else { 0 })
  live_ms = members.sum(member => if covers(member, window) { member.live_ms } else { 0 })
  any member in members {
    covers(member, window)
      and 10 * (counts_in(window, member) * live_ms - total * member.live_ms).abs()
        > total * member.live_ms + 1000 * live_ms
  }
}
