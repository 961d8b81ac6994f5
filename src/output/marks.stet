// A mark casts doubt on a rate. The report prints it after the rate, and with --csv it goes into a
// warning, which is a line on standard error.
import ../rates { Window, count_falling_short }
import ../repeats { Disagreement }
import ../sums { Sum }

internal type Mark = may_be_too_low(short: Int, summed: Int) | repeats_disagree(Disagreement)

internal fn marks_on(window: Window, sum: Sum) -> List<Mark> {
  // A rate has one mark if its window wasn't covered for all of its live time, and then one if its
  // repeats disagree.
  claim {
    is_covered = every _, member in sum.members { member.reaches(window.low, window.high) }
    match (is_covered, repeats.disagree(window, sum)) {
      (true, false) => result is []
      (false, false) => result is [:may_be_too_low(_, _)]
      (true, true) => result is [:repeats_disagree(_)]
      (false, true) => result is [:may_be_too_low(_, _), :repeats_disagree(_)]
    }
  }

  var marks = List<Mark>()
  short = count_falling_short(window, sum)
  if short > 0 { marks.push(:may_be_too_low(short, sum.members.size)) }
  if repeats.disagreement(window, sum) is some(found) { marks.push(:repeats_disagree(found)) }
  marks
}

internal fn Mark.text(self) -> Text {
  match self {
    :may_be_too_low(short, summed) =>
      "may be too low: not covered by {short} of {summed.with_noun("measurement", "measurements")}"
    :repeats_disagree(found) => "repeats disagree: lowest {found.lowest}, highest {found.highest}"
  }
}
