// The marks that cast doubt on a rate.
import ../rates { Window, count_falling_short }
import ../repeats
import ../sums { Sum }

internal fn coverage_mark(window: Window, sum: Sum) -> Text? {
  short = count_falling_short(window, sum)
  if short == 0 { return none }

  summed = sum.members.size.with_noun("measurement", "measurements")
  "may be too low: not covered by {short} of {summed}"
}

internal fn repeats_mark(window: Window, sum: Sum) -> Text? {
  claim (result is not none) == repeats.disagree(window, sum)

  found = try repeats.disagreement(window, sum)
  "repeats disagree: lowest {found.lowest}, highest {found.highest}"
}
