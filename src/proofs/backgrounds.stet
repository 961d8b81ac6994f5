// The algebra behind the claim that two bands give all of a straight background.
part of backgrounds

// The background's height at a window's middle, times twice its divisor.
spec fn Straight.height(self, window: Window) -> Int {
  2 * @level + @slope * (window.low.units + window.high.units)
}

// What a band's share comes to, times twice the divisor and the distance between the bands.
spec fn Straight.share(self, band: Window, other: Window, window: Window) -> Int {
  width(window) * distance(window, other) * @height(band)
}

proof fn area_is_width_times_height(line: Straight, window: Window) {
  claim line.area(window) == width(window) * line.height(window)
}

// A band's own width cancels out of its share.
proof fn share_of_a_line(
  line: Straight,
  band: Window,
  other: Window,
  window: Window,
  count: Int,
  share: Estimate,
) {
  require 2 * line.divisor * count == line.area(band)
  require share.amount.value() == count * (width(window) * distance(window, other))
  require share.divisor.value() == width(band) * distance(band, other)
  claim share.is_ratio(line.share(band, other, window), 2 * line.divisor * distance(band, other))

  area_is_width_times_height(line, band)
}

proof fn shares_make_the_area(
  line: Straight,
  window: Window,
  below: Window,
  above: Window,
  lower: Estimate,
  upper: Estimate,
  both: Estimate,
) {
  spec apart = distance(below, above)
  spec from_below = line.share(below, above, window)
  spec from_above = line.share(above, below, window)

  require are_beside(:two(below, above), window), both.is_sum_of(lower, upper)
  require lower.is_ratio(from_below, 2 * line.divisor * apart)
  require upper.is_ratio(from_above, 2 * line.divisor * apart)

  claim both.is_ratio(line.area(window), 2 * line.divisor)

  // The height at the window's middle is the mean of the bands', weighted by nearness.
  heights_are_in_line(line, window, below, above)
  ratios_add_up(lower, upper, both, from_below, from_above, 2 * line.divisor * apart)
  factor_cancels(both, line.area(window), 2 * line.divisor, apart)
}

proof fn heights_are_in_line(line: Straight, window: Window, below: Window, above: Window) {
  require below.high <= window.low and window.high <= above.low
  claim line.share(below, above, window) + line.share(above, below, window)
    == line.area(window) * distance(below, above)

  // Both sides have the window's width as a factor.
  area_is_width_times_height(line, window)

  // What's left says that the three heights lie on one line.
  prove distance(window, above) * line.height(below) + distance(window, below) * line.height(above)
    == line.height(window) * distance(below, above)
}

proof fn ratios_add_up(a: Estimate, b: Estimate, both: Estimate, x: Int, y: Int, under: Int) {
  require a.is_ratio(x, under), b.is_ratio(y, under), both.is_sum_of(a, b)
  claim both.is_ratio(x + y, under)
}

proof fn factor_cancels(estimate: Estimate, over: Int, under: Int, factor: Int) {
  require factor > 0, estimate.is_ratio(over * factor, under * factor)
  claim estimate.is_ratio(over, under)
}

proof fn nothing_is_left(line: Straight, window: Window, count: Int, background: Estimate) {
  require line.divisor > 0, 2 * line.divisor * count == line.area(window)
  require background.is_ratio(line.area(window), 2 * line.divisor)
  claim background.amount.value() == count * background.divisor.value()
}
