// Numbers of counts that are worked out from others, with their counting noise.
//
// They're exact fractions, since rounding could tip a net that's just at its limit. Weights are
// products of energies, and a variance has their squares, which outgrow an i128.
import big { Integer }
import ./spectrum { Count }

// It stands for `amount / divisor` counts, with a variance of `variance / divisor²`.
pub type Estimate {
  pub readonly amount: Integer,
  pub readonly variance: Integer,
  pub readonly divisor: Integer,
}
  claim @divisor.value() > 0 and @variance.value() >= 0

// Whether it's exactly `numerator / denominator` counts.
pub spec fn Estimate.is_ratio(self, numerator: Int, denominator: Int) -> Bool {
  @amount.value() * denominator == numerator * @divisor.value()
}

pub spec fn Estimate.is_sum_of(self, a: Estimate, b: Estimate) -> Bool {
  @amount.value() == a.amount.value() * b.divisor.value() + b.amount.value() * a.divisor.value()
    and @divisor.value() == a.divisor.value() * b.divisor.value()
}

// Counts that a detector recorded are their own variance.
pub fn counted(counts: Count) -> Estimate {
  amount = Integer.from_int(counts)
  Estimate { amount, variance: amount, divisor: Integer.from_int(1) }
}

pub fn Estimate.times(self, numerator: i128, denominator: i128) -> Estimate {
  require denominator > 0
  claim result.amount.value() == @amount.value() * numerator
  claim result.divisor.value() == @divisor.value() * denominator

  factor = Integer.from_i128(numerator)
  Estimate {
    amount: @amount.mul(factor),
    variance: @variance.mul(squared(factor)),
    divisor: @divisor.mul(Integer.from_i128(denominator)),
  }
}

// The two are taken to be independent, so their variances add up.
pub fn Estimate.plus(self, other: Estimate) -> Estimate {
  claim result.is_sum_of(self, other)

  Estimate {
    amount: @amount.mul(other.divisor).add(other.amount.mul(@divisor)),
    variance: @variance.mul(squared(other.divisor)).add(other.variance.mul(squared(@divisor))),
    divisor: @divisor.mul(other.divisor),
  }
}

pub fn Estimate.minus(self, other: Estimate) -> Estimate {
  claim result.amount.value()
    == @amount.value() * other.divisor.value() - other.amount.value() * @divisor.value()

  @plus(Estimate { ..other, amount: other.amount.neg() })
}

fn squared(number: Integer) -> Integer { number.mul(number) }

pub table NetVerdict | description: Str {
  detected           | "detected"
  not_detected       | "not detected"
  too_much_taken_off | "too much taken off"
}

// Whether `amount / divisor` is above this net's limit, 4.5 + 3√(V + 2.25). Both sides are doubled
// and multiplied by the divisor, and then the 4.5 is moved across and they're squared.
spec fn Estimate.limit_is_below(self, amount: Int) -> Bool {
  divisor = @divisor.value()
  v = max(@variance.value() - @amount.value() * divisor, 0)
  excess = 2 * amount - 9 * divisor
  excess > 0 and excess * excess > 9 * (4 * v + 9 * divisor * divisor)
}

// Judges a net. A size x is above the limit just if x(x - 9) > 9V, which needs no square root.
pub fn Estimate.verdict(self) -> NetVerdict {
  claim (result == :detected) == @limit_is_below(@amount.value())
  claim (result == :too_much_taken_off) == @limit_is_below(-@amount.value())

  // What's detected is more than nine counts, and more than three of its own standard deviations.
  claim if result == :detected {
    @amount.value() > 9 * @divisor.value()
      and @amount.value() * @amount.value() > 9 * @variance.value()
  }

  size = @amount.abs()
  is_past_limit = size.mul(size.sub(@divisor.mul_int(9))).compare(@blank_variance().mul_int(9)) > 0
  if not is_past_limit { return :not_detected }
  if @amount.negative { :too_much_taken_off } else { :detected }
}

// V times `divisor²`, where V is the variance that would be left if the element were absent.
fn Estimate.blank_variance(self) -> Integer {
  left = @variance.sub(@amount.mul(@divisor))
  if left.negative { Integer.from_int(0) } else { left }
}

pub type LiveMs = Int where it > 0

// One count in a millisecond is this many ten-thousandths of a count per second.
const parts_per_count = 10_000_000

pub fn Estimate.per_second_text(self, live_ms: LiveMs) -> Text {
  rate_text(floor_div(@amount.mul_int(2 * parts_per_count), @divisor), live_ms)
}

// One standard deviation, per live second.
pub fn Estimate.uncertainty_text(self, live_ms: LiveMs) -> Text {
  rate_text(floor_root(@variance, 2 * parts_per_count, @divisor), live_ms)
}

// Twice the limit is 9 + 3√(4V + 9) counts.
pub fn Estimate.limit_text(self, live_ms: LiveMs) -> Text {
  square = @blank_variance().mul_int(4).add(squared(@divisor).mul_int(9))
  rate_text(floor_root(square, 3 * parts_per_count, @divisor).add_int(9 * parts_per_count), live_ms)
}

// `half_parts` is a number of counts times `2 * parts_per_count`, rounded down, which is enough to
// tell the nearest 0.0001 per second. A half goes toward the higher number.
fn rate_text(half_parts: Integer, live_ms: LiveMs) -> Text {
  parts = floor_div(half_parts.add_int(live_ms), Integer.from_int(live_ms).mul_int(2))
  digits = parts.magnitude.decimal().pad_start(5, '0')
  sign = if parts.negative { "-" } else { "" }
  "{sign}{digits[..digits.size - 4]}.{digits[digits.size - 4..]}"
}

fn floor_div(dividend: Integer, divisor: Integer) -> Integer {
  (dividend.div_rem_floor(divisor) else panic("a divisor is above 0")).quotient
}

// √square × factor / divisor, rounded down.
fn floor_root(square: Integer, factor: Int, divisor: Integer) -> Integer {
  floor_div(square.mul_int(factor * factor), squared(divisor)).magnitude.sqrt().to_integer()
}
