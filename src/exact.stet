// Exact fractions of any size. Every comparison in the program is made on these, and a number is
// only rounded as it's written out.
import big { Integer }

// It isn't kept in lowest terms, so compare two with `equals`, and not with `==`.
pub type Exact { pub readonly numerator: Integer, pub readonly denominator: Integer }
  claim @denominator.value() > 0

// The terms that claims use. Their arithmetic is that of mathematics, and calls no code.
pub spec fn Exact.top(self) -> Int { @numerator.value() }
pub spec fn Exact.bottom(self) -> Int { @denominator.value() }
pub spec fn less(a: Exact, b: Exact) -> Bool { a.top() * b.bottom() < b.top() * a.bottom() }
pub spec fn same(a: Exact, b: Exact) -> Bool { a.top() * b.bottom() == b.top() * a.bottom() }

pub fn whole(number: Int) -> Exact {
  claim result.top() == number and result.bottom() == 1

  Exact { numerator: Integer.from_int(number), denominator: Integer.from_int(1) }
}

pub fn Exact.is_below(self, other: Exact) -> Bool {
  claim result == less(self, other)

  @numerator.mul(other.denominator).compare(other.numerator.mul(@denominator)) < 0
}

pub fn Exact.equals(self, other: Exact) -> Bool {
  claim result == same(self, other)

  @numerator.mul(other.denominator).compare(other.numerator.mul(@denominator)) == 0
}

pub fn Exact.is_positive(self) -> Bool {
  claim result == (@top() > 0)

  @numerator.compare(Integer.from_int(0)) > 0
}

pub fn Exact.is_negative(self) -> Bool {
  claim result == (@top() < 0)

  @numerator.compare(Integer.from_int(0)) < 0
}

pub fn Exact.abs(self) -> Exact {
  claim result.top() == max(@top(), -@top()) and result.bottom() == @bottom()

  Exact { numerator: @numerator.abs(), denominator: @denominator }
}

pub fn Exact.minus(self, other: Exact) -> Exact {
  claim result.top() == @top() * other.bottom() - other.top() * @bottom()
  claim result.bottom() == @bottom() * other.bottom()

  Exact {
    numerator: @numerator.mul(other.denominator).sub(other.numerator.mul(@denominator)),
    denominator: @denominator.mul(other.denominator),
  }
}

// Keeps this one's denominator if the other's divides it. Otherwise a sum of thousands of decimals
// would have a denominator of thousands of digits.
fn Exact.plus(take self, other: Exact) -> Exact {
  claim result.top() * (@bottom() * other.bottom())
    == (@top() * other.bottom() + other.top() * @bottom()) * result.bottom()

  if @denominator.div_rem_floor(other.denominator) is some(scale) and scale.remainder.is_zero() {
    return Exact {
      numerator: @numerator.add(other.numerator.mul(scale.quotient)),
      denominator: @denominator,
    }
  }

  Exact {
    numerator: @numerator.mul(other.denominator).add(other.numerator.mul(@denominator)),
    denominator: @denominator.mul(other.denominator),
  }
}

// The sum of some fractions, over the product of their denominators.
spec fn sum_bottom(values: [Exact]) -> Int {
  claim result > 0

  last = values.last() else return 1
  sum_bottom(values[..values.size - 1]) * last.bottom()
}

spec fn sum_top(values: [Exact]) -> Int {
  last = values.last() else return 0
  before = values[..values.size - 1]
  sum_top(before) * last.bottom() + last.top() * sum_bottom(before)
}

pub spec fn adds_up_to(total: Exact, values: [Exact]) -> Bool {
  opaque
  total.top() * sum_bottom(values) == sum_top(values) * total.bottom()
}

pub fn sum(values: [Exact]) -> Exact {
  claim adds_up_to(result, values)

  var total = whole(0)
  for at, value in values {
    invariant adds_up_to(total, values[..at])

    total = total.plus(value)
  }

  total
}

pub fn Exact.times(self, other: Exact) -> Exact {
  claim result.top() == @top() * other.top() and result.bottom() == @bottom() * other.bottom()

  Exact {
    numerator: @numerator.mul(other.numerator),
    denominator: @denominator.mul(other.denominator),
  }
}

// Returns none unless the divisor is positive, since nothing is a proportion of zero or less.
pub fn Exact.over(self, divisor: Exact) -> Exact? {
  claim (result is not none) == (divisor.top() > 0)
  claim if result is some(quotient) {
    quotient.top() == @top() * divisor.bottom() and quotient.bottom() == @bottom() * divisor.top()
  }

  if not divisor.is_positive() { return none }
  Exact {
    numerator: @numerator.mul(divisor.denominator),
    denominator: @denominator.mul(divisor.numerator),
  }
}

fn power_of_ten(exponent: Size) -> Integer {
  claim result.value() > 0

  var power = Integer.from_int(1)
  for _ in 0..exponent { power = power.mul_int(10) }

  power
}

fn is_digits(text: Str) -> Bool {
  not text.is_empty() and text.bytes.all(byte => byte.is_digit())
}

// Commas may only separate thousands, so that a decimal comma, as in 1,5 or 0,125, isn't misread.
fn is_whole_part(text: Str) -> Bool {
  groups = text.split(',').list()
  if groups.size == 1 { return is_digits(text) }
  is_digits(groups[0])
    and groups[0].size <= 3
    and not text.starts_with("0")
    and groups[1..].all(group => group.size == 3 and is_digits(group))
}

// Reads a decimal such as 12, -0.5 or 1,234.50.
pub fn read(text: Str) -> Exact? {
  (whole_part, fraction) = text.trim_prefix("-").cut('.')
  if not is_whole_part(whole_part) { return none }
  if fraction is some(digits) and not is_digits(digits) { return none }
  Exact {
    numerator: try Integer.parse_decimal(text.replace(",", "").replace(".", "")),
    denominator: power_of_ten((fraction else "").size),
  }
}

// Counts in units of the last of `places` decimal places.
fn Exact.units(self, places: Size, rounding: Round) -> Integer {
  @numerator.mul(power_of_ten(places)).div_rounded(@denominator, rounding)
    else panic("a denominator is positive")
}

// Rounds halves away from zero, as a newsroom does.
pub fn Exact.rounded(self, places: Size, rounding: Round = :half_up) -> Exact {
  Exact { numerator: @units(places, rounding), denominator: power_of_ten(places) }
}

// Writes exactly this many places, with commas between the thousands.
pub fn Exact.to_fixed(self, places: Size, rounding: Round = :half_up) -> Text {
  units = @units(places, rounding)
  digits = units.abs().decimal().pad_start(places + 1, '0')
  point = digits.size - places
  sign = if units.negative { "-" } else { "" }
  fraction = if places == 0 { "" } else { ".{digits[point..]}" }
  "{sign}{digits[..point].with_commas()}{fraction}"
}

const working_places = 6

// Writes a step of the arithmetic. A longer number is cut off and marked with "…". It isn't
// rounded, so that a value just short of a threshold never appears to have reached it.
pub fn Exact.working(self) -> Text {
  sign = if @is_negative() { "-" } else { "" }
  digits = @abs().to_fixed(working_places, :down)
  if @rounded(working_places).equals(self) {
    sign + digits.without_trailing_zeros()
  } else {
    "{sign}{digits}…"
  }
}

pub fn Exact.as_percent(self) -> Exact { @times(whole(100)) }

// Writes a proportion as a step of the arithmetic, such as 33.333333…%.
pub fn Exact.percent_working(self) -> Text { "{@as_percent().working()}%" }
