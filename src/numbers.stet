// Numbers as a calculator prints them. They're exact, so that a figure that's right on the edge of
// its tolerance isn't pushed over it by binary rounding.
import big { Integer }

const digits = ascii_set("0123456789")
const exponent_marks = ascii_set("eED")  // Fortran writes D in place of E.

// No floating-point format needs more, and a longer one would take a long time to expand.
const max_exponent_digits = 4

// The value is numerator / denominator. The denominator is a power of ten that shows how many
// places were printed.
pub type Number { pub readonly numerator: Integer, pub readonly denominator: Integer }

// Reads a text that's one number and nothing else, such as -0.5, 1,200 or 3.1e-4.
pub fn Number.read(text: Str) -> Number? {
  (number, end) = try number_at(text, 0)
  if end == text.size { number } else { none }
}

// Refuses 3,300 as well, whose comma could be a decimal point.
pub fn Number.read_plain(text: Str) -> Number? {
  if text.has(',') { none } else { Number.read(text) }
}

pub spec fn is_equal(a: Number, b: Number) -> Bool {
  a.numerator.value() * b.denominator.value() == b.numerator.value() * a.denominator.value()
}

pub fn Number.equals(self, other: Number) -> Bool {
  claim result == is_equal(self, other)

  gap(self, other).is_zero()
}

pub fn Number.times(self, factor: Number) -> Number {
  claim result.numerator.value() == @numerator.value() * factor.numerator.value()
  claim result.denominator.value() == @denominator.value() * factor.denominator.value()

  Number {
    numerator: @numerator.mul(factor.numerator),
    denominator: @denominator.mul(factor.denominator),
  }
}

// Returns the shortest decimal that has exactly this value, with no exponent.
pub fn Number.decimal(self) -> Text {
  places = @denominator.decimal().size - 1
  padded = @numerator.abs().decimal().pad_start(places + 1, '0')
  point = padded.size - places
  sign = if @numerator.negative { "-" } else { "" }
  "{sign}{padded[..point]}.{padded[point..]}0".without_trailing_zeros()
}

pub fn Number.is_above(self, other: Number) -> Bool { gap(self, other).sign() > 0 }

// Whether the two differ by no more than half of the last place of the one that has fewer places.
// `precision` stands for this one's last place, where its own digits don't show that.
pub fn Number.is_rounding_of(self, other: Number, precision: Number? = none) -> Bool {
  (own, others) = (precision else @last_place(), other.last_place())
  coarser = if own.is_above(others) { own } else { others }
  twice_the_gap = Number {
    numerator: gap(self, other).abs().mul_int(2),
    denominator: @denominator.mul(other.denominator),
  }

  not own.equals(others) and not twice_the_gap.is_above(coarser)
}

fn Number.last_place(self) -> Number { Number { ..self, numerator: Integer.from_int(1) } }

// Returns what the last digit of a number is worth: 0.01 for 5.27, 1 for 5000 and 100 for 5.3e3.
pub fn precision_of(number: Str) -> Number {
  end = number.find_in(exponent_marks) else number.size
  places = (number[..end].cut('.').1 else "").size
  (exponent, _) = exponent_at(number.bytes, end) else (0, end)
  ten = Integer.from_int(10)
  Number {
    numerator: ten.pow(max(exponent - places, 0)),
    denominator: ten.pow(max(places - exponent, 0)),
  }
}

// Returns none if `before` is zero.
pub fn percent_change(before: Number, after: Number) -> F64? {
  gap(after, before).mul_int(100).divide_to_float(before.numerator.abs().mul(after.denominator))
}

// A range of percentages, with both of its ends.
pub data Percentages { low: Number, high: Number }

// This is 100 * (after - before) / |before| - percent, with the fractions multiplied out.
spec fn exact_excess(before: Number, after: Number, percent: Number) -> Int {
  (a, b) = (before.numerator.value(), before.denominator.value())
  (c, d) = (after.numerator.value(), after.denominator.value())
  (c * b - a * d) * percent.denominator.value() * 100 - percent.numerator.value() * size_of(a) * d
}

pub spec fn is_move_in(range: Percentages, before: Number, after: Number) -> Bool {
  before.numerator.value() != 0
    and exact_excess(before, after, range.high) <= 0 <= exact_excess(before, after, range.low)
}

pub fn Percentages.has_move(self, before: Number, after: Number) -> Bool {
  claim result == is_move_in(self, before, after)

  not before.numerator.is_zero()
    and excess(before, after, @low).sign() >= 0
    and excess(before, after, @high).sign() <= 0
}

fn excess(before: Number, after: Number, percent: Number) -> Integer {
  claim result.value() == exact_excess(before, after, percent)

  moved = gap(after, before).mul(percent.denominator).mul_int(100)
  moved.sub(percent.numerator.mul(before.numerator.abs()).mul(after.denominator))
}

// Returns a - b, times both denominators.
fn gap(a: Number, b: Number) -> Integer {
  a.numerator.mul(b.denominator).sub(b.numerator.mul(a.denominator))
}

// Returns the number that starts at byte `start`, and where it ends.
pub fn number_at(text: Str, start: Size) -> (Number, Size)? {
  bytes = text.bytes
  (is_negative, first) = sign_at(bytes, start)
  if first >= bytes.size { return none }
  var at = bytes.skip(first, digits), places = 0
  if 1 <= at - first <= 3 and bytes[first] != '0' {
    while bytes.get(at) == ',' and bytes.skip(at + 1, digits) == at + 4 { at += 4 }
  }

  if bytes.get(at) == '.' and bytes.get(at + 1) is some('0'..='9') {
    places = bytes.skip(at + 1, digits) - at - 1
    at += places + 1
  }

  magnitude = try Integer.parse_decimal(try bytes[first..at].filter(b => b.is_digit()).utf8())
  (exponent, end) = exponent_at(bytes, at) else (0, at)
  ten = Integer.from_int(10)
  numerator = magnitude.mul(ten.pow(max(exponent - places, 0)))
  number = Number {
    numerator: if is_negative { numerator.neg() } else { numerator },
    denominator: ten.pow(max(places - exponent, 0)),
  }

  (number, end)
}

fn exponent_at(bytes: [u8], start: Size) -> (Int, Size)? {
  if not exponent_marks.has(try bytes.get(start)) { return none }
  (is_negative, first) = sign_at(bytes, start + 1)
  end = bytes.skip(first, digits)
  if end - first > max_exponent_digits { return none }
  size = try bytes[first..end].to_int()
  (if is_negative { -size } else { size }, end)
}

// Returns whether there's a minus sign at `start`, and where any sign there ends.
fn sign_at(bytes: [u8], start: Size) -> (Bool, Size) {
  match bytes.get(start) {
    some('-') => (true, start + 1)
    some('+') => (false, start + 1)
    some(_) if bytes[start..].starts_with("−") => (true, start + "−".size)
    else => (false, start)
  }
}

// A text with its numbers taken out: "0.5 to 2 m/s2" has the shape "# to # m/s2".
pub data Template { shape: Text, numbers: List<Number> }

pub fn Template.of(text: Str) -> Template {
  plain = text.replace("−", "-").words().list().join(" ")
  var shape = "", numbers = List<Number>(), copied = 0
  while find_number(plain, copied) is some((start, number, end)) {
    shape.add("{plain[copied..start]}#")
    numbers.push(number)
    copied = end
  }

  Template { shape: shape + plain[copied..], numbers }
}

// Returns the first number from byte `from` on, between its start and its end. Digits that end a
// name or a unit, as in K2 and m^2, aren't one.
pub fn find_number(text: Str, from: Size) -> (Size, Number, Size)? {
  for at in from..text.size {
    if at > 0 and (text[at - 1].is_letter() or text[at - 1] is '0'..='9' | '^' | '_') { continue }
    if number_at(text, at) is some((number, end)) { return (at, number, end) }
  }

  none
}

// How far a figure may move: by a percentage of its old value, or by an amount in its own units.
pub type Tolerance { text: Text, pub readonly amount: Number, pub readonly is_percent: Bool }

pub Tolerance is Shown {
  fn text(self) -> Text { @text }
}

pub Tolerance is FromText {
  misfit = "must be a percentage such as 0.5%, or an amount such as 0.01"

  fn read(text: Str) -> Tolerance? {
    amount = try Number.read(text.trim_suffix("%"))
    if amount.numerator.negative { return none }
    Tolerance { text, amount, is_percent: text.ends_with("%") }
  }
}

spec fn size_of(n: Int) -> Int { max(n, -n) }

// Says |after - before| <= amount, or <= amount% of |before|, with the fractions multiplied out.
pub spec fn is_within(tolerance: Tolerance, before: Number, after: Number) -> Bool {
  (a, b) = (before.numerator.value(), before.denominator.value())
  (c, d) = (after.numerator.value(), after.denominator.value())
  (t, u) = (tolerance.amount.numerator.value(), tolerance.amount.denominator.value())
  if tolerance.is_percent {
    size_of(c * b - a * d) * u * 100 <= t * size_of(a) * d
  } else {
    size_of(c * b - a * d) * u <= t * b * d
  }
}

pub fn Tolerance.allows(self, before: Number, after: Number) -> Bool {
  claim result == is_within(self, before, after)

  moved = gap(after, before).abs().mul(@amount.denominator)
  if @is_percent {
    allowed = @amount.numerator.mul(before.numerator.abs()).mul(after.denominator)
    moved.mul_int(100).compare(allowed) <= 0
  } else {
    moved.compare(@amount.numerator.mul(before.denominator).mul(after.denominator)) <= 0
  }
}
