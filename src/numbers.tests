fn number(text: Str) -> Number { Number.read(text) else panic("not a number") }

fn allows(tolerance: Str, before: Str, after: Str) -> Bool {
  (Tolerance.read(tolerance) else panic("not a tolerance")).allows(number(before), number(after))
}

test "a number is the same however it's spelled" {
  expect number(each("1200", "1,200", "+1200.00", "1.2e3", "0.12D+04")).equals(number("12000E-1"))
  expect number("-.5").equals(number("-0.50"))
  expect not number("-0.5").equals(number("0.5"))
}

test "other texts aren't numbers" {
  expect Number.read(each("", "-", ".", "1.2.3", "1,20", "0,500", "1e", "1e99999", "nan")) is none
}

test "a figure on the edge of its tolerance is within it" {
  expect allows("1%", "1.00", "1.01") and not allows("1%", "1.00", "1.0100001")
  expect allows("1%", "-200", "-198") and not allows("1%", "-200", "200")
  expect allows("0.1", "0.7", "0.8") and not allows("0.1", "0.7", "0.59")
  expect allows("5%", "0", "0.0") and not allows("5%", "0", "1e-300")
  expect Tolerance.read(each("-1%", "%", "a")) is none
}

test "tolerance agrees with whole-number arithmetic" (before: i16, after: i16, limit: u8) {
  (old_text, new_text) = ("{before}e-2", "{Int(after) * 10}e-3")
  moved = (Int(after) - Int(before)).abs()
  expect allows("{limit}%", old_text, new_text) == (moved * 100 <= limit * Int(before).abs())
  expect allows("{limit}", old_text, new_text) == (moved <= Int(limit) * 100)
}

test "a template leaves the digits of names and units alone" {
  template = Template.of("K2 is  −0.5 to 2e3 m/s^2")
  expect template.shape == "K2 is # to # m/s^2"
  expect template.numbers == [number("-0.5"), number("2000")]
}

test "any text has a template" (text: Text) {
  template = Template.of(text)
  expect template.numbers.size <= template.shape.count("#")
}

expect number("0.52").is_rounding_of(number("0.5237"))
expect not number("0.52").is_rounding_of(number("0.5251"))
expect not number("0.52").is_rounding_of(number("0.53"))
expect percent_change(number("-2"), number("-2.50")) == -25.0
expect percent_change(number("0"), number("1")) is none

test "a product is written as its shortest decimal" {
  (value, factor, product) = each(
    ("3300", "0.001", "3.3"),
    ("5000.00", "1e-3", "5"),
    ("-1.5", "1000", "-1500"),
    ("+.5", "0.1", "0.05"),
    ("-0.0", "3", "0"),
    ("0.1", "3", "0.3"),
    ("2e-9", "0.001", "0.000000000002"),
    ("2e30", "10", "20000000000000000000000000000000"),
    ("12345678901234567890.1", "0.3048", "3762962929096296292.90248"),
  )

  expect number(value).times(number(factor)).decimal() == product
}

test "a decimal reads back as its number, and has no digit to spare" (whole: Int, exponent: i8) {
  exact = number("{whole}e{exponent}")
  text = exact.decimal()
  (before, after) = text.trim_prefix("-").cut('.')
  expect number(text).equals(exact) and not text.has('e') and text != "-0"
  expect before == "0" or before[0] != '0'
  expect after is not some("") and after?.ends_with("0") != true
}
