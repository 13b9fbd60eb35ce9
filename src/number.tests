fn number(text: Str) -> Number { parse(text) else panic("not a number: {text}") }

fn rewritten(text: Str) -> Text {
  if parse(text) is some(value) { "{value}" } else { "refused" }
}

test rewritten {
  "12"                     => "12"
  "+12"                    => "12"
  "-0"                     => "0"
  "007.50"                 => "7.5"
  "-.025"                  => "-0.025"
  "100."                   => "100"
  "1.234567e+06"           => "1234567"
  "1200E-2"                => "12"
  "1.5e-7"                 => "0.00000015"
  "18446744073709551617"   => "18446744073709551617"
  "0e99999999999999999999" => "0"
  "Inf"                    => "+Inf"
  "-infinity"              => "-Inf"
  "nan"                    => "NaN"
  ""                       => "refused"
  "."                      => "refused"
  "1e"                     => "refused"
  "--1"                    => "refused"
  "0x10"                   => "refused"
  "1_000"                  => "refused"
  "1e309"                  => "refused"
  "1e-1075"                => "refused"
  "1e-9223372036854775808" => "refused"
}

fn sum(a: Str, b: Str) -> Text { "{number(a).plus(number(b))}" }

test sum {
  "9007199254740992", "1"    => "9007199254740993"
  "9223372036854775807", "1" => "9223372036854775808"
  "1e30", "1"                => "1000000000000000000000000000001"
  "0.1", "0.2"               => "0.3"
  "99.75", "0.25"            => "100"
  "1", "-1.5"                => "-0.5"
  "1", "+Inf"                => "+Inf"
  "-Inf", "1"                => "-Inf"
  "+Inf", "-Inf"             => "NaN"
  "NaN", "1"                 => "NaN"
}

test "least and greatest follow the order of the numbers" {
  rising = ["-Inf", "-2", "-1.5", "0", "0.25", "0.3", "1e30", "+Inf"].map(text => number(text))
  i = each(0..8)
  j = each(0..8)
  expect rising[i].least(rising[j]) == rising[min(i, j)]
  expect rising[i].greatest(rising[j]) == rising[max(i, j)]
}

test "least and greatest pass over NaN" {
  value = number(each("-Inf", "3", "+Inf", "NaN"))
  expect value.least(:nan) == value and Number.nan.least(value) == value
  expect value.greatest(:nan) == value and Number.nan.greatest(value) == value
}

test "a sum can leave the range of a float" {
  largest = number("1.7976931348623157e308")
  expect largest.is_in_float_range()
  expect largest.plus(number("0.5")).is_in_float_range()
  expect not largest.plus(largest).is_in_float_range()
}

test "the range ends where a number would round to infinity" {
  expect number("1.7976931348623157e308").plus(number("1e292")).is_in_float_range()
  expect not number("1.7976931348623157e308").plus(number("1.1e292")).is_in_float_range()
  expect not number("-1.7976931348623157e308").plus(number("-1.1e292")).is_in_float_range()
}

test "the last of 1,074 decimal places is kept" {
  expect sum("1e308", "1e-1074") == "1" + "0".repeat(308) + "." + "0".repeat(1073) + "1"
}

test "a whole number of any length is written back digit for digit" (first: u64, more: List<u8>) {
  if first == 0 { return }
  digits = "{first}" + more.first_items(90).map(byte => "{byte}").join("")
  expect rewritten(digits) == digits
  expect rewritten("-{digits}") == "-{digits}"
  expect rewritten("0.{digits}e{digits.size}") == digits
}

test "any float is written back as the same float" (bits: u64) {
  float = F64.from_bits(bits)
  if float.is_finite() { expect rewritten("{float}").to_float() == float }
}

test "sums agree with integer arithmetic" (a: i32, b: i32) {
  expect sum("{a}e-1", "{b}e-3") == rewritten("{Int(a) * 100 + Int(b)}e-3")
}
