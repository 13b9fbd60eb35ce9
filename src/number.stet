// The values on a page. They're kept as exact decimals, since floats would lose the last digits of
// a large counter, and would give a sum that depends on the order of the lines.

import big
import bytes { Bytes }

// Every 64-bit float can be written out in full in this many decimal places.
const max_places = 1074

pub type Places = Int where 0 <= it <= max_places

// The number `units / 10^places`.
pub data Finite { units: big.Integer, places: Places }

pub type Number = finite(Finite) | infinity | negative_infinity | nan
pub Number is Bytes

// A number as a whole count of the smallest step that can be written, for claims about totals.
spec fn Finite.amount(self) -> Int { @units.value() * 10.power(max_places - @places) }

pub spec fn Number.amount(self) -> Int {
  if self is :finite(finite) { finite.amount() } else { 0 }
}

// The order of the numbers, for claims. NaN is neither less nor greater than anything.
pub spec fn Number.is_less(self, other: Number) -> Bool {
  match self {
    :negative_infinity => other is :finite(_) | :infinity
    :finite(_) => other is :infinity or (other is :finite(_) and @amount() < other.amount())
    :infinity | :nan => false
  }
}

pub fn zero() -> Number {
  claim result is :finite(_) and result.amount() == 0

  :finite(Finite { units: big.Integer.from_int(0), places: 0 })
}

// Reads a value such as `12`, `1.5e+06`, `+Inf` or `NaN`. Returns none for anything else, and for a
// number that's too large for a 64-bit float or has more places than one.
pub fn parse(text: Str) -> Number? {
  if text.to_int() is some(whole) {
    return :finite(Finite { units: big.Integer.from_int(whole), places: 0 })
  }

  if text.to_float() is not none { return :finite(try parse_decimal(text)) }

  special = try text.bytes.to_inf_or_nan()
  if special.is_nan() { :nan } else if special > 0.0 { :infinity } else { :negative_infinity }
}

const signs = ascii_set("+-")
const exponent_marks = ascii_set("eE")

// Reads text that's known to be a float in range, which bounds a positive exponent.
fn parse_decimal(text: Str) -> Finite? {
  (mantissa, exponent_text) = text.trim_start_chars(signs).cut_in(exponent_marks)
  (whole, after_point) = mantissa.cut('.')
  all_digits = "{whole}{after_point else ""}"
  leading_digits = all_digits.trim_end_chars("0")
  if leading_digits.is_empty() { return Finite { units: big.Integer.from_int(0), places: 0 } }

  exponent = try (exponent_text else "0").to_int()
  places = try (leading_digits.size - whole.size).checked_sub(exponent)
  if places > max_places { return none }

  magnitude = try big.Nat.parse_decimal(leading_digits.trim_start_chars("0"))
  units = big.Integer.from_sign_and_magnitude(text.starts_with("-"), magnitude)
  if places >= 0 { return Finite { units, places } }
  Finite { units: shifted(units, try Places.of(try 0.checked_sub(places))), places: 0 }
}

// Returns `units * 10^places`.
fn shifted(units: big.Integer, places: Places) -> big.Integer {
  claim result.value() == units.value() * 10.power(places)

  proof powers_agree(places)

  units.mul(big.Integer.from_int(10).pow(places))
}

// big has its own definition of a power.
proof fn powers_agree(n: Int) { claim big.power(10, n) == 10.power(n) }

fn Finite.units_at(self, places: Places) -> big.Integer {
  require places >= @places
  claim result.value() * 10.power(max_places - places) == @amount()

  proof power_of_sum(10, places - @places, max_places - places)

  shifted(@units, places - @places)
}

fn Finite.plus(self, other: Finite) -> Finite {
  claim result.amount() == @amount() + other.amount()

  if @places == other.places {
    return Finite { units: @units.add(other.units), places: @places }
  }

  places = max(@places, other.places)
  Finite { units: @units_at(places).add(other.units_at(places)), places }
}

fn Finite.is_below(self, other: Finite) -> Bool {
  claim result == (@amount() < other.amount())

  if @places == other.places { return @units.compare(other.units) < 0 }

  places = max(@places, other.places)
  @units_at(places).compare(other.units_at(places)) < 0
}

// The infinities and NaN add up as floats do.
pub fn Number.plus(self, other: Number) -> Number {
  claim (result is :finite(_)) == (self is :finite(_) and other is :finite(_))
  claim if result is :finite(_) { result.amount() == @amount() + other.amount() }

  match (self, other) {
    (:finite(a), :finite(b)) => :finite(a.plus(b))
    (:nan, _) | (_, :nan) => :nan
    (:infinity, :negative_infinity) | (:negative_infinity, :infinity) => :nan
    (:infinity, _) | (_, :infinity) => :infinity
    (:negative_infinity, _) | (_, :negative_infinity) => :negative_infinity
  }
}

pub fn Number.minus(self, other: Number) -> Number {
  claim (result is :finite(_)) == (self is :finite(_) and other is :finite(_))
  claim if result is :finite(_) { result.amount() == @amount() - other.amount() }

  @plus(match other {
    :finite(finite) => :finite(Finite { units: finite.units.neg(), places: finite.places })
    :infinity => :negative_infinity
    :negative_infinity => :infinity
    :nan => :nan
  })
}

pub fn Number.is_below(self, other: Number) -> Bool {
  claim result == @is_less(other)

  match (self, other) {
    (:finite(a), :finite(b)) => a.is_below(b)
    (:nan, _) | (_, :nan) | (:infinity, _) | (_, :negative_infinity) => false
    (:negative_infinity, _) | (_, :infinity) => true
  }
}

// As in PromQL, `least` and `greatest` give NaN only if there's nothing else.
pub fn Number.least(self, other: Number) -> Number {
  if self is :nan or other.is_below(self) { other } else { self }
}

pub fn Number.greatest(self, other: Number) -> Number {
  if self is :nan or @is_below(other) { other } else { self }
}

// Whether a reader that uses 64-bit floats would accept this number. A sum may be too large for
// one.
pub fn Number.is_in_float_range(self) -> Bool {
  :finite(finite) = self else return true
  finite.units.magnitude.bit_length() < 1024 or finite.digits().to_float() is not none
}

fn Finite.digits(self) -> Text {
  if @places == 0 { return @units.decimal() }

  digits = @units.magnitude.decimal().pad_start(@places + 1, '0')
  sign = if @units.negative { "-" } else { "" }
  whole = digits.first_bytes(digits.size - @places)
  "{sign}{whole}.{digits.last_bytes(@places)}".without_trailing_zeros()
}

// How a number is written, for claims about the page. A fraction's digits are left to the code.
pub spec fn Number.spelling(self) -> [u8] {
  match self {
    :finite(finite) if finite.places == 0 => signed_decimal(finite.units.value())
    :finite(finite) => finite.digits().bytes
    :infinity => "+Inf".bytes
    :negative_infinity => "-Inf".bytes
    :nan => "NaN".bytes
  }
}

pub Number is Shown {
  fn text(self) -> Text {
    claim result.bytes == @spelling()

    match self {
      :finite(finite) => finite.digits()
      :infinity => "+Inf"
      :negative_infinity => "-Inf"
      :nan => "NaN"
    }
  }
}
