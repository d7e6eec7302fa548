import random

type Denominator = i16 where it != 0

fn reprinted(text: Str) -> Text? { "{try Fraction.read(text)}" }

test reprinted {
  "5"    => "5"
  "+5"   => "5"
  "-0"   => "0"
  "-6/8" => "-3/4"
  "0.97" => "97/100"
  "-0.5" => "-1/2"
  ".25"  => "1/4"
  "2.50" => "5/2"
  "3."   => "3"
}

test "text that isn't a number is refused" {
  text = each(
    "",
    ".",
    "-",
    "--1",
    "-+1",
    "1/0",
    "1/",
    "/2",
    "1/-2",
    "1/2/3",
    "1.5/2",
    "1.2.3",
    "1.-2",
    " 1",
    "1e3",
    "1,000",
    "1_000",
    "1 000",
    "50%",
  )
  expect Fraction.read(text) is none
}

test "a new fraction is in lowest terms, with its sign on top" (top: i16, bottom: Denominator) {
  fraction = Fraction(top, bottom)
  common = Int(top).gcd(bottom) * Int(bottom).sign()
  expect fraction.numerator.to_int() == top / common
  expect fraction.denominator.to_int() == bottom / common
  expect Fraction.read("{fraction}") == fraction
}

test "arithmetic follows the schoolbook formulas" (x: (i16, Denominator), y: (i16, Denominator)) {
  (a, b, c, d) = (Int(x.0), Int(x.1), Int(y.0), Int(y.1))
  (left, right) = (Fraction(a, b), Fraction(c, d))
  expect left.add(right) == Fraction(a * d + c * b, b * d)
  expect left.sub(right) == Fraction(a * d - c * b, b * d)
  expect left.sub(left) == Fraction(0)
  expect left.mul(right) == Fraction(a * c, b * d)
  expect c == 0 or left.div(right) == Fraction(a * d, b * c)
  expect left.compare(right) == (a * d - c * b).sign() * (b * d).sign()
  expect left.min(right) == if left.compare(right) < 0 { left } else { right }
}

test "a fraction rounds down and up to whole numbers" (top: i16, bottom: Denominator) {
  expect Fraction(top, bottom).floor() == Fraction(Int(top).floor_div(bottom))
  expect Fraction(top, bottom).ceil() == Fraction(-(-Int(top)).floor_div(bottom))
}

// Long numbers made of a few factors, so that there's plenty to cancel.
fn long_number(edit rng: random.Rng) -> Integer {
  var product = Integer.from_int(2 * rng.below(2) - 1)
  for factor in [2, 3, 10, (1 << 61) - 1, Int.max_value(), 1 + rng.below(1 << 62)] {
    product = product.mul(Integer.from_int(factor).pow(rng.below(2) * rng.below(9)))
  }

  product
}

fn is_reduced_form(fraction: Fraction, top: Integer, bottom: Integer) -> Bool {
  fraction.numerator.mul(bottom) == top.mul(fraction.denominator)
    and fraction.numerator.magnitude.gcd(fraction.denominator.magnitude) == Nat.from_u64(1)
    and fraction.denominator.sign() > 0
}

test "long fractions come out in lowest terms, and read back" (seed: u64) {
  var rng = random.new(seed)
  [a, b, c, d] = List.filled_by(4, _ => long_number(edit rng)) else panic("there are four")
  (left, right) = (Fraction.from_big(a, b), Fraction.from_big(c, d))
  expect is_reduced_form(left, a, b)
  expect is_reduced_form(left.add(right), a.mul(d).add(c.mul(b)), b.mul(d))
  expect is_reduced_form(left.sub(right), a.mul(d).sub(c.mul(b)), b.mul(d))
  expect is_reduced_form(left.mul(right), a.mul(c), b.mul(d))
  expect is_reduced_form(left.div(right), a.mul(d), b.mul(c))
  expect Fraction.read("{left}") == left
}

test "a fraction of thousands of digits stays exact, and reads back" {
  huge = Fraction.from_big(Integer.from_int(10).pow(6000), Integer.from_int(3))
  expect huge.add(Fraction(1, 7)).sub(huge) == Fraction(1, 7)
  expect Fraction.read("{huge}") == huge
  expect huge.to_float() is none
}

expect "{Fraction(Int.min_value(), -1)}" == "9223372036854775808"
expect Fraction(-1, 8).to_float() == -0.125
