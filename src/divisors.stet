// Facts about greatest common divisors, for claims. Nothing here is compiled.

// Euclid's algorithm. `a` may be negative only if `b` is positive.
pub spec fn gcd(a: Int, b: Int) -> Int {
  decreases max(b, 0)
  claim if b > 0 or a > 0 { result > 0 }

  if b <= 0 { a } else { gcd(b, a.floor_mod(b)) }
}

// Bézout's identity: the greatest common divisor is a sum of multiples of the two numbers.
spec fn weights(a: Int, b: Int) -> (Int, Int) {
  opaque

  decreases max(b, 0)
  claim a * result.0 + b * result.1 == gcd(a, b)

  if b <= 0 { return (1, 0) }
  (x, y) = weights(b, a.floor_mod(b))
  (y, x - a.floor_div(b) * y)
}

pub proof fn gcd_divides(a: Int, b: Int) {
  require b > 0
  decreases b
  claim a / gcd(a, b) * gcd(a, b) == a and b / gcd(a, b) * gcd(a, b) == b

  rest = a.floor_mod(b)
  common = gcd(a, b)
  if rest > 0 {
    gcd_divides(b, rest)
    divides_multiple(a, common, a.floor_div(b) * (b / common) + rest / common)
  }
}

proof fn divides_multiple(number: Int, factor: Int, count: Int) {
  require factor > 0, number == count * factor
  claim number / factor == count
}

pub proof fn gcd_scales(a: Int, b: Int, factor: Int) {
  require b >= 0, factor > 0
  decreases b
  claim gcd(a * factor, b * factor) == gcd(a, b) * factor

  if b > 0 { gcd_scales(b, a.floor_mod(b), factor) }
}

// No sum of multiples of two numbers lies between 0 and their greatest common divisor.
proof fn gcd_is_least_sum(a: Int, b: Int, x: Int, y: Int) {
  require b > 0 or (b == 0 and a >= 0)
  claim if a * x + b * y > 0 { 0 < gcd(a, b) <= a * x + b * y }

  if b > 0 {
    gcd_divides(a, b)
    common = gcd(a, b)
    prove a * x + b * y == (a / common * x + b / common * y) * common
  }
}

// Two pairs have the same divisors if each is made of multiples of the other, as it is when the
// factors' determinant is 1 or -1.
pub proof fn mixing_keeps_gcd(a: Int, b: Int, p: Int, q: Int, r: Int, s: Int) {
  spec (c, d) = (a * p + b * q, a * r + b * s)
  spec sign = p * s - q * r

  require b > 0 or (b == 0 and a >= 0), d > 0 or (d == 0 and c >= 0), sign == 1 or sign == -1

  claim gcd(c, d) == gcd(a, b)

  (x, y) = weights(a, b)
  (u, v) = weights(c, d)
  gcd_is_least_sum(a, b, p * u + r * v, q * u + s * v)
  if sign == 1 {
    gcd_is_least_sum(c, d, s * x - r * y, p * y - q * x)
  } else {
    gcd_is_least_sum(c, d, r * y - s * x, q * x - p * y)
  }
}

pub proof fn gcd_ignores_sign(a: Int, b: Int) {
  require b > 0
  claim gcd(-a, b) == gcd(a, b)

  mixing_keeps_gcd(a, b, -1, 0, 0, 1)
}

pub proof fn gcd_commutes(a: Int, b: Int) {
  require a >= 0, b >= 0
  claim gcd(a, b) == gcd(b, a)
}

// The rest are about numbers that share no factor.

proof fn coprime_by_weights(a: Int, b: Int, x: Int, y: Int) {
  require b > 0, a * x + b * y == 1
  claim gcd(a, b) == 1

  gcd_is_least_sum(a, b, x, y)
}

pub proof fn factors_are_coprime(a: Int, a_rest: Int, b: Int, b_rest: Int) {
  require b > 0, gcd(a * a_rest, b * b_rest) == 1
  claim gcd(a, b) == 1

  (x, y) = weights(a * a_rest, b * b_rest)
  coprime_by_weights(a, b, a_rest * x, b_rest * y)
}

pub proof fn product_is_coprime(a: Int, b: Int, c: Int) {
  require c > 0, gcd(a, c) == 1, gcd(b, c) == 1
  claim gcd(a * b, c) == 1

  (x, y) = weights(a, c)
  (u, v) = weights(b, c)
  coprime_by_weights(a * b, c, x * u, a * x * v + y * b * u + c * y * v)
}

pub proof fn coprime_to_product(a: Int, b: Int, c: Int) {
  require b > 0, c > 0, gcd(a, b) == 1, gcd(a, c) == 1
  claim gcd(a, b * c) == 1

  (x, y) = weights(a, b)
  (u, v) = weights(a, c)
  coprime_by_weights(a, b * c, a * x * u + x * c * v + b * y * u, y * v)
}
