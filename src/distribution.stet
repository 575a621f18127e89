// The F and t distributions, both by way of the regularized incomplete beta function.

// Degrees of freedom.
pub type Freedom = Size where it >= 1

// Evaluates the continued fraction in DLMF 8.17.22, by Lentz's method.
fn beta_fraction(x: F64, a: F64, b: F64) -> F64 {
  var value = 1.0, upper = 1.0, lower = 0.0
  for step in 1..1_000_000 {
    m = F64(step / 2)
    part = if step % 2 == 0 {
      m * (b - m) * x / ((a + 2 * m - 1) * (a + 2 * m))
    } else {
      -(a + m) * (a + b + m) * x / ((a + 2 * m) * (a + 2 * m + 1))
    }

    upper = nonzero(1 + part / upper)
    lower = 1 / nonzero(1 + part * lower)
    value *= upper * lower
    if (upper * lower - 1).abs() < 1e-14 { return 1 / value }
  }

  panic("the fraction converges in about the square root of a + b steps")
}

// Lentz's method steps over a zero denominator by putting a tiny number in its place.
fn nonzero(x: F64) -> F64 {
  if x == 0 { 1e-200 } else { x }
}

fn incomplete_beta(x: F64, a: F64, b: F64) -> F64 {
  if x <= 0 { return 0 }
  if x >= 1 { return 1 }
  ln_beta = a.ln_gamma() + b.ln_gamma() - (a + b).ln_gamma()
  front = (a * x.ln() + b * (-x).log1p() - ln_beta).exp()

  // The fraction converges quickly only on one side of the mean, so the other side is mirrored.
  if x < (a + 1) / (a + b + 2) {
    front * beta_fraction(x, a, b) / a
  } else {
    1 - front * beta_fraction(1 - x, b, a) / b
  }
}

// Returns the chance of an F ratio of at least `f`.
pub fn f_tail(f: F64, numerator: Freedom, denominator: Freedom) -> F64 {
  top = F64(numerator)
  bottom = F64(denominator)
  incomplete_beta(bottom / (bottom + top * f), bottom / 2, top / 2)
}

// Returns the chance that Student's t is below this.
pub fn t_below(t: F64, freedom: Freedom) -> F64 {
  within = incomplete_beta(t * t / (F64(freedom) + t * t), 0.5, F64(freedom) / 2)
  if t < 0 { (1 - within) / 2 } else { (1 + within) / 2 }
}

// Returns the size that Student's t exceeds, in either direction, with this chance.
pub fn critical_t(chance: F64, freedom: Freedom) -> F64 {
  require 1e-6 <= chance < 1

  var low = 0.0, high = 1e6
  for _ in 0..64 {
    middle = (low + high) / 2
    if f_tail(middle * middle, 1, freedom) > chance { low = middle } else { high = middle }
  }

  high
}
