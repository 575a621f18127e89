// Proportions of ingredients. They're whole numbers, so that totals and repeats are exact.

// 100%, in parts per million.
pub const whole = 1_000_000

pub type Share = Int where 0 <= it <= whole

type Percent = Decimal(4)

// Reads a percentage such as "12.5" or "12.5%".
pub fn read_share(text: Str) -> Share? {
  percent = try Percent.read(text.trim().trim_suffix("%").trim())
  Share.of(percent.units)
}

// Writes parts per million as a percentage, with no % sign.
pub fn percent_text(parts: Int) -> Text { Percent.units(parts).text().without_trailing_zeros() }

pub fn fraction(share: Share) -> F64 { F64(share) / F64(whole) }

// The shares of one ingredient from `low` to `high`, including both.
pub data Range { low: Share, high: Share } where low <= high

pub fn Range.has(self, share: Share) -> Bool { @low <= share <= @high }

pub fn Range.width(self) -> Share { @high - @low }

pub Range is Shown {
  fn text(self) -> Text { "{percent_text(@low)} to {percent_text(@high)}%" }
}

// A share for each ingredient, in the order of the study's columns.
pub type Blend { pub readonly shares: List<Share> }
  claim @shares.sum() == whole

pub data WrongTotal { total: Int }

pub WrongTotal is Shown {
  fn text(self) -> Text { "the ingredients total {percent_text(@total)}%, not 100%" }
}

pub fn Blend.new(shares: [Share]) -> Blend {
  claim fails == (shares.sum() != whole)
  claim if succeeds { result.shares == shares }

  total: Int = shares.sum()
  if total != whole { fail WrongTotal { total } }
  Blend { shares }
}

pub fn Blend.fractions(self) -> List<F64> { @shares.map(share => fraction(share)) }

// A blend has none of an ingredient that it doesn't list.
pub spec fn Blend.share(self, ingredient: Int) -> Int { @shares.get(ingredient) else 0 }
