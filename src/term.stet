// The terms of Scheffé's special cubic polynomial. It has no constant and no squares, because in
// a blend that totals 100% those are combinations of these.

// A product of ingredients, by their positions.
pub data Term { ingredients: List<Size> }

// Lists each ingredient alone, so that term i is ingredient i, then the pairs, and then the trios.
pub fn all_terms(ingredient_count: Size) -> List<Term> {
  var terms = List<Term>()
  for a in 0..ingredient_count {
    terms.push(Term { ingredients: [a] })
    for b in a + 1..ingredient_count {
      terms.push(Term { ingredients: [a, b] })
      for c in b + 1..ingredient_count { terms.push(Term { ingredients: [a, b, c] }) }
    }
  }

  terms.sorted_by(term => term.degree())
}

pub fn Term.degree(self) -> Size { @ingredients.size }

// Multiplies together the amounts of this term's ingredients.
pub fn Term.product(self, amounts: [F64]) -> F64 {
  var product = 1.0
  for ingredient in @ingredients { product *= amounts[ingredient] }
  product
}

pub fn Term.name(self, names: [Text]) -> Text { @ingredients.map(at => names[at]).join(" x ") }

expect all_terms(3).map(term => term.name(["a", "b", "c"]))
  == ["a", "b", "c", "a x b", "a x c", "b x c", "a x b x c"]

expect all_terms(5).size == 25
