// The terms of Scheffé's special cubic polynomial. It has no constant and no squares, because in
// a blend that totals 100% those are combinations of these.

// A product of ingredients, by their positions.
pub data Term { ingredients: List<Size> }

// The positions are all below `end`, and each is above those before it.
pub spec fn is_rising(positions: [Size], end: Int) -> Bool {
  every later, position in positions {
    position < end and every at in 0..later { positions[at] < position }
  }
}

// No term is there twice. Ingredients have to be in order, or b x a could stand beside a x b.
pub spec fn are_distinct(terms: [Term], ingredient_count: Int) -> Bool {
  every later, term in terms {
    is_rising(term.ingredients, ingredient_count) and every at in 0..later { terms[at] != term }
  }
}

// Each ingredient has its own term, at its own position, and the rest are pairs and trios.
pub spec fn is_scheffe(terms: [Term], ingredient_count: Int) -> Bool {
  terms.size >= ingredient_count
    and are_distinct(terms, ingredient_count)
    and every at, term in terms {
      if at < ingredient_count { term.ingredients == [at] } else { 2 <= term.ingredients.size <= 3 }
    }
}

// Lists each ingredient alone, so that term i is ingredient i, then the pairs, and then the trios.
pub fn all_terms(ingredient_count: Size) -> List<Term> {
  claim is_scheffe(result, ingredient_count)

  singles = List.filled_by(ingredient_count, at => Term { ingredients: [at] })
  pairs = extended(singles, ingredient_count)
  trios = extended(pairs, ingredient_count)
  singles + pairs + trios
}

spec fn Term.extends(self, shorter: Term) -> Bool {
  @ingredients.size == shorter.ingredients.size + 1
    and @ingredients[..shorter.ingredients.size] == shorter.ingredients
}

// Returns each of these terms times each ingredient that comes after its own.
fn extended(terms: [Term], ingredient_count: Size) -> List<Term> {
  proved require are_distinct(terms, ingredient_count)
  claim are_distinct(result, ingredient_count)
  claim every each in result {
    any term in terms { each.extends(term) }
  }

  var longer = List<Term>()
  for at, term in terms {
    invariant are_distinct(longer, ingredient_count)

    for next in term.ingredients[term.degree() - 1] + 1..ingredient_count {
      invariant every each in longer {
        (any done in 0..at { each.extends(terms[done]) })
          or (each.extends(term) and each.ingredients[term.degree()] < next)
      }

      longer.push(Term { ingredients: term.ingredients + [next] })
    }
  }

  longer
}

pub fn Term.degree(self) -> Size { @ingredients.size }

// Multiplies together the amounts of this term's ingredients.
pub fn Term.product(self, amounts: [F64]) -> F64 {
  var product = 1.0
  for ingredient in @ingredients { product *= amounts[ingredient] }
  product
}

pub fn Term.name(self, names: [Text]) -> Text { @ingredients.map(at => names[at]).join(" x ") }

expect all_terms(3).map(term => term.name(["a", "b", "c"]))
  == ["a", "b", "c", "a x b", "a x c", "b x c", "a x b x c"]

expect all_terms(4)[4..].map(term => term.name(["a", "b", "c", "d"])).join(", ")
  == "a x b, a x c, a x d, b x c, b x d, c x d, a x b x c, a x b x d, a x c x d, b x c x d"

expect all_terms(5).size == 25
