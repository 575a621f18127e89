// The terms of Scheffé's special cubic polynomial. It has no constant and no squares, because in
// a blend that totals 100% those are combinations of these.

// A product of ingredients, by their positions.
pub data Term { ingredients: List<Size> }

// Each position is above those before it.
pub spec fn is_rising(positions: [Size]) -> Bool {
  every later, position in positions {
    every at in 0..later { positions[at] < position }
  }
}

// The terms have only these ingredients, and none is there twice. A term's ingredients have to be
// in order, or b x a could stand beside a x b.
pub spec fn are_distinct(terms: [Term], ingredients: [Size]) -> Bool {
  every later, term in terms {
    is_rising(term.ingredients)
      and (every each in term.ingredients { ingredients.has(each) })
      and every at in 0..later { terms[at] != term }
  }
}

// Each of these ingredients has its own term, in order, and the rest are pairs and trios of them.
pub spec fn is_scheffe(terms: [Term], ingredients: [Size]) -> Bool {
  terms.size >= ingredients.size and are_distinct(terms, ingredients) and every at, term in terms {
    if at < ingredients.size {
      term.ingredients == [ingredients[at]]
    } else {
      2 <= term.ingredients.size <= 3
    }
  }
}

// Lists each of these ingredients alone, then their pairs, and then their trios.
pub fn all_terms(ingredients: [Size]) -> List<Term> {
  proved require is_rising(ingredients)
  claim is_scheffe(result, ingredients)

  singles = ingredients.map(at => Term { ingredients: [at] })
  pairs = extended(singles, ingredients)
  trios = extended(pairs, ingredients)
  singles + pairs + trios
}

spec fn Term.extends(self, shorter: Term) -> Bool {
  @ingredients.size == shorter.ingredients.size + 1
    and @ingredients[..shorter.ingredients.size] == shorter.ingredients
}

// Returns each of these terms times each ingredient that comes after its own.
fn extended(terms: [Term], ingredients: [Size]) -> List<Term> {
  proved require is_rising(ingredients) and are_distinct(terms, ingredients)
  claim are_distinct(result, ingredients)
  claim every each in result {
    any term in terms { each.extends(term) }
  }

  var longer = List<Term>()
  for at, term in terms {
    invariant are_distinct(longer, ingredients)

    for place, next in ingredients {
      invariant every each in longer {
        (any done in 0..at { each.extends(terms[done]) })
          or (each.extends(term) and ingredients[..place].has(each.ingredients[term.degree()]))
      }

      if next <= term.ingredients[term.degree() - 1] { continue }
      longer.push(Term { ingredients: term.ingredients + [next] })
    }
  }

  longer
}

pub fn Term.degree(self) -> Size { @ingredients.size }

// Multiplies together the amounts of this term's ingredients.
pub fn Term.product(self, amounts: [F64]) -> F64 {
  var product = 1.0
  for ingredient in @ingredients { product *= amounts[ingredient] }
  product
}

pub fn Term.name(self, names: [Text]) -> Text { @ingredients.map(at => names[at]).join(" x ") }

expect all_terms([0, 1, 2]).map(term => term.name(["a", "b", "c"]))
  == ["a", "b", "c", "a x b", "a x c", "b x c", "a x b x c"]

expect all_terms([0, 1, 2, 3])[4..].map(term => term.name(["a", "b", "c", "d"])).join(", ")
  == "a x b, a x c, a x d, b x c, b x d, c x d, a x b x c, a x b x d, a x c x d, b x c x d"

expect all_terms([0, 1, 2, 3, 4]).size == 25
expect all_terms([0, 2]).map(term => term.name(["a", "b", "c"])) == ["a", "c", "a x c"]
