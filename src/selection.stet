// Chooses the blending terms.
//
// A choice's score is the log of its residual sum of squares, plus a price for each blending term.
// The price is what a term has to save to pass its F test. So where no one term can be added or
// dropped to lower the score, every term that's in passes the test, and every other one fails it.
import ./distribution { critical_t }
import ./evidence { Evidence }

// The chance of letting in a term on noise alone. It's shared among all the blending terms.
const false_alarm_chance = 0.05

// Scores closer than this are a tie, which goes to the earlier and so simpler term.
const tie = 1e-9

// The chance that a blending term's F test has to beat.
pub fn test_level(evidence: Evidence) -> F64 {
  false_alarm_chance / F64(evidence.terms.size - evidence.ingredient_count)
}

// Returns the total price of each number of terms, for as many as leave a tile to spare.
fn prices(evidence: Evidence) -> List<F64> {
  var totals = List.filled(evidence.ingredient_count + 1, 0.0)
  for count in totals.size..min(evidence.terms.size + 1, evidence.tile_count) {
    freedom = evidence.tile_count - count
    t = critical_t(test_level(evidence), freedom)
    totals.push(totals[count - 1] + (t * t / F64(freedom)).log1p())
  }

  totals
}

fn score(evidence: Evidence, prices: [F64], choice: [Size]) -> F64 {
  evidence.noise_squares(choice).ln() + prices[choice.size]
}

// Keeps the terms in order, so that a set of terms always has the same score.
fn with_term(choice: [Size], term: Size) -> List<Size> {
  place = choice.find_where(each => each > term) else choice.size
  var larger = copy choice
  larger.insert(place, term)
  larger
}

// Returns the choices that have one more term, of at most this degree, and can still be tested.
fn with_one_more(evidence: Evidence, choice: [Size], degree: Int) -> List<List<Size>> {
  proved require evidence.is_choice(choice)
  claim every each in result { evidence.is_choice(each) }

  var larger = List<List<Size>>()
  for at, term in evidence.terms {
    if choice.has(at) or term.degree() > degree { continue }
    added = with_term(choice, at)
    if evidence.can_test(added) { larger.push(added) }
  }

  larger
}

// Lists the later terms' removals first, so that a tie drops the more complex term.
fn with_one_fewer(evidence: Evidence, choice: [Size]) -> List<List<Size>> {
  proved require evidence.is_choice(choice)
  claim every each in result { evidence.is_choice(each) }

  var smaller = List<List<Size>>()
  for place in reverse evidence.ingredient_count..choice.size {
    smaller.push(choice[..place] + choice[place + 1..])
  }

  smaller
}

fn lowest(choices: [List<Size>], rate: fn([Size]) -> F64) -> List<Size>? {
  claim if result is some(chosen) { choices.has(chosen) }

  ratings = choices.map(choice => rate(choice))
  least = try ratings.min_by(rating => rating)
  choices[try ratings.find_where(rating => rating <= least + tie)]
}

// Adds the best-fitting terms up to this degree, supported or not, until no more can be tested.
fn filled(evidence: Evidence, take choice: List<Size>, degree: Int) -> List<Size> {
  proved require evidence.is_choice(choice)
  claim evidence.is_choice(result)

  loop {
    larger = with_one_more(evidence, choice, degree)
    choice = lowest(larger, each => evidence.noise_squares(each).ln()) else return choice
  }
}

// Adds or drops one term at a time, for as long as that lowers the score.
fn settled(evidence: Evidence, prices: [F64], take choice: List<Size>) -> List<Size> {
  proved require evidence.is_choice(choice)
  claim evidence.is_choice(result)

  loop {
    staying: List<List<Size>> = [choice]  // It's listed first, so that a tie ends the search.
    choices = staying + with_one_fewer(evidence, choice) + with_one_more(evidence, choice, 3)
    best = lowest(choices, each => score(evidence, prices, each)) else panic("it can stay as it is")
    if best == choice { return choice }
    choice = best
  }
}

// Returns the linear terms and the supported blending terms, or none if the blends can't even tell
// the ingredients apart.
pub fn choose_terms(evidence: Evidence) -> List<Size>? {
  claim if result is some(choice) { evidence.is_choice(choice) }
  claim (result is not none) == evidence.can_measure(evidence.linear_terms())

  linear = evidence.linear_terms()
  if not evidence.can_measure(linear) { return none }

  // Several strong terms hide each other from a search that starts with none of them, since each
  // one's test counts the rest as noise. So the search also starts from the richer models.
  quadratic = filled(evidence, linear, 2)
  cubic = filled(evidence, quadratic, 3)
  term_prices = prices(evidence)
  ends = [linear, quadratic, cubic].map(start => settled(evidence, term_prices, start))
  lowest(ends, each => score(evidence, term_prices, each)) else panic("there are three")
}
