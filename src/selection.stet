// Chooses the blending terms.
//
// A choice's score is the log of its residual sum of squares, plus a price for each blending term.
// The price is what a term has to save to pass its F test. So where no one term can be added or
// dropped to lower the score, every term that's in passes the test, and every other one fails it.
import ./distribution { critical_t }
import ./evidence { Evidence }

// The chance of letting in a term on noise alone. It's shared among all the blending terms.
const false_alarm_chance = 0.05

// Scores closer than this are a tie, which goes to the earlier and so simpler term.
const tie = 1e-9

// The chance that a blending term's F test has to beat.
pub fn test_level(evidence: Evidence) -> F64 {
  false_alarm_chance / F64(evidence.terms.size - evidence.varying.size)
}

// Returns the total price of each number of terms, for as many as leave a tile to spare.
fn prices(evidence: Evidence) -> List<F64> {
  var totals = List.filled(evidence.varying.size + 1, 0.0)
  for count in totals.size..min(evidence.terms.size + 1, evidence.tile_count) {
    freedom = evidence.tile_count - count
    t = critical_t(test_level(evidence), freedom)
    totals.push(totals[count - 1] + (t * t / F64(freedom)).log1p())
  }

  totals
}

fn score(evidence: Evidence, prices: [F64], choice: [Size]) -> F64 {
  evidence.noise_squares(choice).ln() + prices[choice.size]
}

// Whether the tiles favor `other` over `choice`, by more than a tie.
fn is_beaten(evidence: Evidence, choice: [Size], other: [Size]) -> Bool {
  score(evidence, prices(evidence), other) + tie < score(evidence, prices(evidence), choice)
}

// Whether the term at this place in the choice saves at least its price.
pub fn is_supported(evidence: Evidence, choice: [Size], place: Size) -> Bool {
  not is_beaten(evidence, choice, without_place(choice, place))
}

// Whether a term that's left out can be tested, and would save more than its price.
pub fn is_missed(evidence: Evidence, choice: [Size], term: Size) -> Bool {
  larger = with_term(choice, term)
  not choice.has(term) and evidence.can_test(larger) and is_beaten(evidence, choice, larger)
}

// Keeps the terms in order, so that a set of terms always has the same score.
fn with_term(choice: [Size], term: Size) -> List<Size> {
  place = choice.find_where(each => each > term) else choice.size
  var larger = copy choice
  larger.insert(place, term)
  larger
}

fn without_place(choice: [Size], place: Size) -> List<Size> {
  choice[..place] + choice[place + 1..]
}

// Returns the choices that have one more term, of at most this degree, and can still be tested.
fn with_one_more(evidence: Evidence, choice: [Size], degree: Int) -> List<List<Size>> {
  proved require evidence.is_choice(choice)
  claim every each in result { evidence.is_choice(each) }
  claim every at, term in evidence.terms {
    if not choice.has(at) and term.degree() <= degree and evidence.can_test(with_term(choice, at)) {
      result.has(with_term(choice, at))
    }
  }

  var larger = List<List<Size>>()
  for at, term in evidence.terms {
    if choice.has(at) or term.degree() > degree { continue }
    added = with_term(choice, at)
    if evidence.can_test(added) { larger.push(added) }
  }

  larger
}

// Lists the later terms' removals first, so that a tie drops the more complex term.
fn with_one_fewer(evidence: Evidence, choice: [Size]) -> List<List<Size>> {
  proved require evidence.is_choice(choice)
  claim every each in result { evidence.is_choice(each) }
  claim every place in evidence.varying.size..choice.size {
    result.has(without_place(choice, place))
  }

  var smaller = List<List<Size>>()
  for place in reverse evidence.varying.size..choice.size {
    smaller.push(without_place(choice, place))
  }

  smaller
}

fn first_lowest(ratings: [F64]) -> Int? {
  claim if result is some(at) {
    0 <= at < ratings.size and every other in ratings { not other + tie < ratings[at] }
  }

  least = try ratings.min_by(rating => rating)
  ratings.find_where(rating => rating <= least + tie)
}

fn lowest(choices: [List<Size>], rate: fn([Size]) -> F64) -> List<Size>? {
  claim if result is some(chosen) { choices.has(chosen) }
  claim if result is some(chosen) {
    every other in choices { not rate(other) + tie < rate(chosen) }
  }

  choices[try first_lowest(choices.map(choice => rate(choice)))]
}

// Adds the best-fitting terms up to this degree, supported or not, until no more can be tested.
fn filled(evidence: Evidence, take choice: List<Size>, degree: Int) -> List<Size> {
  proved require evidence.is_choice(choice)
  claim evidence.is_choice(result)

  loop {
    larger = with_one_more(evidence, choice, degree)
    choice = lowest(larger, each => evidence.noise_squares(each).ln()) else return choice
  }
}

// Adds or drops one term at a time, for as long as that lowers the score.
fn settled(evidence: Evidence, prices: [F64], take choice: List<Size>) -> List<Size> {
  proved require evidence.is_choice(choice)
  claim evidence.is_choice(result)
  claim every place in evidence.varying.size..result.size {
    not score(evidence, prices, without_place(result, place)) + tie
      < score(evidence, prices, result)
  }

  claim every at in 0..evidence.terms.size {
    if not result.has(at) and evidence.can_test(with_term(result, at)) {
      not score(evidence, prices, with_term(result, at)) + tie < score(evidence, prices, result)
    }
  }

  loop {
    staying: List<List<Size>> = [choice]  // It's listed first, so that a tie ends the search.
    choices = staying + with_one_fewer(evidence, choice) + with_one_more(evidence, choice, 3)
    best = lowest(choices, each => score(evidence, prices, each)) else panic("it can stay as it is")
    if best == choice { return choice }
    choice = best
  }
}

// Returns the linear terms and the supported blending terms, or none if the blends can't even tell
// the ingredients apart.
pub fn choose_terms(evidence: Evidence) -> List<Size>? {
  claim if result is some(choice) { evidence.is_choice(choice) }
  claim (result is not none) == evidence.can_measure(evidence.linear_terms())
  claim if result is some(choice) {
    every place in evidence.varying.size..choice.size { is_supported(evidence, choice, place) }
  }

  claim if result is some(choice) {
    every term in 0..evidence.terms.size { not is_missed(evidence, choice, term) }
  }

  linear = evidence.linear_terms()
  if not evidence.can_measure(linear) { return none }

  // Several strong terms hide each other from a search that starts with none of them, since each
  // one's test counts the rest as noise. So the search also starts from the richer models.
  quadratic = filled(evidence, linear, 2)
  cubic = filled(evidence, quadratic, 3)
  term_prices = prices(evidence)
  ends = [linear, quadratic, cubic].map(start => settled(evidence, term_prices, start))
  lowest(ends, each => score(evidence, term_prices, each)) else panic("there are three")
}
