// How the reports write numbers and lay out their text.
import ./model { Model }
import ./study { Mistake }

// A number as it's printed, which can't be taken for a marked one.
pub type Figure = Text where not it.is_empty() and not it.ends_with("*")

// Rounds first, so that a tiny negative number isn't written as -0.0.
pub fn with_decimals(number: F64, places: Int) -> Figure {
  number.round_to(places).to_fixed(places)
}

// An amount of the response is written with one decimal more than its readings have, up to 4.
pub fn amount_places(model: Model) -> Int { min(model.sample.places() + 1, 4) }

pub fn amount(model: Model, number: F64) -> Figure { with_decimals(number, amount_places(model)) }

pub fn indented(text: Str) -> Text { text.lines().map(line => "  {line}\n").join("") }

// The problems follow a report, or are its refusal if there's nothing to report.
pub fn paragraphs(problems: [Text]) -> Text { problems.map(problem => "\n{problem}\n").join("") }

pub fn refusal(problems: [Text]) -> Mistake { Mistake { message: problems.join("; ") } }
