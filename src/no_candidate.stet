// Why a batch has no recipe that `find` may list, and the words for that.
import ./batch { Batch }
import ./blend { Range, percent_text }
import ./holds { Holds }
import ./splits { NoSplit }
import ./study { Mistake, Response }

pub type Source = limits | hold | tested(Response)

// A range that an ingredient has to be in.
pub data Demand { source: Source, range: Range }

pub type NoCandidate =
  | clash(at: Size, floor: Demand, ceiling: Demand)
  | no_whole_weight(at: Size, range: Range)
  | just_outside_limits(at: Size, range: Range)
  | wrong_weight(NoSplit)      // Each ingredient could be weighed, but not to total the batch.
  | wrong_percentage(NoSplit)  // Their ranges can't total 100%.
  | no_row                     // Each weight can be rounded into its range, but not all in one row.

pub fn NoCandidate.refusal(self, names: [Text], batch: Batch, holds: Holds) -> Mistake {
  Mistake { message: "there's no recipe for {batch}: {@reason(names, batch, holds)}" }
}

pub fn NoCandidate.reason(self, names: [Text], batch: Batch, holds: Holds) -> Text {
  match self {
    :clash(at, floor, ceiling) => "{names[at]} is {demand_text(floor)}, but {demand_text(ceiling)}"
    :no_whole_weight(at, range) =>
      "no whole number of {batch.units()} makes {names[at]} {range_text(range)}"
    :just_outside_limits(at, range) =>
      "the grams that make {names[at]} {range_text(range)} are just outside its limits"
    :wrong_weight(miss) => wrong_total(miss, names, holds, total => "{batch.scaled_up(total)} g")
    :wrong_percentage(miss) => wrong_total(miss, names, holds, total => "{percent_text(total)}%")
    :no_row => "none can be written to total 100% within the holds and tested ranges"
  }
}

fn range_text(range: Range) -> Text {
  if range.width() == 0 { "{percent_text(range.low)}%" } else { "{range}" }
}

fn demand_text(demand: Demand) -> Text {
  match demand.source {
    :limits => "limited to {range_text(demand.range)}"
    :hold => "held at {range_text(demand.range)}"
    :tested(response) => "tested for {response} at {range_text(demand.range)}"
  }
}

fn wrong_total(miss: NoSplit, names: [Text], holds: Holds, amount: fn(Int) -> Text) -> Text {
  held = holds.map((at, share) => "{names[at]} held at {percent_text(share)}%, ")
  start = if held.is_empty() { "" } else { "with {held.join("")}" }
  total = match miss {
    :too_much(least) => "at least {amount(least)}"
    :too_little(most) => "at most {amount(most)}"
    :empty(_) => panic("each ingredient has an allowance")
  }

  "{start}the ingredients come to {total} within their limits and tested ranges"
}
