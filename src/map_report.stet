// The output of `glaze map`.
import unicode
import ./blend { percent_text, read_share }
import ./fits { Fit, cautions, fit_each }
import ./holds { position_of, read_holds }
import ./model { Model, Prediction }
import ./section { Cell, Section, all_cells, steps }
import ./study { Response, Study }
import ./wording { amount, indented, paragraphs, refusal, with_decimals }

const key = "3* is outside the tested ranges, o is a fired tile, and - or + is off the scale."

pub fn report(study: Study, responses: [Response], held: [(Text, Text)], is_whole: Bool) -> Text {
  // Every blend that a map predicts has each held ingredient at the percentage that was typed.
  claim before Model.predict(_, blend) {
    every (name, percentage) in held {
      position_of(study.names(), name) is some(at)
        and read_share(percentage) is some(share)
        and blend.shares.get(at) == share
    }
  }

  // Each map is drawn from its own response's model.
  claim before map_of(_, _, fit) { fit.marks_by(study) }

  names = study.names()
  holds = read_holds(names, held)
  fits = fit_each(study, responses)

  // The maps share the first one's section, so that they can be compared cell by cell.
  var first: Section? = none, maps = List<Text>(), problems = List<Text>()
  for fit in fits.fitted {
    invariant if first is some(drawn) { drawn.keeps(holds) }

    section = first else Section(fit.model, holds, is_whole)
    unheld = unheld_fixed(names, section, fit.model)
    if unheld.is_empty() {
      maps.push(map_of(names, section, fit))
      first = section
    } else {
      problems.push(
        "{fit.response} can't be mapped: it was only tested with {unheld.join(", ")}, "
          + "and the triangle would have another amount"
      )
    }
  }

  problems += fits.problems()
  if maps.is_empty() { fail refusal(problems) }
  maps.join("\n") + paragraphs(problems)
}

// Names each of the model's fixed ingredients that the section doesn't hold at its amount.
fn unheld_fixed(names: [Text], section: Section, model: Model) -> List<Text> {
  require section.base.size == model.tested.size
  claim result.is_empty() == section.keeps_fixed(model)

  var unheld = List<Text>()
  for at in 0..model.tested.size {
    if model.fixed_share(at) is some(share) and not section.holds_at(at, share) {
      unheld.push("{names[at]} at {percent_text(share)}%")
    }
  }

  unheld
}

// Up to ten bands of equal, round width. Band 0 starts at `first` times the width.
data Scale { width: F64, first: F64, count: Int }

// Rounding first keeps a value that's exactly on a boundary from falling to either side by chance.
fn widths_in(value: F64, width: F64) -> F64 { (value / width).round_to(6).floor() }

// Returns the finest scale that covers these values, and is no finer than the readings were.
fn scale_for(values: [F64], places: Int) -> Scale {
  (some(low), some(high)) =
    (values.min_by(x => x), values.max_by(x => x)) else panic("a map has cells")
  var exponent = -places
  loop {
    for digit in [1, 2, 5] {
      width = F64.from_decimal(digit, exponent)
      first = widths_in(low, width)
      if (widths_in(high, width) - first + 1).to_int(1, 10) is some(count) {
        return Scale { width, first, count }
      }
    }

    exponent += 1
  }
}

fn Scale.symbol(self, value: F64) -> Text {
  band = widths_in(value, @width) - @first
  if band < 0 { "-" } else if band >= F64(@count) { "+" } else { band.to_fixed(0) }
}

fn Scale.legend(self, places: Int) -> List<Text> {
  List
    .filled_by(@count, band => {
      start = (@first + F64(band)) * @width
      "{band}  {with_decimals(start, places)} to {with_decimals(start + @width, places)}"
    })
    .reversed()
}

// A cell is two characters wide, which makes the triangle about equilateral in a terminal.
fn cell_text(prediction: Prediction, scale: Scale) -> Text {
  claim result.ends_with("*") == prediction.is_outside

  scale.symbol(prediction.value) + if prediction.is_outside { "*" } else { " " }
}

type Predictions = Map<Cell, Prediction>

// Each cell is marked just if its own blend is outside the tested ranges.
spec fn are_marked(predictions: Predictions, model: Model, section: Section) -> Bool {
  every cell, prediction in predictions {
    prediction.is_outside == model.sample.is_untested(section.blend_at(cell))
  }
}

fn predict_cells(model: Model, section: Section) -> Predictions {
  proved require section.keeps_fixed(model)
  claim are_marked(result, model, section)

  var predictions: Predictions = Map()
  for cell in all_cells() { predictions[cell] = model.predict(section.blend_at(cell)) }
  predictions
}

// The bands are spent on the tested part, unless there's too little of it to see.
fn scale_of(model: Model, all: [Prediction], inside: [Prediction]) -> Scale {
  shown = if inside.size >= 3 { inside } else { all }
  scale_for(shown.map(prediction => prediction.value), model.sample.places())
}

fn row_cells(predictions: Predictions, scale: Scale, tiles: Set<Cell>, row: Size) -> List<Text> {
  require row <= steps
  claim result.size == row + 1
  claim every column in 0..=row {
    if tiles.has(Cell { row, column }) {
      result[column] == "o "
    } else {
      predictions.get(Cell { row, column }) is some(prediction)
        and result[column].ends_with("*") == prediction.is_outside
    }
  }

  var cells = List<Text>()
  for column in 0..=row {
    cell = Cell { row, column }
    cells.push(if tiles.has(cell) { "o " } else { cell_text(predictions[cell], scale) })
  }

  cells
}

fn picture(model: Model, section: Section, predictions: Predictions, scale: Scale) -> Text {
  legend = scale.legend(model.sample.places())
  tiles = Set.of(model.sample.groups.filter_map((blend, _) => section.cell_near(blend)))
  var text = ""
  for row in 0..=steps {
    var line = " ".repeat(steps - row) + row_cells(predictions, scale, tiles, row).join("")
    if legend.get(row) is some(entry) { line = line.pad_end(2 * steps + 4) + entry }
    text += "{line.trim_end()}\n"
  }

  text
}

fn corner_table(names: [Text], section: Section) -> Text {
  heading: List<Text> = ["corner"]
  var rows: List<List<Text>> = [heading + names]
  for (label, row, column) in [("A", 0, 0), ("B", steps, 0), ("C", steps, steps)] {
    var cells: List<Text> = [label]
    for share in section.blend_at(Cell { row, column }).shares { cells.push(percent_text(share)) }
    rows.push(cells)
  }

  unicode.format_table(rows, List.filled(names.size + 1, unicode.Align.right))
}

// Tiles that lie near a line leave cells that are inside every range, and yet far from them all.
fn margin_caution(fit: Fit, inside: [Prediction]) -> Text {
  margins = inside.filter_map(each => each.margin)
  (some(on_map), some(at_tiles)) = (margins.max(), fit.model.widest_tile_margin()) else return ""
  if on_map <= 3 * at_tiles { return "" }
  "Caution: {fit.response} margins on this map reach {amount(fit.model, on_map)}, "
    + "against {amount(fit.model, at_tiles)} at the tiles.\n"
}

fn map_of(names: [Text], section: Section, fit: Fit) -> Text {
  proved require section.keeps_fixed(fit.model)
  claim before row_cells(drawn, _, _, _) { are_marked(drawn, fit.model, section) }
  claim before Model.predict(_, blend) {
    every at, share in section.base { section.axes.has(at) or blend.shares.get(at) == share }
  }

  predictions = predict_cells(fit.model, section)
  all = predictions.values()
  inside = all.filter(prediction => not prediction.is_outside)
  triangle = picture(fit.model, section, predictions, scale_of(fit.model, all, inside))

  var title = "{fit.response}"
  for at, name in names {
    if not section.axes.has(at) {
      title += ", {name} held at {percent_text(section.base[at])}%"
    }
  }

  [top, left, right] = section.axes
  bottom_left = "B: more {names[left]}"
  bottom_right = "C: more {names[right]}"
  gap = max(
    2 * steps + 1 - unicode.display_width(bottom_left) - unicode.display_width(bottom_right),
    2,
  )
  "{title}\n\n"
    + indented("{" ".repeat(steps)}A: more {names[top]}\n{triangle}")
    + indented("{bottom_left}{" ".repeat(gap)}{bottom_right}")
    + "\n"
    + indented(corner_table(names, section))
    + "\n  {key}\n"
    + cautions(fit)
    + margin_caution(fit, inside)
}
