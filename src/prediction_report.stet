// The output of `glaze predict`.
import unicode
import ./blend { Blend, Share, percent_text }
import ./fits { Fit, Fits, cautions, fit_each }
import ./model { Model }
import ./study { Mistake, Response, Study, blend_of, read_percentage }
import ./wording { amount, paragraphs }

// Reads a percentage for each ingredient, as in "45,30,25".
fn read_blend(names: [Text], text: Str) -> Blend {
  claim if succeeds { result.shares.size == names.size }

  cells = text.split(',').list()
  if cells.size != names.size {
    fail Mistake { message: "expected a percentage for each of {names.join(",")}" }
  }

  var shares = List<Share>()
  for at, cell in cells { shares.push(read_percentage(names[at], cell)) }
  blend_of(shares)
}

fn read_blends(names: [Text], typed: [Text]) -> List<Blend> {
  claim if succeeds {
    result.size == typed.size and every blend in result { blend.shares.size == names.size }
  }

  var blends = List<Blend>()
  for text in typed {
    blend = read_blend(names, text) catch e { fail Mistake { message: "{text}: {e.message}" } }
    blends.push(blend)
  }

  blends
}

// The row begins with the blend's percentages. Each cell after those ends in a * exactly when the
// blend is outside what was tested for the response that heads its column, and has no number
// exactly when the blend changes an ingredient that's fixed for that response.
spec fn is_row_for(row: [Text], heading: [Text], study: Study, blend: Blend) -> Bool {
  row.size == heading.size
    and row.size > blend.shares.size
    and (every at, share in blend.shares { row[at] == percent_text(share) })
    and every column in blend.shares.size..row.size {
      any response: Response {
        heading[column] == response.name
          and row[column].ends_with("*") == study.is_untested(response, blend)
          and (row[column] == "unknown *") == study.changes_fixed(response, blend)
      }
    }
}

pub fn report(study: Study, typed: [Text]) -> Text {
  // It begins with a table that has a heading, and a row for each blend that was typed.
  claim if succeeds {
    any unicode.format_table(rows, _) returned table {
      result.starts_with(table)
        and rows.size == typed.size + 1
        and read_blends(study.names(), typed) returns blends
        and every at, blend in blends { is_row_for(rows[at + 1], rows[0], study, blend) }
    }
  }

  names = study.names()
  blends = read_blends(names, typed)
  fits = fit_each(study, Response.all)
  rows = table_rows(study, fits.fitted, blends)
  unicode.format_table(rows, List.filled(names.size, unicode.Align.right))
    + remarks(names, fits, blends)
}

fn table_rows(study: Study, fits: [Fit], blends: [Blend]) -> List<List<Text>> {
  proved require fits.size > 0 and every fit in fits { fit.marks_by(study) }
  proved require every blend in blends { blend.shares.size == study.ingredients.size }
  claim result.size == blends.size + 1
  claim every at, blend in blends { is_row_for(result[at + 1], result[0], study, blend) }

  var rows: List<List<Text>> = [study.names() + fits.map(fit => Text(fit.response.name))]
  spec heading = rows[0]
  for at, blend in blends {
    invariant rows.size == at + 1 and rows[0] == heading

    rows.push(row_for(fits, blend))
  }

  rows
}

fn row_for(fits: [Fit], blend: Blend) -> List<Text> {
  claim result.size == blend.shares.size + fits.size
  claim every at, share in blend.shares { result[at] == percent_text(share) }
  claim every at, fit in fits {
    result[blend.shares.size + at].ends_with("*") == fit.model.sample.is_untested(blend)
      and (result[blend.shares.size + at] == "unknown *") == fit.model.sample.changes_fixed(blend)
  }

  blend.shares.map(share => percent_text(share)) + fits.map(fit => cell(fit.model, blend))
}

pub fn cell(model: Model, blend: Blend) -> Text {
  claim result.ends_with("*") == model.sample.is_untested(blend)
  claim (result == "unknown *") == model.sample.changes_fixed(blend)

  if not model.can_predict(blend) { return "unknown *" }
  prediction = model.predict(blend)
  margin = prediction.margin.map(each => amount(model, each)) else "unknown"
  mark = if prediction.is_outside { " *" } else { "" }
  "{amount(model, prediction.value)} +/- {margin}{mark}"
}

pub fn remarks(names: [Text], fits: Fits, blends: [Blend]) -> Text {
  var text = "\nAbout 95% of new tiles should fall within the margins.\n"
  reasons = fits.fitted.filter_map(fit => ranges_left(names, fit, blends))
  if not reasons.is_empty() {
    text += "* Outside the tested ranges, where the margin can't be trusted.\n"
    for reason in reasons { text += "  {reason}\n" }
  }

  text + fits.fitted.map(fit => cautions(fit)).join("") + paragraphs(fits.problems())
}

// Names the tested ranges that any of these blends is outside.
fn ranges_left(names: [Text], fit: Fit, blends: [Blend]) -> Text? {
  outside = Set.of(blends.flat_map(blend => fit.model.outside_ingredients(blend)))
  if outside.is_empty() { return none }
  ranges = outside.keys().sorted().map(at => {
    share = fit.model.fixed_share(at) else return "{names[at]} at {fit.model.tested[at]}"
    "{names[at]} at {percent_text(share)}%"
  })

  "{fit.response} was tested with {ranges.join(", ")}"
}
