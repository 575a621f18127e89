// The output of `glaze predict`.
import unicode
import ./blend { Blend, Share, percent_text }
import ./model { Model }
import ./study { Mistake, Response, Study, blend_of, read_percentage }
import ./wording { Fit, amount, cautions, fit_each }

// Reads a percentage for each ingredient, as in "45,30,25".
fn read_blend(names: [Text], text: Str) -> Blend {
  cells = text.split(',').list()
  if cells.size != names.size {
    fail Mistake { message: "expected a percentage for each of {names.join(",")}" }
  }

  var shares = List<Share>()
  for at, cell in cells { shares.push(read_percentage(names[at], cell)) }
  blend_of(shares)
}

pub fn report(study: Study, typed: [Text]) -> Text {
  names = study.names()
  var blends = List<Blend>()
  for text in typed {
    blend = read_blend(names, text) catch e { fail Mistake { message: "{text}: {e.message}" } }
    blends.push(blend)
  }

  fits = fit_each(study, Response.all)
  var rows: List<List<Text>> = [names + fits.fitted.map(fit => "{fit.response}")]
  for blend in blends {
    shares = blend.shares.map(share => percent_text(share))
    rows.push(shares + fits.fitted.map(fit => cell(fit.model, blend)))
  }

  var text = unicode.format_table(rows, List.filled(names.size, unicode.Align.right))
  text += "\nAbout 95% of new tiles should fall within the margins.\n"
  reasons = fits.fitted.filter_map(fit => ranges_left(names, fit, blends))
  if not reasons.is_empty() {
    text += "* Outside the tested ranges, where the margin can't be trusted.\n"
    for reason in reasons { text += "  {reason}\n" }
  }

  text + fits.fitted.map(fit => cautions(fit)).join("") + fits.problems
}

fn cell(model: Model, blend: Blend) -> Text {
  prediction = model.predict(blend)
  margin = prediction.margin.map(each => amount(model, each)) else "unknown"
  mark = if prediction.is_outside { " *" } else { "" }
  "{amount(model, prediction.value)} +/- {margin}{mark}"
}

// Names the tested ranges that any of these blends is outside.
fn ranges_left(names: [Text], fit: Fit, blends: [Blend]) -> Text? {
  outside = Set.of(blends.flat_map(blend => fit.model.outside_ingredients(blend)))
  if outside.is_empty() { return none }
  ranges = outside.keys().sorted().map(at => "{names[at]} at {fit.model.tested[at]}")
  "{fit.response} was tested with {ranges.join(", ")}"
}
