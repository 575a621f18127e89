// The output of `glaze fit`.
import unicode
import ./blend { percent_text }
import ./diagnosis {
  compare_with_scatter, explained_fraction, pair_coverage, rivals, untested_terms, verdict,
}
import ./fits { Fit, fit_each }
import ./model { Model }
import ./study { Response, Study }
import ./wording { amount, indented, paragraphs, with_decimals }

pub fn report(study: Study) -> Text {
  fits = fit_each(study, Response.all)
  fits.fitted.map(fit => section(study.names(), fit)).join("\n") + paragraphs(fits.problems())
}

fn section(names: [Text], fit: Fit) -> Text {
  model = fit.model
  counts = "{model.sample.tile_count()} tiles, {model.sample.blend_count()} distinct blends"
  "{fit.response}: {counts}, {model.choice.size} terms\n\n"
    + indented(term_table(names, model))
    + "\n"
    + indented(term_remarks(names, model) + noise_remark(model) + misfit_remark(model))
}

fn term_table(names: [Text], model: Model) -> Text {
  var rows: List<List<Text>> = [["term", "coefficient", "95% margin", "tested"]]
  for at, term in model.terms() {
    margin = model.coefficient_margin(at).map(each => amount(model, each)) else "unknown"
    var row: List<Text> = [term.name(names), amount(model, model.coefficients[at]), margin]
    if term.ingredients is [ingredient] { row.push("{model.tested[ingredient]}") }
    rows.push(row)
  }

  unicode.format_table(rows, [:left, :right, :right])
}

fn listed(names: [Text], model: Model, terms: [Size]) -> Text {
  terms.map(at => model.evidence.terms[at].name(names)).join(", ")
}

fn term_remarks(names: [Text], model: Model) -> Text {
  var text = ""
  for at, name in names {
    share = model.fixed_share(at) else continue
    text += "{name} is fixed at {percent_text(share)}%, so it has no term.\n"
  }

  blending = model.blending_terms()
  if blending.is_empty() { text += "The tiles support no blending term.\n" }
  for chosen in blending {
    others = rivals(model, chosen)
    if others.is_empty() { continue }
    text += "{listed(names, model, [chosen])} could just as well be any of: "
    text += "{listed(names, model, others)}.\n"
  }

  untested = untested_terms(model)
  if not untested.is_empty() {
    text += "More tiles are needed to test: {listed(names, model, untested)}.\n"
  }

  if pair_coverage(model) is :one_at_a_time {
    text += "More distinct blends are needed to test all the pairs together.\n"
  }

  text
}

fn noise_remark(model: Model) -> Text {
  noise = model.noise
    else return "There are only as many tiles as terms, so the model's error is unknown.\n"
  typical = "A tile typically misses the model by {amount(model, noise.variance().sqrt())}"
  fraction = explained_fraction(model) else return "{typical}.\n"
  "{typical}, and R squared is {with_decimals(fraction, 3)}.\n"
}

fn misfit_remark(model: Model) -> Text {
  found = match compare_with_scatter(model) {
    :no_repeats => return "The misfit can't be judged, because no blend was repeated.\n"
    :no_spare_blends => return "The misfit can't be judged without more blends than terms.\n"
    :tested(found) => found
  }

  misfit = amount(model, found.misfit.variance().sqrt())
  scatter = amount(model, found.scatter.variance().sqrt())
  ratio = "F({found.misfit.freedom}, {found.scatter.freedom}) = {with_decimals(found.ratio(), 2)}"
  chance = if found.chance() < 0.001 {
    "p < 0.001"
  } else {
    "p = {with_decimals(found.chance(), 3)}"
  }

  judgment = match verdict(model, found) {
    :within_scatter => "The misfit is no more than scatter could explain."
    :within_last_digit => "The misfit is less than the readings' last digit."
    :poor =>
      "POOR FIT: the misfit is more than scatter explains, so treat predictions with caution."
  }

  "Misfit {misfit} against scatter {scatter} among repeats: {ratio}, {chance}.\n{judgment}\n"
}
