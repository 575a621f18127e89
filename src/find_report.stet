// The output of `glaze find`.
import unicode
import ./prediction_report { cell, remarks }
import ./quest { Quest }
import ./ranking { chance_of }
import ./recipe { Grams, RecipeCount }
import ./study { Study }
import ./writing { row_for_find }

// No tile is certain, so it's never 100%. The first rounding keeps 0.95 from coming out as 94%.
fn chance_text(chance: F64) -> Text { "{min((100 * chance).round_to(6).floor(), 99.0)}%" }

// After its number, the row has these grams scaled up, and after the chance, predict's cells for
// their blend.
spec fn is_row_for(row: [Text], quest: Quest, grams: [Grams]) -> Bool {
  quest.candidates.grams.has(grams)
    and row.size == grams.size + 2 + quest.fits.fitted.size
    and (every at, each in grams { row[at + 1] == "{each * quest.batch.step}" })
    and every at, fit in quest.fits.fitted {
      row[grams.size + 2 + at] == cell(fit.model, row_for_find(quest.candidates, grams))
    }
}

fn row_for(quest: Quest, number: Int, grams: [Grams]) -> List<Text> {
  proved require quest.candidates.grams.has(grams)
  claim is_row_for(result, quest, grams)

  blend = row_for_find(quest.candidates, grams)
  var row: List<Text> = ["{number}"]
  for each in grams { row.push("{quest.batch.scaled_up(each)}") }
  row.push(chance_text(chance_of(quest.goals, blend) else panic("it's on target")))
  row + quest.fits.fitted.map(fit => cell(fit.model, blend))
}

pub fn as_table(study: Study, quest: Quest, count: RecipeCount) -> Text {
  claim fails == (quest.recipes(count) fails)
  claim if succeeds {
    any unicode.format_table(rows, _) returned table {
      result.starts_with("{quest.batch.title()}, likeliest first.\n\n{table}")
        and quest.recipes(count) returns recipes
        and rows.size == recipes.size + 1
        and every at, grams in recipes { is_row_for(rows[at + 1], quest, grams) }
    }
  }

  names = study.names()
  heading: List<Text> = ["#"]
  responses = quest.fits.fitted.map(fit => Text(fit.response.name))
  var rows: List<List<Text>> = [heading + names + ["chance"] + responses]
  recipes = quest.recipes(count)
  for at, grams in recipes { rows.push(row_for(quest, at + 1, grams)) }

  table = unicode.format_table(rows, List.filled(names.size + 2, unicode.Align.right))
  blends = recipes.map(grams => row_for_find(quest.candidates, grams))
  "{quest.batch.title()}, likeliest first.\n\n{table}" + remarks(names, quest.fits, blends)
}

pub fn as_rows(study: Study, quest: Quest, count: RecipeCount) -> Text {
  claim fails == (quest.recipes(count) fails)
  claim if succeeds {
    any Study.rows_to_append(_, rows) returned text {
      result == text
        and quest.recipes(count) returns recipes
        and rows.size == recipes.size
        and every at, grams in recipes {
          study.is_row_of(rows[at], row_for_find(quest.candidates, grams))
        }
    }
  }

  rows = quest.recipes(count).map(grams => study.cells_for(row_for_find(quest.candidates, grams)))
  study.rows_to_append(rows)
}
