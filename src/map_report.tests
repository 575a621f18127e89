import random
import ./blend { Blend, Share }
import ./examples { IngredientCount, blend_from, fired, fixed_kaolin, random_blend, study_of }
import ./prediction_report
import ./sample { Sample }
import ./study { read_study }

fn gloss_map(rows: Str, is_whole: Bool) -> Text { report(study_of(rows), [:gloss], [], is_whole) }

// Gloss is 10a + 50b + 90c, and each ingredient was tested from 20 to 60%.
const plane = "60,20,20,34,\n20,60,20,50,\n20,20,60,66,\n"

test "each cell shows its own blend's band and mark" {
  text = gloss_map(plane, true)
  lines = text.lines()
  expect lines[3].ends_with("7  65 to 70") and lines[10].ends_with("0  30 to 35")

  for row in 0..=20 {
    for column in 0..=row {
      (a, b, c) = (100 - 5 * row, 5 * (row - column), 5 * column)
      gloss = (10 * a + 50 * b + 90 * c) / 100
      symbol = if gloss < 30 { "-" } else if gloss >= 70 { "+" } else { "{(gloss - 30) / 5}" }
      mark = if [a, b, c].all(share => 20 <= share <= 60) { " " } else { "*" }
      expected = if [a, b, c].sorted() == [20, 20, 60] { "o " } else { "{symbol}{mark}" }

      at = 22 - row + 2 * column
      expect lines[3 + row].pad_end(50)[at..at + 2] == expected
    }
  }
}

test "a map zooms to the tiles, and says what its corners are" {
  text = gloss_map(plane, false)
  expect text.contains("  corner   a   b   c\n       A  60  20  20\n       B  20  60  20\n")
  expect text.count("*") == 1  // the one in the key
}

// Row 11 has 45% of a, and its column 6 has 25% of b and 30% of c.
test "a tile between cells is drawn at the nearest" {
  lines = gloss_map("100,0,0,1,\n0,100,0,2,\n0,0,100,3,\n47,25.6,27.4,2,", true)
    .lines()
    .map(line => "{line}")
  expect lines[3 + 11].find('o') == 22 - 11 + 2 * 6
}

test "equal readings make one band" {
  text = gloss_map("100,0,0,-0.5,\n0,100,0,-0.5,\n0,0,100,-0.5,\n", false)
  expect text.lines()[3].ends_with("0  -0.5 to -0.4") and text.lines()[4].trim() == "0 0"
}

// Gloss is 10a + 50b + 90c + 30d + 70e, and each ingredient was tested from 10 to 60%.
const five = """
  a,b,c,d,e,gloss,shrinkage
  60,10,10,10,10,30,
  10,60,10,10,10,50,
  10,10,60,10,10,70,
  10,10,10,60,10,40,
  10,10,10,10,60,60,
  """

test "with two ingredients held, each cell still shows its own blend's band and mark" {
  lines = report(read_study(five), [:gloss], [("D", "20"), ("b", "10%")], true)
    .lines()
    .map(line => "{line}")
  expect lines[0] == "gloss, b held at 10%, d held at 20%" and lines[2].trim() == "A: more a"
  expect lines[24].words().list().join(" ") == "B: more c C: more e"
  expect lines[27..30].map(line => line.words().list().join(" "))
    == ["A 70 10 0 20 0", "B 0 10 70 20 0", "C 0 10 0 20 70"]
  expect lines.last()
    == "Caution: the gloss model assumes no blending where the tiles can't test it."

  for row in 0..=20 {
    for column in 0..=row {
      (a, c, e) = (35 * (20 - row), 35 * (row - column), 35 * column)  // in tenths of a percent
      band = (10 * a + 50 * 100 + 90 * c + 30 * 200 + 70 * e) / 5000 - 6
      symbol = if band < 0 { "-" } else if band > 6 { "+" } else { "{band}" }
      mark = if [a, c, e].all(share => 100 <= share <= 600) { " " } else { "*" }
      at = 22 - row + 2 * column
      expect lines[3 + row].pad_end(50)[at..at + 2] == "{symbol}{mark}"
    }
  }
}

test "a hold outside its tested range marks all 231 cells" {
  text = report(read_study(five), [:gloss], [("b", "9.9999"), ("d", "20")], false)
  expect text.count("*") == 231 + 1  // and the one in the key
}

test "each response's map has its own bands and marks" {
  // Shrinkage is 5a + 10b + 10c, and was only read with c up to 40%.
  study =
    read_study("a,b,c,gloss,shrinkage\n60,20,20,34,7\n20,60,20,50,9\n40,20,40,50,8\n20,20,60,66,")
  gloss = report(study, [:gloss], [], false)
  shrinkage = report(study, [:shrinkage], [], false)
  expect report(study, Response.all, [], false) == "{gloss}\n{shrinkage}"

  // c passes 40% in the last 55 cells, and each key has a * too.
  expect gloss.count("*") == 1 and shrinkage.count("*") == 55 + 1
}

test "a response that can't be mapped is named" {
  expect report(read_study(five), Response.all, [], false)
    .ends_with("\nshrinkage can't be fitted: no tile has a reading\n")
}

fn unmapped(response: Response, amounts: Str) -> Text {
  "{response} can't be mapped: it was only tested with {amounts}, "
    + "and the triangle would have another amount"
}

fn map_or_refusal(tiles: Str, held: [(Text, Text)]) -> Text {
  report(read_study(tiles), Response.all, held, false) catch e { e.message }
}

test "a fixed ingredient is held at its amount" {
  text = map_or_refusal(fixed_kaolin, [])
  expect text.starts_with("gloss, kaolin held at 20%\n")
  expect text.contains("\nshrinkage, kaolin held at 20%\n")
  expect text.count("*") == 2  // those in the keys
  expect map_or_refusal(fixed_kaolin, [("kaolin", "20.0")]) == text
}

test "a hold that moves a fixed ingredient, or makes it a corner, leaves no map" {
  (name, percentage) = each(("kaolin", "25"), ("kaolin", "19.9999"), ("spar", "20"))
  expect map_or_refusal(fixed_kaolin, [(name, percentage)])
    == "{unmapped(:gloss, "kaolin at 20%")}; {unmapped(:shrinkage, "kaolin at 20%")}"
}

test "two ingredients that vary don't make a triangle" {
  expect map_or_refusal("a,b,c,gloss,shrinkage\n100,0,0,1,\n0,100,0,2,", [])
    == "{unmapped(:gloss, "c at 0%")}; shrinkage can't be fitted: no tile has a reading"
}

test "a response that isn't drawn has no say in the other's triangle" {
  study = read_study("a,b,c,gloss,shrinkage\n60,20,20,34,7\n20,60,20,50,9\n45,45,10,,8")
  expect report(study, Response.all, [], false)
    == "{report(study, [:shrinkage], [], false)}\n{unmapped(:gloss, "c at 20%")}\n"
}

test "an ingredient that's fixed only for shrinkage doesn't move the map of gloss" {
  tiles = "{fixed_kaolin}\nT9,20,20,20,40,50,"
  gloss = report(read_study(tiles), [:gloss], [], false)
  expect gloss.starts_with("gloss, kaolin held at 23%\n")
  expect map_or_refusal(tiles, []) == "{gloss}\n{unmapped(:shrinkage, "kaolin at 20%")}\n"
  expect map_or_refusal(tiles, [("kaolin", "20")]).count("kaolin held at 20%") == 2
}

test "a map that rests on the rounding of a series says how wide its margins are" {
  tiles = """
    tile,spar,silica,whiting,tin,gloss,shrinkage
    T0,45,24,31,0,81,
    T1,44.56,23.76,30.69,0.99,78,
    T2,44.12,23.53,30.39,1.96,76,
    T3,43.69,23.3,30.1,2.91,73,
    T4,43.26,23.08,29.81,3.85,73,
    T5,42.45,22.64,29.25,5.66,67,
    T6,41.67,22.22,28.7,7.41,66,
    T7,40.91,21.82,28.18,9.09,60,
    """
  expect map_or_refusal(tiles, []) == """
    gloss, silica held at 23%

                          A: more spar
                          7*                      7  250 to 300
                         6*7*                     6  200 to 250
                        5*6*7*                    5  150 to 200
                       4*5*6*7*                   4  100 to 150
                      3*4*5*6*7*                  3  50 to 100
                     2*3*4*5*6*7*                 2  0 to 50
                    1*2*3*4*5*6*7*                1  -50 to 0
                   0*1*2*3*4*5*6*7*               0  -100 to -50
                  -*0*1*2*3*4*5*6*7*
                 -*-*0*1*2*3*4*5*6*7*
                -*-*-*0 1 2 3 4 5 6 7
               -*-*-*-*0 1 2 3 4 5 6 7
              -*-*-*-*-*0 1 2 3 4 5 6 7
             -*-*-*-*-*-*0 1 2 3 4 5 6 7
            -*-*-*-*-*-*-*0 1 2 3 4 5 6 7
           -*-*-*-*-*-*-*-*0 1 2 3 4 5 6 7
          -*-*-*-*-*-*-*-*-*0 1 2 3 4 5 6 7
         -*-*-*-*-*-*-*-*-*-*0 1 2 3 4 5 6 7
        -*-*-*-*-*-*-*-*-*-*-*0 1 2 3 4 5 6 7
       -*-*-*-*-*-*-*-*-*-*-*-*0 1 2 3 4 5 6 7
      -*-*-*-*-*-*-*-*-*-*-*-*-*0 1 2 3 4 5 6 7
      B: more whiting               C: more tin

      corner   spar  silica  whiting   tin
           A  48.82      23    28.18     0
           B  40.91      23    36.09     0
           C  40.91      23    28.18  7.91

      3* is outside the tested ranges, o is a fired tile, and - or + is off the scale.
    Caution: the gloss model assumes no blending where the tiles can't test it.
    Caution: gloss margins on this map reach 653.6, against 4.3 at the tiles.

    shrinkage can't be fitted: no tile has a reading

    """
}

test "with no cell inside the tested ranges, or no margins, there's no caution about margins" {
  series = "a,b,c,d,gloss,shrinkage\n40,30,30,0,1,\n36,27.1,26.9,10,2,\n32.1,24,23.9,20,4,\n"
    + "28,21,21,30,5,\n"
  repeated = "{series}28,21,21,30,6,\n"
  expect map_or_refusal(repeated, []).contains("gloss margins on this map")
  for text in [map_or_refusal(series, []), map_or_refusal(repeated, [("d", "31")])] {
    expect text.contains("A: more") and not text.contains("margins")
  }
}

// Returns the widest margin among these blends, and how predict prints it.
fn widest_margin_of(model: Model, blends: [Blend]) -> (F64, Text)? {
  margins = blends.filter_map(blend => {
    printed = prediction_report.cell(model, blend)
    (try model.predict(blend).margin, Text(try printed.cut_text(" +/- ").1))
  })

  margins.max_by(each => each.0)
}

test "a map ends in a caution just if its margins are over three times its tiles'" (
  seed: u64,
  count: IngredientCount,
  is_whole: Bool,
) {
  // The tiles stray from a line by anything from 0.1% to half of the blend.
  var rng = random.new(seed)
  (from, to) = (random_blend(edit rng, count), random_blend(edit rng, count))
  stray = [1, 30, 100, 200, 500][rng.below(5)]
  tiles = List.filled_by(count + 3 + rng.below(8), _ => {
    (along, aside) = (rng.below(1001 - stray), random_blend(edit rng, count))
    blend_from(List.filled_by(count, at => {
      Share(
        (
          along * from.shares[at] + (1000 - stray - along) * to.shares[at]
            + stray * aside.shares[at]
        ) / 1000
      )
    }))
  })

  study = fired(edit rng, tiles, x => 50 * x[0])
  model = Model(Sample(study, :gloss)) catch _ { return }
  text = report(study, [:gloss], [], is_whole) catch _ { return }
  section = Section(model, Map(), is_whole)
  cells = all_cells().map(cell => section.blend_at(cell))
  inside = cells.filter(blend => not prediction_report.cell(model, blend).ends_with("*"))
  at_tiles = widest_margin_of(model, tiles) else panic("a term needs a tile to spare")
  if widest_margin_of(model, inside) is some(on_map) and on_map.0 > 3 * at_tiles.0 {
    expect text.lines().last()
      == "Caution: gloss margins on this map reach {on_map.1}, against {at_tiles.1} at the tiles."
  } else {
    expect not text.contains("margins")
  }
}
