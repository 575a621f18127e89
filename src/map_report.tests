import ./study { read_study }

fn gloss_map(rows: Str, is_whole: Bool) -> Text {
  report(read_study("a,b,c,gloss,shrinkage\n{rows}"), [:gloss], [], is_whole)
}

// Gloss is 10a + 50b + 90c, and each ingredient was tested from 20 to 60%.
const plane = "60,20,20,34,\n20,60,20,50,\n20,20,60,66,\n"

test "each cell shows its own blend's band and mark" {
  text = gloss_map(plane, true)
  lines = text.lines()
  expect lines[3].ends_with("7  65 to 70") and lines[10].ends_with("0  30 to 35")

  for row in 0..=20 {
    for column in 0..=row {
      (a, b, c) = (100 - 5 * row, 5 * (row - column), 5 * column)
      gloss = (10 * a + 50 * b + 90 * c) / 100
      symbol = if gloss < 30 { "-" } else if gloss >= 70 { "+" } else { "{(gloss - 30) / 5}" }
      mark = if [a, b, c].all(share => 20 <= share <= 60) { " " } else { "*" }
      expected = if [a, b, c].sorted() == [20, 20, 60] { "o " } else { "{symbol}{mark}" }

      at = 22 - row + 2 * column
      expect lines[3 + row].pad_end(50)[at..at + 2] == expected
    }
  }
}

test "a map zooms to the tiles, and says what its corners are" {
  text = gloss_map(plane, false)
  expect text.contains("  corner   a   b   c\n       A  60  20  20\n       B  20  60  20\n")
  expect text.count("*") == 1  // the one in the key
}

test "equal readings make one band" {
  text = gloss_map("100,0,0,-0.5,\n0,100,0,-0.5,\n0,0,100,-0.5,\n", false)
  expect text.lines()[3].ends_with("0  -0.5 to -0.4") and text.lines()[4].trim() == "0 0"
}
