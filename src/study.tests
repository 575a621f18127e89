import random

fn mistake_in(text: Str) -> Text {
  _ = read_study(text) catch e { return e.message }
  "no mistake"
}

test "columns are found by name, as a spreadsheet saves them" {
  study = read_study(
    "\u{feff}Gloss,Tile,Frit 3134, clay ,Notes,silica,SHRINKAGE\r\n"
      + "81.5,T1,50,30%,\"crazed, a little\",20,\r\n,,,,,,\r\n"
  )
  expect study.names() == ["Frit 3134", "clay", "silica"]
  expect study.tiles.size == 1
  expect study.tiles[0].blend.shares == [500_000, 300_000, 200_000]
  expect study.tiles[0].reading(:gloss) == 81.5
  expect study.tiles[0].reading(:shrinkage) is none
}

test "a bad heading is explained" {
  expect mistake_in("") == "the file is empty"
  expect mistake_in("a,b,c,gloss") == "line 1: there's no shrinkage column"
  expect mistake_in("a,b,A,gloss,shrinkage") == "line 1: two columns are named a"
  expect mistake_in("a,b,,gloss,shrinkage") == "line 1: a column has no name"
  expect mistake_in("a,b,c\u{1b},gloss,shrinkage")
    == "line 1: a column's name has a control character"
  expect mistake_in("a,b,gloss,shrinkage")
    == "line 1: expected 3 to 5 ingredient columns, but found 2"
  expect mistake_in("a,b,c,d,e,f,gloss,shrinkage")
    == "line 1: expected 3 to 5 ingredient columns, but found 6"
}

test "a bad tile is explained, with its line" {
  top = "a,b,c,gloss,shrinkage\n100,0,0,1,2\n\n"
  expect mistake_in(top + "33.3,33.3,33.3,1,2") == "line 4: the ingredients total 99.9%, not 100%"
  expect mistake_in(top + "50,50,0,1") == "line 4: expected 5 cells, but found 4"
  expect mistake_in(top + "-10,60,50,1,2")
    == "line 4: a has to be a percentage from 0 to 100 with at most 4 decimals, not \"-10\""

  cell = each("NaN", "inf", "1e7", "1000000.1", "-1000000.1", "matte")
  expect mistake_in(top + "50,50,0,{cell},2")
    == "line 4: gloss has to be a number within a million of 0, not \"{cell}\""
}

test "the min and max rows give limits, and a blank cell gives none" {
  study = read_study("a,tile,b,c,gloss,shrinkage\n60, MAX ,,5,,\n100,T1,0,0,1,2\n20.5,min,,5,,")
  expect study.tiles.size == 1
  expect study.ingredients.map(ingredient => "{ingredient.limits}")
    == ["20.5 to 60%", "0 to 100%", "5 to 5%"]
}

test "bad limits are explained" {
  top = "tile,a,b,c,gloss,shrinkage\nmin,30,,,,\n"
  expect mistake_in(top + "max,20,,,,") == "line 3: the min of a is above its max"
  expect mistake_in(top + "min,,10,,,") == "line 3: there's already a min row"
  expect mistake_in(top + "max,,,,80,")
    == "line 3: only ingredients can have a max, and gloss isn't one"
}

test "appended rows read back as tiles with no readings" {
  text = "gloss,a,tile,b,c,shrinkage\n1,100,T1,0,0,2" + each("", "\n", "\r\n")
  blend = blend_of([333_333, 1, 666_666])
  study = read_study(text)
  longer = read_study(text + study.rows_to_append([study.cells_for(blend)]))
  expect longer.tiles[1..] == [Tile { blend, gloss: none, shrinkage: none }]
}

test "a damaged file is read or refused, and never panics" (position: u8, byte: u8?) {
  var bytes = copy "tile,a,b,c,gloss,shrinkage\nmin,5,,1,,\n\"T1\",20,30.5,49.5,71,\n".bytes
  at = Int(position) % bytes.size
  if byte is some(new) { bytes[at] = new } else { bytes.truncate(at) }
  _ = mistake_in(bytes.utf8_lossy())
}

// Each inner list has spellings of one value. The first name and the first reading are none.
const name_spellings: List<List<Text>> = [["", " "], ["T1", "t1", " T1"], ["É2", "é2"]]
const blend_spellings: List<List<Text>> = [["50,50,0", "50.0,50%,0"], ["50,49.9999,0.0001"]]
const reading_spellings: List<List<Text>> = [["", " "], ["0", "-0", "0.0"], ["8", "8.0", "8e0"]]

test "a file is refused just at the first row that gives a named tile's readings again" {
  kinds = [name_spellings, blend_spellings, reading_spellings, reading_spellings]
  var rng = random.new(9), refused = 0
  for _ in 0..500 {
    var text = "tile,a,b,c,gloss,shrinkage,notes\n", rows = List<List<Int>>()
    for line in 2..14 {
      row = kinds.map(values => Int(rng.below(values.size)))
      cells = List.filled_by(4, at => kinds[at][row[at]][rng.below(kinds[at][row[at]].size)])
      text += "{cells.join(",")},note {line}\n"
      if row[0] > 0 and row[2] + row[3] > 0 and rows.find(row) is some(earlier) {
        message = mistake_in(text)
        expect message.starts_with("line {line}: tile {cells[0].trim()} ")
        expect message.contains("on line {earlier + 2},")
        refused += 1
        break
      }

      rows.push(row)
      expect read_study(text).tiles.size == rows.size
    }
  }

  expect 100 < refused < 400
}

test "quote marks that would swallow rows are refused, in any column" {
  var rng = random.new(10)
  for _ in 0..2000 {
    var columns: List<Text> = ["tile", "notes", "a", "b", "c", "d", "gloss", "shrinkage"]
    rng.shuffle(edit columns)
    var rows =
      List.filled_by(4, row => columns.map(name => if name == "tile" { "T{row}" } else { "25" }))

    // The first mark opens a cell, and the second closes one in the same column of a later row.
    column = rng.below(columns.size)
    opened = rng.below(3)
    closed = opened + 1 + rng.below(3 - opened)
    rows[opened][column] = if rng.chance(0.5) { "\"" } else { "\"thin" }
    rows[closed][column] = if rng.chance(0.5) { "\"" } else { "2\"" }
    ending = if rng.chance(0.5) { "\n" } else { "\r\n" }
    text = "{columns.join(",")}{ending}{rows.map(row => row.join(",")).join(ending)}"
    message = mistake_in(text)
    expect message.starts_with("line {opened + 2}: ") and message.contains("stray quote mark")
  }
}

test "a note is refused only if it has both a line break and a row's commas" {
  top = "a,b,c,gloss,shrinkage,notes\n100,0,0,1,2,\"two\nlines\"\n0,100,0,1,2,"
  expect mistake_in(top + each("\",,\n,,\"", "\",,,,,,\"")) == "no mistake"
  expect mistake_in(top + each("\",,\n,,,\"", "\",,\r,,,\"")).starts_with("line 4: a cell has a")
}

test "stray quote marks are suggested in a heading too, or if they change the count of cells" {
  expect mistake_in("a,b,c,gloss,shrinkage,\"\n100,0,0,1,2,\"").starts_with("line 1: a cell has a")
  expect mistake_in("a,b,c,gloss,shrinkage\n100,0,0,\",2\n0,100,0,1,\"")
    .starts_with("line 2: a cell has a")
}
