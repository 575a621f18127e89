// A study is what the user's file holds: the ingredients, their limits and the tiles.
import csv
import unicode
import ./blend { Blend, Range, Share, percent_text, read_share, whole }

pub type Response = gloss | shrinkage

// The bound is far beyond any instrument's, and keeps sums of squares accurate.
pub type Reading = F64 where -1e6 <= it <= 1e6

pub data Tile { blend: Blend, gloss: Reading?, shrinkage: Reading? }

pub fn Tile.reading(self, response: Response) -> Reading? {
  match response {
    :gloss => @gloss
    :shrinkage => @shrinkage
  }
}

pub data Ingredient { name: Text, limits: Range }

pub data Study {
  ingredients: List<Ingredient>,
  tiles: List<Tile>,
  columns: List<Column> = [],  // how the file is laid out
  ends_in_newline: Bool = true,
}

pub fn Study.names(self) -> List<Text> { @ingredients.map(ingredient => ingredient.name) }

pub spec fn Study.limits(self) -> [Range] { @ingredients.map(ingredient => ingredient.limits) }

// The rule for the mark: the blend has more of some ingredient than every tile with a reading has,
// or less.
pub spec fn Study.is_untested(self, response: Response, blend: Blend) -> Bool {
  any at, share in blend.shares {
    (every tile in @tiles {
      tile.reading(response) is none or tile.blend.share(at) < share
    })
      or (every tile in @tiles {
        tile.reading(response) is none or tile.blend.share(at) > share
      })
  }
}

// The rule for giving no number: every tile with a reading has the same amount of some ingredient,
// and the blend has another.
pub spec fn Study.changes_fixed(self, response: Response, blend: Blend) -> Bool {
  any at, share in blend.shares {
    every one in @tiles {
      one.reading(response) is none
        or (one.blend.share(at) != share and every other in @tiles {
          other.reading(response) is none or other.blend.share(at) == one.blend.share(at)
        })
    }
  }
}

// A mistake in what the user gave us, in words for the user.
pub data Mistake { message: Text }

pub type Column = label | notes | reading(Response) | ingredient(name: Text)

spec fn ingredient_count(columns: [Column]) -> Int {
  columns.count(column => column is :ingredient(_))
}

fn column_for(heading: Str) -> Column {
  key = unicode.name_key(heading)
  if Response.from_name(key) is some(response) { return :reading(response) }
  match key {
    "tile" => :label
    "notes" => :notes
    else => :ingredient(unicode.trim(heading))
  }
}

// Two ditto marks quote all that's between them, which has at least one row's worth of commas.
fn check_quotes(cells: [Text], column_count: Size) {
  for cell in cells {
    if (cell.has('\n') or cell.has('\r')) and cell.count(",") >= column_count - 1 {
      fail Mistake {
        message: "a cell has a line break and a whole row's commas, so look for a stray quote mark",
      }
    }
  }
}

fn read_columns(headings: [Text]) -> List<Column> {
  check_quotes(headings, headings.size)
  var seen = Set<Text>()
  for heading in headings {
    key = unicode.name_key(heading)
    if key.is_empty() { fail Mistake { message: "a column has no name" } }
    if heading.chars.any(c => c.is_unsafe_to_print()) {
      fail Mistake { message: "a column's name has a control character" }
    }

    if not seen.add(key) { fail Mistake { message: "two columns are named {key}" } }
  }

  for response in Response.all {
    if not seen.has(response.name) { fail Mistake { message: "there's no {response} column" } }
  }

  columns = headings.map(heading => column_for(heading))
  count = columns.count(column => column is :ingredient(_))
  if not 3 <= count <= 5 {
    fail Mistake { message: "expected 3 to 5 ingredient columns, but found {count}" }
  }

  columns
}

pub fn read_percentage(name: Str, cell: Str) -> Share {
  read_share(cell) else fail Mistake {
    message: "{name} has to be a percentage from 0 to 100 with at most 4 decimals, not \"{cell}\"",
  }
}

// Reads a number that's written as a reading is.
pub fn read_number(text: Str) -> Reading? { Reading.of(try text.trim().to_float()) }

fn read_reading(response: Response, cell: Str) -> Reading? {
  if cell.is_blank() { return none }
  if read_number(cell) is some(reading) { return reading }
  fail Mistake { message: "{response} has to be a number within a million of 0, not \"{cell}\"" }
}

pub fn blend_of(shares: [Share]) -> Blend {
  Blend(shares) catch e { fail Mistake { message: "{e}" } }
}

fn read_tile(columns: [Column], cells: [Text]) -> Tile {
  var shares = List<Share>(), gloss: Reading? = none, shrinkage: Reading? = none
  for at, column in columns {
    match column {
      :ingredient(name) => shares.push(read_percentage(name, cells[at]))
      :reading(:gloss) => gloss = read_reading(:gloss, cells[at])
      :reading(:shrinkage) => shrinkage = read_reading(:shrinkage, cells[at])
      :label | :notes => {}
    }
  }

  Tile { blend: blend_of(shares), gloss, shrinkage }
}

// A row with one of these in its tile column gives limits, and isn't a tile.
type Bound = min | max

fn Study.set_limits(edit self, bound: Bound, columns: [Column], cells: [Text]) {
  var ingredient = 0
  for at, column in columns {
    if column is :reading(response) and not cells[at].is_blank() {
      fail Mistake { message: "only ingredients can have a {bound}, and {response} isn't one" }
    }

    :ingredient(name) = column else continue
    edit limits = @ingredients[ingredient].limits
    ingredient += 1
    if cells[at].is_blank() { continue }

    share = read_percentage(name, cells[at])
    (low, high) = if bound is :min { (share, limits.high) } else { (limits.low, share) }
    if low > high {
      fail Mistake { message: "the min of {name} is above its max" }
    }

    limits = Range { low, high }
  }
}

// Floats can't be keys, so the readings are kept as their bits.
data TileKey { name: Text, blend: Blend, gloss: u64?, shrinkage: u64? }

// Adding 0 turns -0 into 0.
fn bits_of(reading: Reading?) -> u64? { reading.map(number => (number + 0.0).bits()) }

// What the earlier rows gave, which a later one can't give again.
data Seen { bounds: Set<Bound> = Set(), tile_lines: Map<TileKey, Int> = Map() }

fn Seen.add_tile(edit self, name: Str, tile: Tile, line: Int) {
  if name.is_empty() or (tile.gloss is none and tile.shrinkage is none) { return }
  key = TileKey {
    name: unicode.name_key(name),
    blend: tile.blend,
    gloss: bits_of(tile.gloss),
    shrinkage: bits_of(tile.shrinkage),
  }

  if @tile_lines.get(key) is some(earlier) {
    fail Mistake {
      message: "tile {name} has the same blend and readings as on line {earlier}, "
        + "and a true repeat needs its own name",
    }
  }

  @tile_lines[key] = line
}

fn Study.add_row(edit self, edit seen: Seen, columns: [Column], cells: [Text], line: Int) {
  if cells.all(cell => cell.is_blank()) { return }  // Spreadsheets save empty rows as commas.
  check_quotes(cells, columns.size)
  if cells.size != columns.size {
    fail Mistake { message: "expected {columns.size} cells, but found {cells.size}" }
  }

  label = columns.find(:label).map(at => Text(unicode.trim(cells[at]))) else ""
  if Bound.from_name(unicode.name_key(label)) is some(bound) {
    if not seen.bounds.add(bound) { fail Mistake { message: "there's already a {bound} row" } }
    @set_limits(bound, columns, cells)
  } else {
    tile = read_tile(columns, cells)
    seen.add_tile(label, tile, line)
    @tiles.push(tile)
  }
}

fn on_line(line: Int, mistake: Mistake) -> Mistake {
  Mistake { message: "line {line}: {mistake.message}" }
}

fn next_row(edit reader: csv.Reader) -> Bool {
  reader.next() catch e { fail Mistake { message: "{e}" } }
}

pub fn read_study(text: Str) -> Study {
  var reader = csv.reader(text, ',')
  if not next_row(edit reader) { fail Mistake { message: "the file is empty" } }
  columns = read_columns(reader.row) catch e { fail on_line(reader.line, e) }

  var study = Study { ingredients: [], tiles: [], columns, ends_in_newline: text.ends_with("\n") }
  for column in columns {
    if column is :ingredient(name) {
      study.ingredients.push(Ingredient { name, limits: Range { low: 0, high: whole } })
    }
  }

  var seen = Seen {}
  while next_row(edit reader) {
    study.add_row(edit seen, columns, reader.row, reader.line) catch e {
      fail on_line(reader.line, e)
    }
  }

  study
}

// The cells have each of the blend's percentages in its ingredient's column, and are otherwise
// blank.
pub spec fn Study.is_row_of(self, cells: [Text], blend: Blend) -> Bool {
  cells.size == @columns.size
    and ingredient_count(@columns) == blend.shares.size
    and every at, column in @columns {
      if column is :ingredient(_) {
        blend.shares.get(ingredient_count(@columns[..at])) is some(share)
          and cells[at] == percent_text(share)
      } else {
        cells[at] == ""
      }
    }
}

// Returns a row for this blend, with no readings.
pub fn Study.cells_for(self, blend: Blend) -> List<Text> {
  require @columns.count(column => column is :ingredient(_)) == blend.shares.size
  claim @is_row_of(result, blend)

  var cells = List<Text>(), ingredient = 0
  for at, column in @columns {
    invariant cells.size == at and ingredient == ingredient_count(@columns[..at])

    if column is :ingredient(_) {
      cells.push(percent_text(blend.shares[ingredient]))
      ingredient += 1
    } else {
      cells.push("")
    }
  }

  cells
}

// Returns these rows as text that can be appended to the study's file.
pub fn Study.rows_to_append(self, rows: [List<Text>]) -> Text {
  claim result
    == (if @ends_in_newline { "" } else { "\n" }).bytes
      + rows.flat_map(cells => "{cells.join(",")}\n".bytes)

  var text = if @ends_in_newline { "" } else { "\n" }
  for cells in rows { text += "{cells.join(",")}\n" }
  text
}
