// An excavation's post holes, and how they're read from a CSV file.
import csv
import unicode
import ./dig { Dig }
import ./ditto
import ./geometry { Coordinate, Point }
import ./ids { Ids }
import ./kinds { Kind, Number, Spread, TextId, Traits, is_of_kind }
import ./lists { filters_swap }
import ./meters

pub data Hole { id: Text, position: Point }

// The columns that say which holes belong together, spelled as the options spell them.
pub data Grouping { same: Text? = none, alike: Text? = none, spread: Spread = 0 }

pub type Site {
  pub readonly positions: List<Point>,
  pub readonly dig: Dig,
  ids: Ids,
  pub readonly is_rounded: Bool,  // Some position was given more finely than a millimeter.
  pub readonly grouping: Grouping = Grouping {},
  pub readonly texts: List<Text> = [],  // the different texts of the --same column
  recorded: List<Traits> = [],          // one for each hole, unless no column was named
}
  claim @ids.size() == @positions.size

Site is Equal

pub fn Site.size(self) -> Size { @positions.size }

pub fn Site.has_traits(self) -> Bool { not @recorded.is_empty() }

pub spec fn Site.traits_at(self, index: Int) -> Traits { @recorded.get(index) else Traits {} }

pub fn Site.traits(self, index: Size) -> Traits {
  claim result == @traits_at(index)

  if @has_traits() { @recorded[index] } else { Traits {} }
}

pub spec fn Site.fits_at(self, index: Int, kind: Kind) -> Bool {
  is_of_kind(@traits_at(index), kind, @grouping.spread)
}

pub spec fn Site.position_at(self, index: Int) -> Point {
  @positions.get(index) else Point { x: 0, y: 0 }
}

// The site as it would be with only the holes that fit.
pub spec fn Site.positions_for(self, kind: Kind) -> [Point] {
  range_list(0, @size()).filter(index => @fits_at(index, kind)).map(index => @position_at(index))
}

// It makes no difference whether holes are picked out by their kind first, or by their position.
pub proof fn kind_first_or_last(site: Site, kind: Kind, test: fn(Point) -> Bool) {
  spec holes = site.positions
  claim site.positions_for(kind).filter(test)
    == range_list(0, holes.size)
      .filter(index => test(holes[index]))
      .filter(index => site.fits_at(index, kind))
      .map(index => site.position_at(index))

  all = range_list(0, holes.size)
  filters_swap(all, index => site.fits_at(index, kind), index => site.position_at(index), test)
}

pub fn Site.fits(self, index: Size, kind: Kind) -> Bool {
  claim result == @fits_at(index, kind)

  kind.fits(@traits(index), @grouping.spread)
}

// Whether this is the site's hole with that index, by both its id and its position.
pub spec fn Site.has_at(self, index: Int, hole: Hole) -> Bool {
  0 <= index < @size() and hole.id.bytes == @ids.at(index) and hole.position == @positions[index]
}

pub fn Site.hole(self, index: Size) -> Hole {
  claim @has_at(index, result)

  Hole { id: @ids.get(index), position: @positions[index] }
}

pub fn Site.of(holes: [Hole], is_rounded: Bool = false) -> Site {
  claim result.size() == holes.size and every index, hole in holes { result.has_at(index, hole) }

  var ids = Ids()
  for done, hole in holes {
    invariant ids.size() == done and every i in 0..done { ids.at(i) == holes[i].id.bytes }

    ids.add(hole.id)
  }

  positions = holes.map(hole => hole.position)
  Site { dig: Dig(positions), positions, ids, is_rounded }
}

pub type Problem =
  | not_csv(csv.ErrorKind)
  | ditto_mark
  | missing_column(Text)
  | repeated_column(Text)
  | not_a_coordinate(Text)
  | not_a_number(Text)
  | blank_id
  | repeated_id(first_line: Int)

pub data Invalid { line: Int, problem: Problem }

pub fn Invalid.message(self) -> Text {
  reason: Text = match @problem {
    :not_csv(kind) => "{kind.message()}"
    :ditto_mark => "a quote isn't closed on this line. Is it a ditto mark?"
    :missing_column(name) => "the header has no column named {name}"
    :repeated_column(name) => "the header has more than one column named {name}"
    :not_a_coordinate(name) => "{name} isn't a number of meters between -1e9 and 1e9"
    :not_a_number(name) => "{name} isn't a number between -1e9 and 1e9"
    :blank_id => "the id is blank"
    :repeated_id(first_line) => "line {first_line} has the same id"
  }

  "line {@line}: {reason}"
}

// Reads a table with the columns x and y, and perhaps id. Without ids, each hole is named after
// its line. It also has to have the grouping's columns.
pub fn parse(text: Str, grouping: Grouping = Grouping {}) -> Site {
  mark = ditto.find(text) else return parse_csv(text, grouping)

  // A mistake in an earlier row is reported first, and a later one may be the mark's doing.
  _ = parse_csv(text, grouping) catch e {
    if e.line < mark.row_line { fail e }
  }

  fail Invalid { line: mark.line, problem: :ditto_mark }
}

fn parse_csv(text: Str, grouping: Grouping) -> Site {
  parse_rows(text, grouping) catch csv.ParseError(e) {
    fail Invalid { line: e.line, problem: :not_csv(e.kind) }
  }
}

fn parse_rows(text: Str, grouping: Grouping) -> Site {
  var rows = csv.reader(text, ',')
  columns = read_header(edit rows, grouping)

  var draft = Draft {}
  draft.read_holes(edit rows, columns) catch e {
    draft.check_ids()  // A repeated id is reported before any later mistake.
    fail e
  }

  if columns.id is not none { draft.check_ids() }
  Draft { positions, ids, is_rounded, texts, recorded, .. } = take draft
  Site { dig: Dig(positions), positions, ids, is_rounded, grouping, texts: texts.keys(), recorded }
}

// The holes that have been read. After a mistake, the last may have an id and no position.
data Draft {
  positions: List<Point> = [],
  ids: Ids = Ids(),
  lines: List<Size> = [],
  is_rounded: Bool = false,
  texts: Map<Text, TextId> = Map(),
  recorded: List<Traits> = [],
}

data Columns { x: Int, y: Int, id: Int?, same: Named?, alike: Named?, count: Size }

// A column that an option names.
data Named { name: Text, place: Int }

// Unlike `csv.named_reader`, this lets the columns that are ignored share a name.
fn read_header(edit rows: csv.Reader, grouping: Grouping) -> Columns {
  names: List<Text> = if rows.next() { rows.row.map(name => name.trim().lower_ascii()) } else { [] }
  line = rows.line
  if ["x", "y", "id"].any(used => names.count(name => name == used) > 1) {
    fail Invalid { line, problem: :not_csv(:duplicate_column) }
  }

  x = names.find("x") else fail Invalid { line, problem: :missing_column("x") }
  y = names.find("y") else fail Invalid { line, problem: :missing_column("y") }
  same = find_named(grouping.same, names, line)
  alike = find_named(grouping.alike, names, line)
  Columns { x, y, id: names.find("id"), same, alike, count: names.size }
}

fn find_named(wanted: Text?, names: [Text], line: Int) -> Named? {
  name = try wanted
  keys = names.map(each => unicode.name_key(each))
  key = unicode.name_key(name)
  place = keys.find(key) else fail Invalid { line, problem: :missing_column(name) }
  if keys[place + 1..].has(key) { fail Invalid { line, problem: :repeated_column(name) } }
  Named { name, place }
}

// Adds each row's hole, and notes its line.
fn Draft.read_holes(edit self, edit rows: csv.Reader, columns: Columns) {
  proved require @ids.size() == @positions.size
  claim if succeeds { @ids.size() == @positions.size }

  while rows.next() {
    line = rows.line
    if rows.row.size != columns.count {
      fail Invalid { line, problem: :not_csv(:wrong_cell_count) }
    }

    if columns.id is some(column) {
      id = rows.row[column].trim()
      if id.is_empty() { fail Invalid { line, problem: :blank_id } }
      @ids.add(id)
    } else {
      @ids.add("{line}")
    }

    @lines.push(line)
    (x, is_x_rounded) = read_coordinate(rows, columns.x, "x")
    (y, is_y_rounded) = read_coordinate(rows, columns.y, "y")
    @positions.push(Point { x, y })
    if is_x_rounded or is_y_rounded { @is_rounded = true }
    if columns.same is not none or columns.alike is not none {
      text = read_text(rows, columns.same, edit @texts)
      @recorded.push(Traits { text, number: read_number(rows, columns.alike) })
    }
  }
}

fn Draft.check_ids(self) {
  var seen = Set<Str>()
  seen.reserve(@lines.size)
  for index, line in @lines {
    if seen.add(@ids.get(index)) { continue }

    first = seen.keys().find(@ids.get(index)) else panic("it was added")
    fail Invalid { line, problem: :repeated_id(@lines[first]) }
  }
}

// Returns the current row's coordinate in this column, and whether it had to be rounded.
fn read_coordinate(rows: csv.Reader, column: Int, name: Str) -> (Coordinate, Bool) {
  if meters.read(rows.row[column].trim()) is some(reading)
      and Coordinate.of(reading.millimeters) is some(n) {
    return (n, reading.is_rounded)
  }

  fail Invalid { line: rows.line, problem: :not_a_coordinate(name) }
}

// Returns the current row's cell in this column, unless it's unrecorded.
fn recorded_cell(rows: csv.Reader, column: Named) -> Str? {
  cell = rows.row[column.place].trim()
  if cell is "" | "-" | "?" { none } else { cell }
}

fn read_text(rows: csv.Reader, same: Named?, edit texts: Map<Text, TextId>) -> TextId? {
  cell = try recorded_cell(rows, try same)
  texts.get_or_insert(cell, texts.size)
}

fn read_number(rows: csv.Reader, alike: Named?) -> Number? {
  column = try alike
  cell = try recorded_cell(rows, column)
  if meters.read_thousandths(cell) is some(units) and Number.of(units) is some(n) { return n }

  fail Invalid { line: rows.line, problem: :not_a_number(column.name) }
}
