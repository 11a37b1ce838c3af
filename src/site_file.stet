// Reads a site from a CSV file.
import csv
import unicode
import ./ditto
import ./geometry { Coordinate, Point }
import ./ids { Ids }
import ./kinds { Number, TextId, Traits }
import ./meters
import ./site { Grouping, Site }
import ./thousandths

pub type Problem =
  | not_csv(csv.ErrorKind)
  | ditto_mark
  | missing_column(Text)
  | repeated_column(Text)
  | not_a_coordinate(Text)
  | not_a_number(Text)
  | blank_id
  | repeated_id(first_line: Int)

pub data Invalid { line: Int, problem: Problem }

pub fn Invalid.message(self) -> Text {
  reason: Text = match @problem {
    :not_csv(kind) => "{kind.message()}"
    :ditto_mark => "a quote isn't closed on this line. Is it a ditto mark?"
    :missing_column(name) => "the header has no column named {name}"
    :repeated_column(name) => "the header has more than one column named {name}"
    :not_a_coordinate(name) => "{name} isn't a number of meters between -1e9 and 1e9"
    :not_a_number(name) => "{name} isn't a number between -1e9 and 1e9"
    :blank_id => "the id is blank"
    :repeated_id(first_line) => "line {first_line} has the same id"
  }

  "line {@line}: {reason}"
}

// Reads a table with the columns x and y, and perhaps id. Without ids, each hole is named after
// its line. It also has to have the grouping's columns.
pub fn parse(text: Str, grouping: Grouping = Grouping {}) -> Site {
  mark = ditto.find(text) else return parse_ignoring_dittos(text, grouping)

  // A mistake in an earlier row is reported first, and a later one may be the mark's doing.
  _ = parse_ignoring_dittos(text, grouping) catch e {
    if e.line < mark.row_line { fail e }
  }

  fail Invalid { line: mark.line, problem: :ditto_mark }
}

// Takes every quote as CSV does, so a ditto mark can swallow rows.
fn parse_ignoring_dittos(text: Str, grouping: Grouping) -> Site {
  var rows = csv.reader(text, ',')
  read_table(edit rows, grouping) catch csv.ParseError(e) {
    fail Invalid { line: e.line, problem: :not_csv(e.kind) }
  }
}

fn read_table(edit rows: csv.Reader, grouping: Grouping) -> Site {
  columns = read_header(edit rows, grouping)

  var draft = Draft {}
  draft.read_holes(edit rows, columns) catch e {
    draft.check_ids()  // A repeated id is reported before any later mistake.
    fail e
  }

  if columns.id is not none { draft.check_ids() }
  Draft { positions, ids, is_rounded, texts, recorded, .. } = take draft
  Site(positions, ids, is_rounded, grouping, texts.keys(), recorded)
}

// The holes that have been read. After a mistake, the last may have an id and no position.
data Draft {
  positions: List<Point> = [],
  ids: Ids = Ids(),
  lines: List<Size> = [],
  is_rounded: Bool = false,
  texts: Map<Text, TextId> = Map(),
  recorded: List<Traits> = [],
}

data Columns { x: Int, y: Int, id: Int?, same: Named?, alike: Named?, count: Size }

// A column that an option names.
data Named { name: Text, place: Int }

// Unlike `csv.named_reader`, this lets the columns that are ignored share a name.
fn read_header(edit rows: csv.Reader, grouping: Grouping) -> Columns {
  names: List<Text> = if rows.next() { rows.row.map(name => name.trim().lower_ascii()) } else { [] }
  line = rows.line
  if ["x", "y", "id"].any(used => names.count(name => name == used) > 1) {
    fail Invalid { line, problem: :not_csv(:duplicate_column) }
  }

  x = names.find("x") else fail Invalid { line, problem: :missing_column("x") }
  y = names.find("y") else fail Invalid { line, problem: :missing_column("y") }
  same = find_named(grouping.same, names, line)
  alike = find_named(grouping.alike, names, line)
  Columns { x, y, id: names.find("id"), same, alike, count: names.size }
}

fn find_named(wanted: Text?, names: [Text], line: Int) -> Named? {
  name = try wanted
  keys = names.map(each => unicode.name_key(each))
  key = unicode.name_key(name)
  place = keys.find(key) else fail Invalid { line, problem: :missing_column(name) }
  if keys[place + 1..].has(key) { fail Invalid { line, problem: :repeated_column(name) } }
  Named { name, place }
}

// Adds each row's hole, and notes its line.
fn Draft.read_holes(edit self, edit rows: csv.Reader, columns: Columns) {
  proved require @ids.size() == @positions.size
  claim if succeeds { @ids.size() == @positions.size }

  while rows.next() {
    line = rows.line
    if rows.row.size != columns.count {
      fail Invalid { line, problem: :not_csv(:wrong_cell_count) }
    }

    if columns.id is some(column) {
      id = rows.row[column].trim()
      if id.is_empty() { fail Invalid { line, problem: :blank_id } }
      @ids.add(id)
    } else {
      @ids.add("{line}")
    }

    @lines.push(line)
    (x, is_x_rounded) = read_coordinate(rows, columns.x, "x")
    (y, is_y_rounded) = read_coordinate(rows, columns.y, "y")
    @positions.push(Point { x, y })
    if is_x_rounded or is_y_rounded { @is_rounded = true }
    if columns.same is not none or columns.alike is not none {
      text = read_text(rows, columns.same, edit @texts)
      @recorded.push(Traits { text, number: read_number(rows, columns.alike) })
    }
  }
}

fn Draft.check_ids(self) {
  var seen = Set<Str>()
  seen.reserve(@lines.size)
  for index, line in @lines {
    if seen.add(@ids.get(index)) { continue }

    first = seen.keys().find(@ids.get(index)) else panic("it was added")
    fail Invalid { line, problem: :repeated_id(@lines[first]) }
  }
}

// Returns the current row's coordinate in this column, and whether it had to be rounded.
fn read_coordinate(rows: csv.Reader, column: Int, name: Str) -> (Coordinate, Bool) {
  if meters.read(rows.row[column].trim()) is some(reading)
      and Coordinate.of(reading.millimeters) is some(n) {
    return (n, reading.is_rounded)
  }

  fail Invalid { line: rows.line, problem: :not_a_coordinate(name) }
}

// Returns the current row's cell in this column, unless it's unrecorded.
fn recorded_cell(rows: csv.Reader, column: Named) -> Str? {
  cell = rows.row[column.place].trim()
  if cell is "" | "-" | "?" { none } else { cell }
}

fn read_text(rows: csv.Reader, same: Named?, edit texts: Map<Text, TextId>) -> TextId? {
  cell = try recorded_cell(rows, try same)
  texts.get_or_insert(cell, texts.size)
}

fn read_number(rows: csv.Reader, alike: Named?) -> Number? {
  column = try alike
  cell = try recorded_cell(rows, column)
  if thousandths.read(cell) is some(units) and Number.of(units) is some(n) { return n }

  fail Invalid { line: rows.line, problem: :not_a_number(column.name) }
}
