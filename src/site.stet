// An excavation's post holes, and how they're read from a CSV file.
import csv
import ./geometry { Coordinate, Point }
import ./meters

pub data Hole { id: Text, position: Point }

pub type Site {
  pub readonly positions: List<Point> = [],
  ids: Text = "",  // end to end, which takes a fraction of the memory of a Text for each
  id_ends: List<Size> = [],
  pub readonly is_rounded: Bool = false,  // Some position was given more finely than a millimeter.
}

Site is Equal

pub fn Site.size(self) -> Size { @positions.size }

pub fn Site.hole(self, index: Size) -> Hole { Hole { id: @id(index), position: @positions[index] } }

fn Site.id(self, index: Size) -> Str {
  @ids[(if index == 0 { 0 } else { @id_ends[index - 1] })..@id_ends[index]]
}

pub fn Site.of(holes: [Hole], is_rounded: Bool = false) -> Site {
  var site = Site { positions: holes.map(hole => hole.position), is_rounded }
  for hole in holes { site.add_id(hole.id) }
  site
}

fn Site.add_id(edit self, id: Str) {
  @ids.add(id)
  @id_ends.push(@ids.size)
}

pub type Problem =
  | not_csv(csv.ErrorKind)
  | missing_column(Text)
  | not_a_coordinate(Text)
  | blank_id
  | repeated_id(first_line: Int)

pub data Invalid { line: Int, problem: Problem }

pub fn Invalid.message(self) -> Text {
  reason: Text = match @problem {
    :not_csv(kind) => "{kind.message()}"
    :missing_column(name) => "the header has no column named {name}"
    :not_a_coordinate(name) => "{name} isn't a number of meters between -1e9 and 1e9"
    :blank_id => "the id is blank"
    :repeated_id(first_line) => "line {first_line} has the same id"
  }

  "line {@line}: {reason}"
}

// Reads a table with the columns x and y, and perhaps id. Without ids, each hole is named after
// its line.
pub fn parse(text: Str) -> Site {
  parse_rows(text) catch csv.ParseError(e) {
    fail Invalid { line: e.line, problem: :not_csv(e.kind) }
  }
}

fn parse_rows(text: Str) -> Site {
  var rows = csv.named_reader(text, ',')
  rows.rename_columns(name => name.trim().lower_ascii())
  columns = Columns { x: column_of(rows, "x"), y: column_of(rows, "y"), id: rows.names.find("id") }

  var site = Site {}, lines = List<Size>()
  site.read_holes(edit rows, columns, edit lines) catch e {
    site.check_ids(lines)  // A repeated id is reported before any later mistake.
    fail e
  }

  if columns.id is not none { site.check_ids(lines) }
  site
}

data Columns { x: Int, y: Int, id: Int? }

fn column_of(rows: csv.Reader, name: Str) -> Int {
  rows.names.find(name) else fail Invalid { line: rows.line, problem: :missing_column(name) }
}

// Adds each row's hole, and notes its line.
fn Site.read_holes(edit self, edit rows: csv.Reader, columns: Columns, edit lines: List<Size>) {
  while rows.next() {
    line = rows.line
    if columns.id is some(column) {
      id = rows.row[column].trim()
      if id.is_empty() { fail Invalid { line, problem: :blank_id } }
      @add_id(id)
    } else {
      @add_id("{line}")
    }

    lines.push(line)
    (x, is_x_rounded) = read_coordinate(rows, columns.x)
    (y, is_y_rounded) = read_coordinate(rows, columns.y)
    @positions.push(Point { x, y })
    if is_x_rounded or is_y_rounded { @is_rounded = true }
  }
}

fn Site.check_ids(self, lines: [Size]) {
  var seen = Set<Str>()
  seen.reserve(lines.size)
  for index, line in lines {
    if seen.add(@id(index)) { continue }

    first = seen.keys().find(@id(index)) else panic("it was added")
    fail Invalid { line, problem: :repeated_id(lines[first]) }
  }
}

// Returns the current row's coordinate in this column, and whether it had to be rounded.
fn read_coordinate(rows: csv.Reader, column: Int) -> (Coordinate, Bool) {
  if meters.read(rows.row[column].trim()) is some(reading)
      and Coordinate.of(reading.millimeters) is some(n) {
    return (n, reading.is_rounded)
  }

  fail Invalid { line: rows.line, problem: :not_a_coordinate(rows.names[column]) }
}
