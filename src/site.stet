// An excavation's post holes, and how they're read from a CSV file.
import csv
import ./geometry { Coordinate, Point }
import ./meters

pub data Hole { id: Text, position: Point }

pub data Site {
  holes: List<Hole>,
  is_rounded: Bool = false,  // Some position was given more finely than a millimeter.
}

pub type Problem =
  | not_csv(csv.ErrorKind)
  | missing_column(Text)
  | not_a_coordinate(Text)
  | blank_id
  | repeated_id(first_line: Int)

pub data Invalid { line: Int, problem: Problem }

pub fn Invalid.message(self) -> Text {
  reason: Text = match @problem {
    :not_csv(kind) => "{kind.message()}"
    :missing_column(name) => "the header has no column named {name}"
    :not_a_coordinate(name) => "{name} isn't a number of meters between -1e9 and 1e9"
    :blank_id => "the id is blank"
    :repeated_id(first_line) => "line {first_line} has the same id"
  }

  "line {@line}: {reason}"
}

// Reads a table with the columns x and y, and perhaps id. Without ids, each hole is named after
// its line.
pub fn parse(text: Str) -> Site {
  parse_rows(text) catch csv.ParseError(e) {
    fail Invalid { line: e.line, problem: :not_csv(e.kind) }
  }
}

fn parse_rows(text: Str) -> Site {
  var rows = csv.named_reader(text, ',')
  rows.rename_columns(name => name.trim().lower_ascii())
  for name in ["x", "y"] {
    if not rows.names.has(name) {
      fail Invalid { line: rows.line, problem: :missing_column(name) }
    }
  }

  var site = Site { holes: [] }, lines_by_id = Map<Text, Int>()
  while rows.next() {
    line = rows.line
    id: Text = if rows.get("id") is some(cell) { cell.trim() } else { "{line}" }
    if id.is_empty() { fail Invalid { line, problem: :blank_id } }
    if lines_by_id.get(id) is some(first_line) {
      fail Invalid { line, problem: :repeated_id(first_line) }
    }

    lines_by_id[id] = line
    (x, is_x_rounded) = read_coordinate(rows, "x")
    (y, is_y_rounded) = read_coordinate(rows, "y")
    site.holes.push(Hole { id, position: Point { x, y } })
    if is_x_rounded or is_y_rounded { site.is_rounded = true }
  }

  site
}

// Returns the current row's coordinate in this column, and whether it had to be rounded.
fn read_coordinate(rows: csv.Reader, column: Str) -> (Coordinate, Bool) {
  cell = rows.get(column) else panic("the header has this column")
  if meters.read(cell.trim()) is some(reading) and Coordinate.of(reading.millimeters) is some(n) {
    return (n, reading.is_rounded)
  }

  fail Invalid { line: rows.line, problem: :not_a_coordinate(column) }
}
