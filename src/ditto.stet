// Finds a ditto mark in a CSV file. To a reader it opens a quoted cell, which swallows the rows up
// to the next quote.

// The mark is on `line`, in a row that starts on `row_line`.
pub data Ditto { line: Int, row_line: Int }

// Returns the first quoted cell that spans lines, and whose opening quote is directly followed by a
// comma or a line end. This reads the text itself, since the cell may never be properly closed.
pub fn find(text: Str) -> Ditto? {
  whole = text.trim_prefix("\u{feff}").bytes
  var rest = whole, line = 1, row_line = 1, is_bare = false
  loop {
    decreases rest.size

    (outside, some(opened)) = rest.cut('"') else return none
    (inside, after) = opened.cut('"')
    line += line_ends(outside)
    if outside.has('\n') { row_line = line }

    // With nothing between them, two quotes stand for one, and the same cell goes on.
    if outside.last() is some(',' | '\n') or opened.size == whole.size - 1 {
      is_bare = inside.starts_with(",") or inside.starts_with("\n") or inside.starts_with("\r\n")
    } else if not outside.is_empty() {
      return none  // This quote is in the middle of a cell, which the reader refuses.
    }

    if is_bare and inside.has('\n') { return Ditto { line, row_line } }
    line += line_ends(inside)
    rest = try after
  }
}

fn line_ends(bytes: [u8]) -> Int { bytes.count(byte => byte == '\n') }
