import random
import ./site { Hole }

fn hole(id: Str, x: Coordinate, y: Coordinate) -> Hole { Hole { id, position: Point { x, y } } }

fn refusal(text: Str, grouping: Grouping = Grouping {}) -> Text {
  _ = parse(text, grouping) catch e { return e.message() }
  "accepted"
}

test "columns are found by name, and others are ignored" {
  expect parse("Y, depth ,ID, X\r\n2.5,0.3, a ,-1\r\n\r\n6123456.789,,b,451000\r\n")
    == Site.of([hole("a", -1000, 2500), hole("b", 451_000_000, 6_123_456_789)])
}

test "columns that are ignored may share a name" {
  expect parse("id,x,y,fill,finds,fill,Finds\na,1,2,silt,,clay,\n")
    == Site.of([hole("a", 1000, 2000)])
}

test "other columns make no difference, whatever their names, cells and places" (seed: u64) {
  var rng = random.new(seed)
  var columns: List<(Str, Str)> = [("id", "a"), ("x", "1"), ("y", "2")]
  for _ in 0..rng.below(8) {
    name = rng.choice(["", " ", "z", "Z", " z", "x2", "\"x,y\"", "höhe"]) else ""
    columns.push((name, rng.choice(["", "7", "id", "\"a,\"\"b\"\"\n\""]) else ""))
  }

  rng.shuffle(edit columns)
  (header, row) = (columns.map(column => column.0), columns.map(column => column.1))
  expect parse("{header.join(",")}\n{row.join(",")}") == Site.of([hole("a", 1000, 2000)])
}

test "a column that's used can't be there twice, and each row has to fit the header" {
  expect refusal("id,x,y,{each("x", " Y", "ID")}\na,1,2,3")
    == "line 1: two columns have the same name"
  expect refusal("x,y,z\n1,2,3\n{each("1,2", "1,5,2,3", "1,2,3,")}")
    == "line 3: a row has a different number of cells than the header"
}

test "without ids, a hole is named after its line" {
  expect parse("x,y\n1,2\n\n1,2\n") == Site.of([hole("2", 1000, 2000), hole("4", 1000, 2000)])
}

test "the site remembers that a position was rounded" {
  expect parse(each("x,y\n1.0004,2\n3,4", "x,y\n1,2.0004\n3,4"))
    == Site.of([hole("2", 1000, 2000), hole("3", 3000, 4000)], true)
}

test "a mistake is reported with its line" {
  expect refusal("") == "line 1: the header has no column named x"
  expect refusal("x,north\n") == "line 1: the header has no column named y"
  expect refusal("x,y\n1,2\n1,\n") == "line 3: y isn't a number of meters between -1e9 and 1e9"
  expect refusal("x,y\n1000000000.001,0\n")
    == "line 2: x isn't a number of meters between -1e9 and 1e9"
  expect refusal("id,x,y\n ,1,2\n") == "line 2: the id is blank"
  expect refusal("id,x,y\na,1,2\nb,1,2\na,3,4\n") == "line 4: line 2 has the same id"
  expect refusal("x,y\n\"1,2\n") == "line 2: a quote isn't closed"
}

test "the first mistake in the file is the one that's reported" {
  later = each("a,3,4\nb,x,y", "a,x,y", "a,3,4\n\"", "a,3,4\n,1,2", "a,3,4\n\",1,2\n\",1,2")
  expect refusal("id,x,y\na,1,2\n{later}") == "line 3: line 2 has the same id"
  expect refusal("id,x,y\na,1,2\nb,1\na,1,2").starts_with("line 3: ")
}

test "a damaged file is read or refused, and never panics" (position: u8, byte: Ascii) {
  var bytes = copy "id,x,y\na,1.25,-2\n\"b\",3e2,4.00001\n".bytes
  bytes[Int(position) % bytes.size] = byte
  _ = refusal(bytes.utf8() else panic("it's all ASCII"))
}

// Each row is one hole, however its notes are written. Some notes are really meant to span lines.
test "no row is lost to a ditto mark, and the first one's line is named" (seed: u64) {
  var rng = random.new(seed)
  (line_end, rows, dittos) = (each("\n", "\r\n"), rng.between(1, 6), rng.float() / 4.0)
  notes = ["", "silt", `""`, `"a, b"`, `"5"" deep"`, "\"a{line_end}b\"", "\"\"\",{line_end}\""]
  var file = each("", "\u{feff}"), first: Int? = none
  for row in 0..=rows {
    (x, y) = if row == 0 { ("x", "y") } else { ("1", "2") }
    var has_ditto = false
    for after in [",{x},", ",{y},", line_end] {
      // A second quote on a ditto mark's own line would close it, and no cell would span lines.
      if not has_ditto {
        has_ditto = rng.chance(dittos)
        if has_ditto and first is none { first = file.count("\n") + 1 }
        file.add(if has_ditto { `"` } else { rng.choice(notes) else panic("there are choices") })
      }

      file.add(after)
    }
  }

  if first is some(line) {
    expect refusal(file) == "line {line}: a quote isn't closed on this line. Is it a ditto mark?"
  } else {
    expect parse(file).size() == rows
  }
}

test "a quoted cell may start with a comma, but then can't span lines" {
  expect parse("x,y,note\n1,2,\",a\"\n1,2,\" ,\n\"\n").size() == 2
  expect refusal("x,y,note\n1,2,\",a\"\"\nb\"\n").starts_with("line 2: a quote isn't closed on")
}

test "a quote in the middle of a cell isn't taken for a ditto mark" {
  expect refusal("x,y,depth,note\n1,2,5\",\n1,2,6\",\n")
    == "line 2: {csv.ErrorKind.bare_quote.message()}"
}

const both = Grouping { same: "Phase", alike: "höhe", spread: 100 }

fn traits_of(site: Site) -> List<Traits> { List.filled_by(site.size(), i => site.traits(i)) }

test "named columns match in any case, and their texts are trimmed and then compared exactly" {
  site = parse("x,y, HÖHE ,PHASE\n0,0,1,early\n0,0,2, early \n0,0,3,Early\n0,0,4,--", both)
  expect site.texts == ["early", "Early", "--"]
  expect traits_of(site).map(traits => traits.text else 9) == [0, 0, 1, 2]
}

test "a cell that's blank, a dash or a question mark is unrecorded" {
  cell = each("", " ", "-", " ? ", "\"?\"")
  expect traits_of(parse("x,y,höhe,phase\n0,0,{cell},{cell}", both)) == [Traits {}]
}

test "numbers are rounded to the thousandth, and that costs none of the tolerance" {
  (cell, number) =
    each(("0.4004", 400), (" -0.2996", -300), ("3", 3000), ("-1e9", -1_000_000_000_000))
  site = parse("x,y,höhe,phase\n0,0,{cell},", both)
  expect site.traits(0).number == Number(number) and not site.is_rounded
}

test "a named column has to be there just once" {
  expect refusal("x,y,höhe\n", both) == "line 1: the header has no column named Phase"
  expect refusal("x,y,phase,höhe,HÖHE\n", both)
    == "line 1: the header has more than one column named höhe"
  expect refusal("x,y,phase,höhe,HÖHE\n0,0,a,deep,", Grouping { same: "phase" }) == "accepted"
  expect refusal("x,y\n0,0", Grouping { same: "x", alike: "x" }) == "accepted"
}

test "a recorded number has to be a number within 1e9 of zero" {
  cell = each("deep", "nan", "inf", "0.3 m", "1000000000.001", "-1e300", "??")
  expect refusal("x,y,phase,höhe\n0,0,a,1\n\n0,0,a,{cell}", both)
    == "line 4: höhe isn't a number between -1e9 and 1e9"
}

test "a number that's halfway between two thousandths is rounded away from zero" {
  (cell, number) = each(("0.5005", 501), ("0.6005", 601), ("-0.5015", -502), ("0.5004999", 500))
  expect parse("x,y,höhe,phase\n0,0,{cell},", both).traits(0).number == Number(number)
}
