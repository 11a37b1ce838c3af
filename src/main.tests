// These tests run the real main on a simulated machine.
import random
import server/scenarios { CommandResult, run_command }

// Six posts that are exactly 5 m from (100, 200), and a stray hole.
const hut = """
  id,x,y
  west,95,200
  north,100,205
  stray,101,201
  se,103,196
  ne,104,203
  sw,97,196
  nw,96,203
  """

fn with_tool(scene: fn()) {
  scenarios.run(main, autostart: false, files: [("hut.csv", hut)], scene)
}

fn refused(message: Str) -> CommandResult {
  CommandResult { exit_code: 2, stderr: "roundhouses: {message}\n" }
}

test "sample prints a site that depends on the seed" with scenarios {
  with_tool(() => {
    first = run_command("sample --holes 50 --rings 1")
    expect first.exit_code == 0 and first.stdout.lines().size == 51
    expect run_command("sample --holes 50 --rings 1 --seed 1") == first
    expect run_command("sample --holes 50 --rings 1 --seed 2") != first
  })
}

test "sample refuses a site that can't hold its rings" with scenarios {
  with_tool(() => {
    expect run_command("sample --holes 5")
      == refused("--holes is too few for the posts of that many rings")
    narrow = run_command("sample --width 14.999")
    expect narrow.exit_code == 2 and narrow.stderr.contains("--width must be from 15")
  })
}

test "search reports a house from a file or from standard input" with scenarios {
  expected = """
    Tried 100 circles among 7 holes, with seed 1.
    Radius 4.000 to 6.000 m, tolerance 0.150 m.

    rank  score  center x  center y  radius  holes  misfit
       1    4.0   100.000   200.000   5.000      6   0.000

    Supporting holes, clockwise from north:
       1  north, ne, se, sw, west, nw

    """
  options = "--min-radius 4 --max-radius 6 --proposals 100"
  with_tool(() => {
    expect run_command("search hut.csv {options}") == CommandResult { stdout: expected }
    expect run_command("search - {options}", input: hut) == CommandResult { stdout: expected }
  })
}

test "finding no house is not an error" with scenarios {
  expected = """
    Tried 0 circles among 0 holes, with seed 9.
    Radius 2.500 to 7.500 m, tolerance 0.150 m.

    No ring of 6 or more holes was found.

    """
  with_tool(() => {
    expect run_command("search - --seed 9", input: "x,y\n") == CommandResult { stdout: expected }
  })
}

test "a hole that only rounding would bring within the tolerance isn't listed" with scenarios {
  command = "search - --min-radius 5 --max-radius 5 --tolerance 0.001 --proposals 300"
  with_tool(() => {
    expect run_command(command, input: hut + "\neast,105.001,200").stdout.contains("east")
    rounded = run_command(command, input: hut + "\neast,105.0014,200").stdout
    expect rounded.contains("1 mm was taken off the tolerance")
    expect rounded.contains("   1  north, ne, se, sw, west, nw\n")
  })
}

test "an id can't send control codes to the terminal" with scenarios {
  with_tool(() => {
    report =
      run_command("search - --proposals 100", input: hut.replace("west", "w\u{1b}[2J")).stdout
    expect report.contains(`sw, "w\u{1b}[2J", nw`)
  })
}

test "an id can't be mistaken for that of a hole that's off the rim" with scenarios {
  (written, printed) = each((`"sw, stray"`, `"sw, stray"`), ("stray\u{200e}", `"stray\u{200e}"`))
  with_tool(() => {
    report = run_command("search - --proposals 100", input: hut.replace("sw", written)).stdout
    expect report.ends_with("   1  north, ne, se, {printed}, west, nw\n")
  })
}

test "search refuses input that it can't read" with scenarios {
  with_tool(() => {
    expect run_command("search gone.csv") == refused("\"gone.csv\": no such file or folder")
    expect run_command("search -", input: [0xff]) == refused("the site isn't UTF-8 text")
    expect run_command("search -", input: "x,y\n1,two")
      == refused("line 2: y isn't a number of meters between -1e9 and 1e9")
  })
}

test "search refuses options that make no sense" with scenarios {
  (options, message) = each(
    ("--min-radius 8", "--min-radius is above --max-radius"),
    ("--max-radius 40.001", "--max-radius: must be above 0 and at most 40 meters"),
    ("--tolerance 0", "--tolerance: must be above 0 and at most 5 meters"),
    ("--tolerance 2.5", "--tolerance must be below --min-radius"),
    ("--min-holes 3", "--min-holes: must be at least 4, since any three holes lie on a circle"),
    ("--proposals 0", "--proposals must be at least 1"),
  )

  with_tool(() => {
    expect run_command("search hut.csv {options}") == refused("{message} (see --help)")
  })
}

// A hole as it's written in the file, in tenths of a millimeter.
data Written { id: Text, x: Int, y: Int }

type Tenths = Decimal(4)

fn tenths(meters: Str) -> Int { Tenths.read(meters)?.units else panic("it's a number") }

fn any_file(step: Int, edit rng: random.Rng) -> List<Written> {
  (west, south) = rng.choice([(0, 0), (-6000, -6000), (4_510_000_000, 61_234_560_000)]) else (0, 0)
  List.filled_by(rng.between(30, 90), index => Written {
    id: "{rng.choice(["P", "Grube ü", "柱"]) else ""}{index}",
    x: west + step * rng.below(1200 / step),
    y: south + step * rng.below(1200 / step),
  })
}

// This reads only the file and the printed report. The houses are tiny, so that many holes are
// within a millimeter of a rim's edge.
test "the printed houses are true of the positions in the file" (seed: u64) with scenarios {
  var rng = random.new(seed)
  step = each(10, 1)  // With 1, the program has to round.
  holes = any_file(step, edit rng)
  file = "y,id,x\n"
    + holes.map(hole => "{Tenths.units(hole.y)},{hole.id},{Tenths.units(hole.x)}\n").join("")
  options = "--min-radius 0.03 --max-radius 0.05 --tolerance 0.004 --min-holes 4 --proposals 900"
  with_tool(() => {
    (ranking, lists) = run_command("search - {options}", input: file).stdout.cut_text("north:\n")
    rows = ranking.lines().filter(line => line.starts_with("  ")).map(line => line.words().list())
    supports = (lists else panic("such a crowd has houses")).lines()
    expect rows.size == supports.size and rows.size > 0
    for rank, row in rows {
      (x, y, radius) = (tenths(row[2]), tenths(row[3]), tenths(row[4]))
      ids = supports[rank].trim().trim_prefix("{rank + 1}  ").split_text(", ")
      expect 300 <= radius <= 500 and row[5] == "{ids.size}"
      expect rank == 0 or tenths(row[1]) <= tenths(rows[rank - 1][1])
      expect ids.all(id => holes.any(hole => hole.id == id))

      // Rounding costs a millimeter of the tolerance, and moves a hole by under 0.8 more.
      surely = if step == 1 { 22 } else { 40 }
      for hole in holes {
        squared = (hole.x - x).pow(2) + (hole.y - y).pow(2)
        times = ids.count(id => id == hole.id)
        expect times <= Int((radius - 40).pow(2) <= squared <= (radius + 40).pow(2))
        expect times >= Int((radius - surely).pow(2) <= squared <= (radius + surely).pow(2))
      }
    }
  })
}

// Reads a list of ids as README.md describes it.
fn read_ids(list: Str) -> List<Text> {
  var ids = List<Text>(), rest = list
  loop {
    var id = ""
    if rest.strip_prefix("\"") is some(inside) {
      rest = inside
      while not rest.starts_with("\"") {
        if rest.strip_prefix(`\u{`) is some(escape) {
          (digits, some(after)) = escape.cut('}') else panic("it's closed")
          code = digits.parse_digits(16) else panic("it's hexadecimal")
          id.push_char(Char.of(u32(code)) else panic("it's a character"))
          rest = after
        } else {
          if rest.starts_with("\\") { rest = rest[1..] }
          character = rest.char_list()[0]
          id.push_char(character)
          rest = rest[character.utf8_size()..]
        }
      }

      rest = rest[1..]
    } else {
      id.add(rest.cut(',').0)
      rest = rest[id.size..]
    }

    ids.push(id)
    if rest.is_empty() { return ids }
    rest = rest.strip_prefix(", ") else panic("a comma follows an id")
  }
}

const awkward =
  ", \"\\u0\n\r\t\u{1b}\u{7f}\u{85}\u{a0}\u{61c}\u{200e}\u{202e}\u{2028}\u{fffd}\u{10fe80}ü柱"

test "the printed ids read back as those in the file" (seed: u64, anything: Text) with scenarios {
  var rng = random.new(seed)
  characters = awkward.char_list()
  posts = ["100,205", "104,203", "103,196", "97,196", "95,200", "96,203"]  // clockwise
  var file = "x,y,id\n", ids = List<Text>()
  for index, post in posts {
    var id = "{index}"
    for _ in 0..rng.below(4) { id.insert(0, "{rng.choice(characters) else 'a'}") }
    id.add(if index == 3 { anything } else { "" })
    for _ in 0..rng.below(3) { id.push_char(rng.choice(characters) else 'a') }
    file.add("{post},\"{id.replace("\"", "\"\"")}\"\n")
    ids.push(id.trim())
  }

  with_tool(() => {
    report = run_command("search - --proposals 60", input: file).stdout
    list = report.cut_text("north:\n   1  ").1?.strip_suffix("\n") else panic("it's a house")
    expect read_ids(list) == ids
    expect not list.char_list().any(character => character.is_unsafe_to_print())
  })
}
