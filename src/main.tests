// These tests run the real main on a simulated machine.
import math { tau }
import random
import server/scenarios { CommandResult, run_command, write_file }
import ./commands/sites
import ./helpers { at, point_toward }

fn with_tool(scene: fn()) {
  scenarios.run(main, autostart: false, files: [("hut.csv", sites.hut)], scene)
}

// Expects a search of the file to print just this report.
fn expect_report(file: Str, options: Str, report: Str) {
  with_tool(() => {
    expect run_command("search - {options}", input: file) == CommandResult { stdout: report }
  })
}

fn refused(message: Str) -> CommandResult {
  CommandResult { exit_code: 2, stderr: "roundhouses: {message}\n" }
}

test "sample prints a site that depends on the seed" with scenarios {
  with_tool(() => {
    first = run_command("sample --holes 50 --rings 1")
    expect first.exit_code == 0 and first.stdout.lines().size == 51
    expect run_command("sample --holes 50 --rings 1 --seed 1") == first
    expect run_command("sample --holes 50 --rings 1 --seed 2") != first
  })
}

test "sample refuses a site that can't hold its rings" with scenarios {
  with_tool(() => {
    expect run_command("sample --holes 5")
      == refused("--holes is too few for the posts of that many rings")
    narrow = run_command("sample --width 14.999")
    expect narrow.exit_code == 2 and narrow.stderr.contains("--width must be from 15")
  })
}

test "search reports a house from a file or from standard input" with scenarios {
  expected = """
    Tried 100 circles among 7 holes, with seed 1.
    Radius 4.000 to 6.000 m, tolerance 0.150 m.

    rank  score  center x  center y  radius  holes  misfit
       1    3.5   100.000   200.000   5.000      6   0.000

    Supporting holes, clockwise from north:
       1  north, ne, se, sw, west, nw

    """
  options = "--min-radius 4 --max-radius 6 --proposals 100"
  with_tool(() => {
    expect run_command("search hut.csv {options}") == CommandResult { stdout: expected }
    expect run_command("search - {options}", input: sites.hut) == CommandResult { stdout: expected }
  })
}

test "finding no house is not an error" with scenarios {
  expected = """
    Tried 0 circles among 0 holes, with seed 9.
    Radius 2.500 to 7.500 m, tolerance 0.150 m.

    No ring of 6 or more holes was found.

    """
  expect_report("x,y\n", "--seed 9", expected)
}

test "a hole that only rounding would bring within the tolerance isn't listed" with scenarios {
  command = "search - --min-radius 5 --max-radius 5 --tolerance 0.001 --proposals 300"
  with_tool(() => {
    expect run_command(command, input: sites.hut + "\neast,105.001,200").stdout.contains("east")
    rounded = run_command(command, input: sites.hut + "\neast,105.0014,200").stdout
    expect rounded.contains("1 mm was taken off the tolerance")
    expect rounded.contains("   1  north, ne, se, sw, west, nw\n")
  })
}

test "an id can't send control codes to the terminal" with scenarios {
  with_tool(() => {
    report =
      run_command("search - --proposals 100", input: sites.hut.replace("west", "w\u{1b}[2J")).stdout
    expect report.contains(`sw, "w\u{1b}[2J", nw`)
  })
}

test "an id can't be mistaken for that of a hole that's off the rim" with scenarios {
  (written, printed) = each((`"sw, stray"`, `"sw, stray"`), ("stray\u{200e}", `"stray\u{200e}"`))
  with_tool(() => {
    report = run_command("search - --proposals 100", input: sites.hut.replace("sw", written)).stdout
    expect report.ends_with("   1  north, ne, se, {printed}, west, nw\n")
  })
}

test "search refuses input that it can't read" with scenarios {
  with_tool(() => {
    expect run_command("search gone.csv") == refused("\"gone.csv\": no such file or folder")
    expect run_command("search -", input: [0xff]) == refused("the site isn't UTF-8 text")
    expect run_command("search -", input: "x,y\n1,two")
      == refused("line 2: y isn't a number of meters between -1e9 and 1e9")
  })
}

test "search refuses options that make no sense" with scenarios {
  (options, message) = each(
    ("--min-radius 8", "--min-radius is above --max-radius"),
    ("--max-radius 40.001", "--max-radius: must be above 0 and at most 40 meters"),
    ("--tolerance 0", "--tolerance: must be above 0 and at most 5 meters"),
    ("--tolerance 2.5", "--tolerance must be below --min-radius"),
    ("--min-holes 3", "--min-holes: must be at least 4, since any three holes lie on a circle"),
    ("--proposals 0", "--proposals must be at least 1"),
    ("--alike depth", "--alike needs --spread"),
    ("--same id --spread 0", "--spread needs --alike"),
    ("--alike x --spread -0.001", "--spread: must be 0 or more"),
  )

  with_tool(() => {
    expect run_command("search hut.csv {options}") == refused("{message} (see --help)")
  })
}

// A hole as it's written in the file, in tenths of a millimeter.
data Written { id: Text, x: Int, y: Int }

type Tenths = Decimal(4)

fn tenths(meters: Str) -> Int { Tenths.read(meters)?.units else panic("it's a number") }

fn any_file(step: Int, edit rng: random.Rng) -> List<Written> {
  (west, south) = rng.choice([(0, 0), (-6000, -6000), (4_510_000_000, 61_234_560_000)]) else (0, 0)
  List.filled_by(rng.between(30, 90), index => Written {
    id: "{rng.choice(["P", "Grube ü", "柱"]) else ""}{index}",
    x: west + step * rng.below(1200 / step),
    y: south + step * rng.below(1200 / step),
  })
}

// This reads only the file and the printed report. The houses are tiny, so that many holes are
// within a millimeter of a rim's edge.
test "the printed houses are true of the positions in the file" (seed: u64) with scenarios {
  var rng = random.new(seed)
  step = each(10, 1)  // With 1, the program has to round.
  holes = any_file(step, edit rng)
  file = "y,id,x\n"
    + holes.map(hole => "{Tenths.units(hole.y)},{hole.id},{Tenths.units(hole.x)}\n").join("")
  options = "--min-radius 0.03 --max-radius 0.05 --tolerance 0.004 --min-holes 4 --proposals 900"
    + each("", " --centimeters")
  with_tool(() => {
    (ranking, lists) = run_command("search - {options}", input: file).stdout.cut_text("north:\n")
    rows = ranking.lines().filter(line => line.starts_with("  ")).map(line => line.words().list())
    supports = (lists else panic("such a crowd has houses")).lines()
    expect rows.size == supports.size and rows.size > 0
    for rank, row in rows {
      (x, y, radius) = (tenths(row[2]), tenths(row[3]), tenths(row[4]))
      ids = supports[rank].trim().trim_prefix("{rank + 1}  ").split_text(", ")
      expect 300 <= radius <= 500 and row[5] == "{ids.size}"
      expect rank == 0 or tenths(row[1]) <= tenths(rows[rank - 1][1])
      expect ids.all(id => holes.any(hole => hole.id == id))

      // Rounding costs a millimeter of the tolerance, and moves a hole by under 0.8 more.
      surely = if step == 1 { 22 } else { 40 }
      for hole in holes {
        squared = (hole.x - x).pow(2) + (hole.y - y).pow(2)
        times = ids.count(id => id == hole.id)
        expect times <= Int((radius - 40).pow(2) <= squared <= (radius + 40).pow(2))
        expect times >= Int((radius - surely).pow(2) <= squared <= (radius + surely).pow(2))
      }
    }
  })
}

// Reads a list of ids as README.md describes it.
fn read_ids(list: Str) -> List<Text> {
  var ids = List<Text>(), rest = list
  loop {
    var id = ""
    if rest.strip_prefix("\"") is some(inside) {
      rest = inside
      while not rest.starts_with("\"") {
        if rest.strip_prefix(`\u{`) is some(escape) {
          (digits, some(after)) = escape.cut('}') else panic("it's closed")
          code = digits.parse_digits(16) else panic("it's hexadecimal")
          id.push_char(Char.of(u32(code)) else panic("it's a character"))
          rest = after
        } else {
          if rest.starts_with("\\") { rest = rest[1..] }
          character = rest.char_list()[0]
          id.push_char(character)
          rest = rest[character.utf8_size()..]
        }
      }

      rest = rest[1..]
    } else {
      id.add(rest.cut(',').0)
      rest = rest[id.size..]
    }

    ids.push(id)
    if rest.is_empty() { return ids }
    rest = rest.strip_prefix(", ") else panic("a comma follows an id")
  }
}

const awkward =
  ", \"\\u0\n\r\t\u{1b}\u{7f}\u{85}\u{a0}\u{61c}\u{200e}\u{202e}\u{2028}\u{fffd}\u{10fe80}ü柱"

test "the printed ids read back as those in the file" (seed: u64, anything: Text) with scenarios {
  var rng = random.new(seed)
  characters = awkward.char_list()
  posts = ["100,205", "104,203", "103,196", "97,196", "95,200", "96,203"]  // clockwise
  var file = "x,y,id\n", ids = List<Text>()
  for index, post in posts {
    var id = "{index}"
    for _ in 0..rng.below(4) { id.insert(0, "{rng.choice(characters) else 'a'}") }
    id.add(if index == 3 { anything } else { "" })
    for _ in 0..rng.below(3) { id.push_char(rng.choice(characters) else 'a') }

    // The space is trimmed off. Without it, an id could be refused as a ditto mark.
    file.add("{post},\" {id.replace("\"", "\"\"")}\"\n")
    ids.push(id.trim())
  }

  with_tool(() => {
    report = run_command("search - --proposals 60", input: file).stdout
    list = report.cut_text("north:\n   1  ").1?.strip_suffix("\n") else panic("it's a house")
    expect read_ids(list) == ids
    expect not list.char_list().any(character => character.is_unsafe_to_print())
  })
}

test "--same lists a house and its rebuilding, each with the other's holes apart" with scenarios {
  expected = """
    Tried 2,000 circles among 16 holes, with seed 1.
    Radius 2.500 to 7.500 m, tolerance 0.150 m.
    A house's holes have the same phase.

    rank  score  center x  center y  radius  holes  misfit  phase
       1    8.8    10.000    20.000   5.000      9   0.000  early
       2    5.7    10.000    20.000   5.000      7   0.000   late

    Supporting holes, clockwise from north:
       1  p1, p3, p5, p7, p8, p10, p12, p14, p16
       2  p2, p4, p6, p9, p11, p13, p15

    Other holes on the rim, clockwise from north:
       1  p2, p4, p6, p9, p11, p13, p15
       2  p1, p3, p5, p7, p8, p10, p12, p14, p16

    """
  with_tool(() => {
    write_file("site.csv", sites.rebuilt)
    expect run_command("search site.csv --same phase --proposals 2000")
      == CommandResult { stdout: expected }
  })
}

test "--alike merges houses that share a rim" with scenarios {
  expected = """
    Tried 2,000 circles among 16 holes, with seed 1.
    Radius 2.500 to 7.500 m, tolerance 0.150 m.
    A house's holes differ in depth by at most 0.000.

    rank  score  center x  center y  radius  holes  misfit           depth
       1    8.8    10.000    20.000   5.000      9   0.000  0.200 to 0.200

    Supporting holes, clockwise from north:
       1  p1, p3, p5, p7, p8, p10, p12, p14, p16

    Other holes on the rim, clockwise from north:
       1  p2, p4, p6, p9, p11, p13, p15

    """
  expect_report(sites.rebuilt, "--alike depth --spread 0 --proposals 2000", expected)
}

test "an unrecorded text fits, and a house's text is quoted as an id is" with scenarios {
  expected = """
    Tried 2,000 circles among 11 holes, with seed 1.
    Radius 2.500 to 7.500 m, tolerance 0.150 m.
    A house's holes have the same Phase.

    rank  score  center x  center y  radius  holes  misfit        Phase
       1    7.2    10.000    20.000   5.000      8   0.000  "IA, early"

    Supporting holes, clockwise from north:
       1  p1, p3, p5, p7, p8, p11, p13, p14

    Other holes on the rim, clockwise from north:
       1  p4, p10, p16

    """
  expect_report(sites.partly_phased, "--same Phase --proposals 2000", expected)
}

test "a band runs from the least number, and includes its end" with scenarios {
  expected = """
    Tried 2,000 circles among 12 holes, with seed 1.
    Radius 2.500 to 7.500 m, tolerance 0.150 m.
    A house's holes differ in depth by at most 0.100.

    rank  score  center x  center y  radius  holes  misfit           depth
       1    8.8    10.000    20.000   5.000      9   0.000  0.300 to 0.400

    Supporting holes, clockwise from north:
       1  p1, p3, p5, p6, p8, p10, p11, p13, p15

    Other holes on the rim, clockwise from north:
       1  p2, p7, p12

    """
  expect_report(sites.band_edges, "--alike depth --spread 0.1 --proposals 2000", expected)
}

test "with both options --same comes first, and a house may have nothing recorded" with scenarios {
  expected = """
    Tried 2,000 circles among 16 holes, with seed 1.
    Radius 2.500 to 7.500 m, tolerance 0.150 m.
    A house's holes have the same phase.
    A house's holes differ in depth by at most 0.050.

    rank  score  center x  center y  radius  holes  misfit  phase           depth
       1    5.6    10.000    20.000   5.000      9   0.000      2  0.250 to 0.300
       2    5.3    13.500    21.000   4.000      7   0.000      -               -

    Supporting holes, clockwise from north:
       1  a1, a2, a3, a4, a5, a6, a7, a8, a9
       2  b1, b2, b3, b4, b5, b6, b7

    """
  expect_report(
    sites.recorded_and_blank,
    "--alike depth --spread 0.05 --same phase --proposals 2000",
    expected,
  )
}

test "a house with no other holes is skipped, and the rest keep their ranks" with scenarios {
  far = "a,95,200,x,\nb,100,205,x,\nc,103,196,x,\nd,104,203,x,\ne,97,196,x,\nf,96,203,x,\n"
    + "g,100,195,x,\nh,105,200,x,\n"
  with_tool(() => {
    report =
      run_command("search - --same phase --proposals 900", input: "{sites.rebuilt}\n{far}").stdout
    others = report.cut_text("Other holes on the rim, clockwise from north:\n").1 else ""
    expect others.lines().map(line => line.first_bytes(8)) == ["   1  p2", "   3  p1"]
  })
}

test "the heading names the columns, after any rounding, even if there's no house" with scenarios {
  expected = """
    Tried 0 circles among 1 hole, with seed 1.
    Radius 2.500 to 7.500 m, tolerance 0.150 m.
    Positions were rounded to the millimeter, so 1 mm was taken off the tolerance.
    A house's holes have the same Z.
    A house's holes differ in z by at most 12.000.

    No ring of 6 or more holes was found.

    """
  expect_report("x,y,z\n0.0001,0,1", "--same Z --alike z --spread 12", expected)
}

test "search refuses columns that it can't use" with scenarios {
  input = "id,x,y,depth\na,0,0,0.3\nb,1,0,deep\n"
  with_tool(() => {
    expect run_command("search - --alike depth --spread 0.1", input: input)
      == refused("line 3: depth isn't a number between -1e9 and 1e9")
    expect run_command("search - --same phase", input: input)
      == refused("line 1: the header has no column named phase")
  })
}

test "--centimeters gives the center and the radius two decimals" with scenarios {
  expected = """
    Tried 2,000 circles among 9 holes, with seed 1.
    Radius 2.500 to 7.500 m, tolerance 0.150 m.

    rank  score  center x  center y  radius  holes  misfit
       1    8.8     10.12     20.46    5.00      9   0.000

    Supporting holes, clockwise from north:
       1  p1, p2, p3, p4, p5, p6, p7, p8, p9

    """
  expect_report(sites.off_centimeter, "--proposals 2000 --centimeters", expected)
}

test "--centimeters takes halves away from zero" with scenarios {
  expected = """
    Tried 2,000 circles among 9 holes, with seed 1.
    Radius 2.500 to 7.500 m, tolerance 0.150 m.

    rank  score  center x  center y  radius  holes  misfit
       1    8.8     10.13    -20.46    5.03      9   0.000

    Supporting holes, clockwise from north:
       1  p1, p2, p3, p4, p5, p6, p7, p8, p9

    """
  expect_report(sites.on_half_centimeters, "--proposals 2000 --centimeters", expected)
}

test "a number that rounds to zero has no minus sign" with scenarios {
  expected = """
    Tried 2,000 circles among 9 holes, with seed 1.
    Radius 2.500 to 7.500 m, tolerance 0.150 m.

    rank  score  center x  center y  radius  holes  misfit
       1    8.8      0.00     10.00    4.98      9   0.000

    Supporting holes, clockwise from north:
       1  p1, p2, p3, p4, p5, p6, p7, p8, p9

    """
  expect_report(sites.near_zero, "--proposals 2000 --centimeters", expected)
}

test "rounded columns are as wide as their widest cell" with scenarios {
  expected = """
    Tried 2,000 circles among 16 holes, with seed 1.
    Radius 2.500 to 7.500 m, tolerance 0.150 m.

    rank  score   center x    center y  radius  holes  misfit
       1    9.3  451234.57  6123456.78    6.03      9   0.000
       2    5.1  451300.00  6123470.01    3.50      7   0.000

    Supporting holes, clockwise from north:
       1  a1, a2, a3, a4, a5, a6, a7, a8, a9
       2  b1, b2, b3, b4, b5, b6, b7

    """
  expect_report(sites.national_grid, "--proposals 2000 --centimeters", expected)
}

test "--centimeters leaves the heading and the --alike column alone" with scenarios {
  expected = """
    Tried 2,000 circles among 10 holes, with seed 1.
    Radius 2.500 to 7.500 m, tolerance 0.150 m.
    A house's holes have the same phase.
    A house's holes differ in depth by at most 0.125.

    rank  score  center x  center y  radius  holes  misfit  phase           depth
       1    8.8     10.13     20.45    5.08      9   0.000  early  0.305 to 0.384

    Supporting holes, clockwise from north:
       1  p1, p2, p3, p5, p6, p7, p8, p9, p10

    Other holes on the rim, clockwise from north:
       1  p4

    """
  expect_report(
    sites.deep_door_post,
    "--proposals 2000 --same phase --alike depth --spread 0.125 --centimeters",
    expected,
  )
}

test "without --centimeters, nothing is rounded" with scenarios {
  expected = """
    Tried 2,000 circles among 9 holes, with seed 1.
    Radius 2.500 to 7.500 m, tolerance 0.150 m.

    rank  score  center x  center y  radius  holes  misfit
       1    8.8    -0.004     9.995   4.975      9   0.000

    Supporting holes, clockwise from north:
       1  p1, p2, p3, p4, p5, p6, p7, p8, p9

    """
  expect_report(sites.near_zero, "--proposals 2000", expected)
}

test "only search takes --centimeters, and with no value" with scenarios {
  with_tool(() => {
    expect run_command("search --help").stdout.contains("--centimeters")
    for command in ["sample --centimeters", "search hut.csv --centimeters=2"] {
      answer = run_command(command)
      expect answer.exit_code == 2
        and answer.stdout == ""
        and answer.stderr.contains("--centimeters")
    }
  })
}

test "a house that rounding would part from its holes stays in millimeters" with scenarios {
  input = sites.near_zero + sites.hut.trim_prefix("id,x,y")
  expected = """
    Tried 1,000 circles among 16 holes, with seed 1.
    Radius 2.500 to 7.500 m, tolerance 0.003 m.

    rank  score  center x  center y  radius  holes  misfit
       1   18.9    -0.004     9.995   4.975      9   0.000
       2    8.8    100.00    200.00    5.00      6   0.000

    House 1 isn't rounded, since that would change the holes on its rim or put its radius out of range.

    Supporting holes, clockwise from north:
       1  p1, p2, p3, p4, p5, p6, p7, p8, p9
       2  north, ne, se, sw, west, nw

    """
  expect_report(input, "--tolerance 0.003 --proposals 1000 --centimeters", expected)
}

test "on a small dig, the strays stand for those that weren't dug up" with scenarios {
  expected = """
    Tried 20,000 circles among 20 holes, with seed 1.
    Radius 2.500 to 7.500 m, tolerance 0.150 m.

    rank  score  center x  center y  radius  holes  misfit
       1    9.7    10.000    20.000   5.000     12   0.000

    Supporting holes, clockwise from north:
       1  p1, p2, p3, p4, p5, p6, p7, p8, p9, p10, p11, p12

    """
  expect_report(sites.small_dig, "--proposals 20000 --top 1", expected)
}

test "holes that don't fit a house still show how far the dig goes" with scenarios {
  input = "id,x,y,phase\n"
    + sites.small_dig.lines()[1..].map(line => "{line},early\n").join("")
    + "r1,10.000,50.000,Roman\nr2,40.000,20.000,Roman\n"
    + "r3,10.000,-10.000,Roman\nr4,-20.000,20.000,Roman\n"
  expected = """
    Tried 20,000 circles among 24 holes, with seed 1.
    Radius 2.500 to 7.500 m, tolerance 0.150 m.
    A house's holes have the same phase.

    rank  score  center x  center y  radius  holes  misfit  phase
       1   11.7    10.000    20.000   5.000     12   0.000  early

    Supporting holes, clockwise from north:
       1  p1, p2, p3, p4, p5, p6, p7, p8, p9, p10, p11, p12

    """
  expect_report(input, "--proposals 20000 --top 1 --same phase", expected)
}

test "strays off the rim don't shift a house's circle" with scenarios {
  posts = List.filled_by(40, index => {
    post = point_toward(at(15_000, 15_000), tau * F64(index) / 40.0, 5000.0)
    "s{index},{meters.text(post.x)},{meters.text(post.y)}"
  })

  ranking = """
    Tried 500,000 circles among 140 holes, with seed 1.
    Radius 2.500 to 7.500 m, tolerance 0.150 m.

    rank  score  center x  center y  radius  holes  misfit
       1   27.6    15.000    15.000   5.000     40   0.000

    Supporting holes, clockwise from north:
    """
  ids = List.filled_by(40, index => "s{index}").join(", ")
  with_tool(() => {
    strays = run_command("sample --holes 100 --rings 0 --width 30 --seed 5").stdout
    expect run_command("search - --top 1", input: strays + posts.join("\n"))
      == CommandResult { stdout: "{ranking}\n   1  {ids}\n" }
  })
}

test "a slightly oval ring is one house" with scenarios {
  expected = """
    Tried 500,000 circles among 24 holes, with seed 1.
    Radius 2.500 to 7.500 m, tolerance 0.150 m.

    rank  score  center x  center y  radius  holes  misfit
       1   14.9    10.011    19.789   5.110     18   0.086

    Supporting holes, clockwise from north:
       1  p1, p2, p3, p4, p5, p6, p7, p8, p9, p16, p17, p18, p19, p20, p21, p22, p23, p24

    """
  expect_report(sites.slight_oval, "", expected)
}

test "a ring with deeper posts on one side is one house" with scenarios {
  expected = """
    Tried 500,000 circles among 24 holes, with seed 1.
    Radius 2.500 to 7.500 m, tolerance 0.150 m.
    A house's holes differ in depth by at most 0.100.

    rank  score  center x  center y  radius  holes  misfit           depth
       1   17.1    -0.041    -0.036   4.966     14   0.037  0.200 to 0.200

    Supporting holes, clockwise from north:
       1  12, 13, 14, 15, 16, 17, 18, 19, 20, 21, 22, 23, 24, 25

    Other holes on the rim, clockwise from north:
       1  2, 4, 5, 6, 7, 8, 9, 10, 11

    """
  expect_report(sites.deeper_on_one_side, "--alike depth --spread 0.1", expected)
}

test "a house that was rebuilt nearby, with posts all around, is still listed" with scenarios {
  expected = """
    Tried 20,000 circles among 22 holes, with seed 1.
    Radius 2.500 to 7.500 m, tolerance 0.150 m.

    rank  score  center x  center y  radius  holes  misfit
       1   10.2    10.014    20.004   5.009     14   0.029
       2    7.0     9.969    20.792   5.010     12   0.045

    Supporting holes, clockwise from north:
       1  a1, a2, b2, a3, a4, a5, a6, a7, a8, a9, b7, a10, a11, a12
       2  b10, b1, b2, a3, b3, b4, b5, b6, a9, b7, b8, b9

    """
  expect_report(sites.rebuilt_nearby, "--proposals 20000 --top 2", expected)
}

test "a plain ring of six posts is found" with scenarios {
  expected = """
    Tried 500,000 circles among 6 holes, with seed 1.
    Radius 2.500 to 7.500 m, tolerance 0.150 m.

    rank  score  center x  center y  radius  holes  misfit
       1    3.7    -0.012    -0.001   4.997      6   0.068

    Supporting holes, clockwise from north:
       1  2, 3, 4, 5, 6, 7

    """
  expect_report(sites.rough_six, "", expected)
}

test "ditto marks are refused, so that they can't swallow rows" with scenarios {
  input = """
    id,x,y,fill
    p1,11.4,24.8,silt
    p2,13,24,"
    p3,14,23,clay
    p4,14.8,21.4,clay
    p5,14.8,18.6,"
    p6,14,17,silt
    p7,13,16,clay
    p8,11.4,15.2,silt
    p9,8.6,15.2,clay
    p10,7,16,silt
    """
  with_tool(() => {
    expect run_command("search -", input: input)
      == refused("line 3: a quote isn't closed on this line. Is it a ditto mark?")
  })
}
