// These tests run the real main on a simulated machine.
import random
import server/scenarios { CommandResult, run_command, write_file }

// Six posts that are exactly 5 m from (100, 200), and a stray hole.
const hut = """
  id,x,y
  west,95,200
  north,100,205
  stray,101,201
  se,103,196
  ne,104,203
  sw,97,196
  nw,96,203
  """

fn with_tool(scene: fn()) {
  scenarios.run(main, autostart: false, files: [("hut.csv", hut)], scene)
}

fn refused(message: Str) -> CommandResult {
  CommandResult { exit_code: 2, stderr: "roundhouses: {message}\n" }
}

test "sample prints a site that depends on the seed" with scenarios {
  with_tool(() => {
    first = run_command("sample --holes 50 --rings 1")
    expect first.exit_code == 0 and first.stdout.lines().size == 51
    expect run_command("sample --holes 50 --rings 1 --seed 1") == first
    expect run_command("sample --holes 50 --rings 1 --seed 2") != first
  })
}

test "sample refuses a site that can't hold its rings" with scenarios {
  with_tool(() => {
    expect run_command("sample --holes 5")
      == refused("--holes is too few for the posts of that many rings")
    narrow = run_command("sample --width 14.999")
    expect narrow.exit_code == 2 and narrow.stderr.contains("--width must be from 15")
  })
}

test "search reports a house from a file or from standard input" with scenarios {
  expected = """
    Tried 100 circles among 7 holes, with seed 1.
    Radius 4.000 to 6.000 m, tolerance 0.150 m.

    rank  score  center x  center y  radius  holes  misfit
       1    3.5   100.000   200.000   5.000      6   0.000

    Supporting holes, clockwise from north:
       1  north, ne, se, sw, west, nw

    """
  options = "--min-radius 4 --max-radius 6 --proposals 100"
  with_tool(() => {
    expect run_command("search hut.csv {options}") == CommandResult { stdout: expected }
    expect run_command("search - {options}", input: hut) == CommandResult { stdout: expected }
  })
}

test "finding no house is not an error" with scenarios {
  expected = """
    Tried 0 circles among 0 holes, with seed 9.
    Radius 2.500 to 7.500 m, tolerance 0.150 m.

    No ring of 6 or more holes was found.

    """
  with_tool(() => {
    expect run_command("search - --seed 9", input: "x,y\n") == CommandResult { stdout: expected }
  })
}

test "a hole that only rounding would bring within the tolerance isn't listed" with scenarios {
  command = "search - --min-radius 5 --max-radius 5 --tolerance 0.001 --proposals 300"
  with_tool(() => {
    expect run_command(command, input: hut + "\neast,105.001,200").stdout.contains("east")
    rounded = run_command(command, input: hut + "\neast,105.0014,200").stdout
    expect rounded.contains("1 mm was taken off the tolerance")
    expect rounded.contains("   1  north, ne, se, sw, west, nw\n")
  })
}

test "an id can't send control codes to the terminal" with scenarios {
  with_tool(() => {
    report =
      run_command("search - --proposals 100", input: hut.replace("west", "w\u{1b}[2J")).stdout
    expect report.contains(`sw, "w\u{1b}[2J", nw`)
  })
}

test "an id can't be mistaken for that of a hole that's off the rim" with scenarios {
  (written, printed) = each((`"sw, stray"`, `"sw, stray"`), ("stray\u{200e}", `"stray\u{200e}"`))
  with_tool(() => {
    report = run_command("search - --proposals 100", input: hut.replace("sw", written)).stdout
    expect report.ends_with("   1  north, ne, se, {printed}, west, nw\n")
  })
}

test "search refuses input that it can't read" with scenarios {
  with_tool(() => {
    expect run_command("search gone.csv") == refused("\"gone.csv\": no such file or folder")
    expect run_command("search -", input: [0xff]) == refused("the site isn't UTF-8 text")
    expect run_command("search -", input: "x,y\n1,two")
      == refused("line 2: y isn't a number of meters between -1e9 and 1e9")
  })
}

test "search refuses options that make no sense" with scenarios {
  (options, message) = each(
    ("--min-radius 8", "--min-radius is above --max-radius"),
    ("--max-radius 40.001", "--max-radius: must be above 0 and at most 40 meters"),
    ("--tolerance 0", "--tolerance: must be above 0 and at most 5 meters"),
    ("--tolerance 2.5", "--tolerance must be below --min-radius"),
    ("--min-holes 3", "--min-holes: must be at least 4, since any three holes lie on a circle"),
    ("--proposals 0", "--proposals must be at least 1"),
    ("--alike depth", "--alike needs --spread"),
    ("--same id --spread 0", "--spread needs --alike"),
    ("--alike x --spread -0.001", "--spread: must be 0 or more"),
  )

  with_tool(() => {
    expect run_command("search hut.csv {options}") == refused("{message} (see --help)")
  })
}

// A hole as it's written in the file, in tenths of a millimeter.
data Written { id: Text, x: Int, y: Int }

type Tenths = Decimal(4)

fn tenths(meters: Str) -> Int { Tenths.read(meters)?.units else panic("it's a number") }

fn any_file(step: Int, edit rng: random.Rng) -> List<Written> {
  (west, south) = rng.choice([(0, 0), (-6000, -6000), (4_510_000_000, 61_234_560_000)]) else (0, 0)
  List.filled_by(rng.between(30, 90), index => Written {
    id: "{rng.choice(["P", "Grube ü", "柱"]) else ""}{index}",
    x: west + step * rng.below(1200 / step),
    y: south + step * rng.below(1200 / step),
  })
}

// This reads only the file and the printed report. The houses are tiny, so that many holes are
// within a millimeter of a rim's edge.
test "the printed houses are true of the positions in the file" (seed: u64) with scenarios {
  var rng = random.new(seed)
  step = each(10, 1)  // With 1, the program has to round.
  holes = any_file(step, edit rng)
  file = "y,id,x\n"
    + holes.map(hole => "{Tenths.units(hole.y)},{hole.id},{Tenths.units(hole.x)}\n").join("")
  options = "--min-radius 0.03 --max-radius 0.05 --tolerance 0.004 --min-holes 4 --proposals 900"
    + each("", " --centimeters")
  with_tool(() => {
    (ranking, lists) = run_command("search - {options}", input: file).stdout.cut_text("north:\n")
    rows = ranking.lines().filter(line => line.starts_with("  ")).map(line => line.words().list())
    supports = (lists else panic("such a crowd has houses")).lines()
    expect rows.size == supports.size and rows.size > 0
    for rank, row in rows {
      (x, y, radius) = (tenths(row[2]), tenths(row[3]), tenths(row[4]))
      ids = supports[rank].trim().trim_prefix("{rank + 1}  ").split_text(", ")
      expect 300 <= radius <= 500 and row[5] == "{ids.size}"
      expect rank == 0 or tenths(row[1]) <= tenths(rows[rank - 1][1])
      expect ids.all(id => holes.any(hole => hole.id == id))

      // Rounding costs a millimeter of the tolerance, and moves a hole by under 0.8 more.
      surely = if step == 1 { 22 } else { 40 }
      for hole in holes {
        squared = (hole.x - x).pow(2) + (hole.y - y).pow(2)
        times = ids.count(id => id == hole.id)
        expect times <= Int((radius - 40).pow(2) <= squared <= (radius + 40).pow(2))
        expect times >= Int((radius - surely).pow(2) <= squared <= (radius + surely).pow(2))
      }
    }
  })
}

// Reads a list of ids as README.md describes it.
fn read_ids(list: Str) -> List<Text> {
  var ids = List<Text>(), rest = list
  loop {
    var id = ""
    if rest.strip_prefix("\"") is some(inside) {
      rest = inside
      while not rest.starts_with("\"") {
        if rest.strip_prefix(`\u{`) is some(escape) {
          (digits, some(after)) = escape.cut('}') else panic("it's closed")
          code = digits.parse_digits(16) else panic("it's hexadecimal")
          id.push_char(Char.of(u32(code)) else panic("it's a character"))
          rest = after
        } else {
          if rest.starts_with("\\") { rest = rest[1..] }
          character = rest.char_list()[0]
          id.push_char(character)
          rest = rest[character.utf8_size()..]
        }
      }

      rest = rest[1..]
    } else {
      id.add(rest.cut(',').0)
      rest = rest[id.size..]
    }

    ids.push(id)
    if rest.is_empty() { return ids }
    rest = rest.strip_prefix(", ") else panic("a comma follows an id")
  }
}

const awkward =
  ", \"\\u0\n\r\t\u{1b}\u{7f}\u{85}\u{a0}\u{61c}\u{200e}\u{202e}\u{2028}\u{fffd}\u{10fe80}ü柱"

test "the printed ids read back as those in the file" (seed: u64, anything: Text) with scenarios {
  var rng = random.new(seed)
  characters = awkward.char_list()
  posts = ["100,205", "104,203", "103,196", "97,196", "95,200", "96,203"]  // clockwise
  var file = "x,y,id\n", ids = List<Text>()
  for index, post in posts {
    var id = "{index}"
    for _ in 0..rng.below(4) { id.insert(0, "{rng.choice(characters) else 'a'}") }
    id.add(if index == 3 { anything } else { "" })
    for _ in 0..rng.below(3) { id.push_char(rng.choice(characters) else 'a') }

    // The space is trimmed off. Without it, an id could be refused as a ditto mark.
    file.add("{post},\" {id.replace("\"", "\"\"")}\"\n")
    ids.push(id.trim())
  }

  with_tool(() => {
    report = run_command("search - --proposals 60", input: file).stdout
    list = report.cut_text("north:\n   1  ").1?.strip_suffix("\n") else panic("it's a house")
    expect read_ids(list) == ids
    expect not list.char_list().any(character => character.is_unsafe_to_print())
  })
}

// A house that was rebuilt on the same spot.
const rebuilt = """
  id,x,y,Phase,Depth
  p1,11.4,24.8,early,0.2
  p2,13,24,late,0.6
  p3,14,23,early,0.2
  p4,14.8,21.4,late,0.6
  p5,14.8,18.6, early ,0.2
  p6,14,17,late,0.6
  p7,13,16,early,0.2
  p8,11.4,15.2,early,0.2
  p9,8.6,15.2,late,0.6
  p10,7,16,early,0.2
  p11,6,17,late,0.6
  p12,5.2,18.6,early,0.2
  p13,5.2,21.4,late,0.6
  p14,6,23,early,0.2
  p15,7,24,late,0.6
  p16,8.6,24.8,early,0.2
  """

test "--same lists a house and its rebuilding, each with the other's holes apart" with scenarios {
  expected = """
    Tried 2,000 circles among 16 holes, with seed 1.
    Radius 2.500 to 7.500 m, tolerance 0.150 m.
    A house's holes have the same phase.

    rank  score  center x  center y  radius  holes  misfit  phase
       1    8.8    10.000    20.000   5.000      9   0.000  early
       2    5.7    10.000    20.000   5.000      7   0.000   late

    Supporting holes, clockwise from north:
       1  p1, p3, p5, p7, p8, p10, p12, p14, p16
       2  p2, p4, p6, p9, p11, p13, p15

    Other holes on the rim, clockwise from north:
       1  p2, p4, p6, p9, p11, p13, p15
       2  p1, p3, p5, p7, p8, p10, p12, p14, p16

    """
  with_tool(() => {
    write_file("site.csv", rebuilt)
    expect run_command("search site.csv --same phase --proposals 2000")
      == CommandResult { stdout: expected }
  })
}

test "--alike merges houses that share a rim" with scenarios {
  expected = """
    Tried 2,000 circles among 16 holes, with seed 1.
    Radius 2.500 to 7.500 m, tolerance 0.150 m.
    A house's holes differ in depth by at most 0.000.

    rank  score  center x  center y  radius  holes  misfit           depth
       1    8.8    10.000    20.000   5.000      9   0.000  0.200 to 0.200

    Supporting holes, clockwise from north:
       1  p1, p3, p5, p7, p8, p10, p12, p14, p16

    Other holes on the rim, clockwise from north:
       1  p2, p4, p6, p9, p11, p13, p15

    """
  with_tool(() => {
    expect run_command("search - --alike depth --spread 0 --proposals 2000", input: rebuilt)
      == CommandResult { stdout: expected }
  })
}

test "an unrecorded text fits, and a house's text is quoted as an id is" with scenarios {
  input = """
    id,x,y,phase,depth
    p1,11.4,24.8,"IA, early",deep
    p3,14,23,,deep
    p4,14.8,21.4,Roman,deep
    p5,14.8,18.6,"IA, early",deep
    p7,13,16,-,deep
    p8,11.4,15.2,"IA, early",deep
    p10,7,16,Roman,deep
    p11,6,17,"IA, early",deep
    p13,5.2,21.4,?,deep
    p14,6,23,"IA, early",deep
    p16,8.6,24.8,Roman,deep
    """
  expected = """
    Tried 2,000 circles among 11 holes, with seed 1.
    Radius 2.500 to 7.500 m, tolerance 0.150 m.
    A house's holes have the same Phase.

    rank  score  center x  center y  radius  holes  misfit        Phase
       1    7.2    10.000    20.000   5.000      8   0.000  "IA, early"

    Supporting holes, clockwise from north:
       1  p1, p3, p5, p7, p8, p11, p13, p14

    Other holes on the rim, clockwise from north:
       1  p4, p10, p16

    """
  with_tool(() => {
    expect run_command("search - --same Phase --proposals 2000", input: input)
      == CommandResult { stdout: expected }
  })
}

test "a band runs from the least number, and includes its end" with scenarios {
  input = """
    id,x,y,phase,depth
    p1,11.4,24.8,,0.30
    p2,13,24,,0.401
    p3,14,23,,0.40
    p5,14.8,18.6,,0.3
    p6,14,17,,0.35
    p7,13,16,,0.401
    p8,11.4,15.2,,0.4004
    p10,7,16,,0.30
    p11,6,17,,0.38
    p12,5.2,18.6,,0.401
    p13,5.2,21.4,,0.4
    p15,7,24,,0.30
    """
  expected = """
    Tried 2,000 circles among 12 holes, with seed 1.
    Radius 2.500 to 7.500 m, tolerance 0.150 m.
    A house's holes differ in depth by at most 0.100.

    rank  score  center x  center y  radius  holes  misfit           depth
       1    8.8    10.000    20.000   5.000      9   0.000  0.300 to 0.400

    Supporting holes, clockwise from north:
       1  p1, p3, p5, p6, p8, p10, p11, p13, p15

    Other holes on the rim, clockwise from north:
       1  p2, p7, p12

    """
  with_tool(() => {
    expect run_command("search - --alike depth --spread 0.1 --proposals 2000", input: input)
      == CommandResult { stdout: expected }
  })
}

test "with both options --same comes first, and a house may have nothing recorded" with scenarios {
  input = """
    id,x,y,phase,depth
    a1,11.4,24.8,2,0.3
    a2,14,23,2,0.25
    a3,14.8,18.6,2,0.3
    a4,13,16,2,0.25
    a5,11.4,15.2,2,0.3
    a6,8.6,15.2,2,0.25
    a7,6,17,2,0.3
    a8,5.2,21.4,2,0.25
    a9,7,24,2,0.3
    b1,14.62,24.84,,
    b2,16.7,23.4,,
    b3,16.7,18.6,,
    b4,14.62,17.16,,
    b5,11.1,17.8,,
    b6,9.66,19.88,,
    b7,10.3,23.4,,
    """
  expected = """
    Tried 2,000 circles among 16 holes, with seed 1.
    Radius 2.500 to 7.500 m, tolerance 0.150 m.
    A house's holes have the same phase.
    A house's holes differ in depth by at most 0.050.

    rank  score  center x  center y  radius  holes  misfit  phase           depth
       1    5.6    10.000    20.000   5.000      9   0.000      2  0.250 to 0.300
       2    5.3    13.500    21.000   4.000      7   0.000      -               -

    Supporting holes, clockwise from north:
       1  a1, a2, a3, a4, a5, a6, a7, a8, a9
       2  b1, b2, b3, b4, b5, b6, b7

    """
  with_tool(() => {
    expect run_command(
      "search - --alike depth --spread 0.05 --same phase --proposals 2000",
      input: input,
    ) == CommandResult { stdout: expected }
  })
}

test "a house with no other holes is skipped, and the rest keep their ranks" with scenarios {
  far = "a,95,200,x,\nb,100,205,x,\nc,103,196,x,\nd,104,203,x,\ne,97,196,x,\nf,96,203,x,\n"
    + "g,100,195,x,\nh,105,200,x,\n"
  with_tool(() => {
    report = run_command("search - --same phase --proposals 900", input: "{rebuilt}\n{far}").stdout
    others = report.cut_text("Other holes on the rim, clockwise from north:\n").1 else ""
    expect others.lines().map(line => line.first_bytes(8)) == ["   1  p2", "   3  p1"]
  })
}

test "the heading names the columns, after any rounding, even if there's no house" with scenarios {
  expected = """
    Tried 0 circles among 1 hole, with seed 1.
    Radius 2.500 to 7.500 m, tolerance 0.150 m.
    Positions were rounded to the millimeter, so 1 mm was taken off the tolerance.
    A house's holes have the same Z.
    A house's holes differ in z by at most 12.000.

    No ring of 6 or more holes was found.

    """
  with_tool(() => {
    expect run_command("search - --same Z --alike z --spread 12", input: "x,y,z\n0.0001,0,1")
      == CommandResult { stdout: expected }
  })
}

test "search refuses columns that it can't use" with scenarios {
  input = "id,x,y,depth\na,0,0,0.3\nb,1,0,deep\n"
  with_tool(() => {
    expect run_command("search - --alike depth --spread 0.1", input: input)
      == refused("line 3: depth isn't a number between -1e9 and 1e9")
    expect run_command("search - --same phase", input: input)
      == refused("line 1: the header has no column named phase")
  })
}

test "--centimeters gives the center and the radius two decimals" with scenarios {
  input = """
    id,x,y
    p1,11.523,25.256
    p2,14.123,23.456
    p3,14.923,19.056
    p4,13.123,16.456
    p5,11.523,15.656
    p6,7.123,16.456
    p7,5.323,19.056
    p8,6.123,23.456
    p9,8.723,25.256
    """
  expected = """
    Tried 2,000 circles among 9 holes, with seed 1.
    Radius 2.500 to 7.500 m, tolerance 0.150 m.

    rank  score  center x  center y  radius  holes  misfit
       1    8.8     10.12     20.46    5.00      9   0.000

    Supporting holes, clockwise from north:
       1  p1, p2, p3, p4, p5, p6, p7, p8, p9

    """
  with_tool(() => {
    expect run_command("search - --proposals 2000 --centimeters", input: input)
      == CommandResult { stdout: expected }
  })
}

test "--centimeters takes halves away from zero" with scenarios {
  input = """
    id,x,y
    p1,11.532,-15.631
    p2,14.145,-17.440
    p3,14.949,-21.862
    p4,13.140,-24.475
    p5,11.532,-25.279
    p6,7.110,-24.475
    p7,5.301,-21.862
    p8,6.105,-17.440
    p9,8.718,-15.631
    """
  expected = """
    Tried 2,000 circles among 9 holes, with seed 1.
    Radius 2.500 to 7.500 m, tolerance 0.150 m.

    rank  score  center x  center y  radius  holes  misfit
       1    8.8     10.13    -20.46    5.03      9   0.000

    Supporting holes, clockwise from north:
       1  p1, p2, p3, p4, p5, p6, p7, p8, p9

    """
  with_tool(() => {
    expect run_command("search - --proposals 2000 --centimeters", input: input)
      == CommandResult { stdout: expected }
  })
}

// A house whose center is 4 mm west of zero.
const near_zero = """
  id,x,y
  p1,1.389,14.771
  p2,3.976,12.980
  p3,4.772,8.602
  p4,2.981,6.015
  p5,1.389,5.219
  p6,-2.989,6.015
  p7,-4.780,8.602
  p8,-3.984,12.980
  p9,-1.397,14.771
  """

test "a number that rounds to zero has no minus sign" with scenarios {
  expected = """
    Tried 2,000 circles among 9 holes, with seed 1.
    Radius 2.500 to 7.500 m, tolerance 0.150 m.

    rank  score  center x  center y  radius  holes  misfit
       1    8.8      0.00     10.00    4.98      9   0.000

    Supporting holes, clockwise from north:
       1  p1, p2, p3, p4, p5, p6, p7, p8, p9

    """
  with_tool(() => {
    expect run_command("search - --proposals 2000 --centimeters", input: near_zero)
      == CommandResult { stdout: expected }
  })
}

test "rounded columns are as wide as their widest cell" with scenarios {
  input = """
    id,x,y
    a1,451236.254,6123462.568
    a2,451239.387,6123460.399
    a3,451240.351,6123455.097
    a4,451238.182,6123451.964
    a5,451236.254,6123451.000
    a6,451230.952,6123451.964
    a7,451228.783,6123455.097
    a8,451229.747,6123460.399
    a9,451232.880,6123462.568
    b1,451302.096,6123472.811
    b2,451303.356,6123470.991
    b3,451302.796,6123467.911
    b4,451299.016,6123466.651
    b5,451297.196,6123467.911
    b6,451296.636,6123470.991
    b7,451297.896,6123472.811
    """
  expected = """
    Tried 2,000 circles among 16 holes, with seed 1.
    Radius 2.500 to 7.500 m, tolerance 0.150 m.

    rank  score   center x    center y  radius  holes  misfit
       1    9.3  451234.57  6123456.78    6.03      9   0.000
       2    5.1  451300.00  6123470.01    3.50      7   0.000

    Supporting holes, clockwise from north:
       1  a1, a2, a3, a4, a5, a6, a7, a8, a9
       2  b1, b2, b3, b4, b5, b6, b7

    """
  with_tool(() => {
    expect run_command("search - --proposals 2000 --centimeters", input: input)
      == CommandResult { stdout: expected }
  })
}

test "--centimeters leaves the heading and the --alike column alone" with scenarios {
  input = """
    id,x,y,phase,depth
    p1,11.548,25.324,early,0.384
    p2,14.187,23.497,early,0.384
    p3,14.999,19.031,early,0.384
    p4,14.187,17.407,early,0.6
    p5,13.172,16.392,early,0.384
    p6,11.548,15.580,early,0.305
    p7,7.082,16.392,early,0.305
    p8,5.255,19.031,early,0.305
    p9,6.067,23.497,early,0.305
    p10,8.706,25.324,early,0.305
    """
  expected = """
    Tried 2,000 circles among 10 holes, with seed 1.
    Radius 2.500 to 7.500 m, tolerance 0.150 m.
    A house's holes have the same phase.
    A house's holes differ in depth by at most 0.125.

    rank  score  center x  center y  radius  holes  misfit  phase           depth
       1    8.8     10.13     20.45    5.08      9   0.000  early  0.305 to 0.384

    Supporting holes, clockwise from north:
       1  p1, p2, p3, p5, p6, p7, p8, p9, p10

    Other holes on the rim, clockwise from north:
       1  p4

    """
  with_tool(() => {
    expect run_command(
      "search - --proposals 2000 --same phase --alike depth --spread 0.125 --centimeters",
      input: input,
    ) == CommandResult { stdout: expected }
  })
}

test "without --centimeters, nothing is rounded" with scenarios {
  expected = """
    Tried 2,000 circles among 9 holes, with seed 1.
    Radius 2.500 to 7.500 m, tolerance 0.150 m.

    rank  score  center x  center y  radius  holes  misfit
       1    8.8    -0.004     9.995   4.975      9   0.000

    Supporting holes, clockwise from north:
       1  p1, p2, p3, p4, p5, p6, p7, p8, p9

    """
  with_tool(() => {
    expect run_command("search - --proposals 2000", input: near_zero)
      == CommandResult { stdout: expected }
  })
}

test "only search takes --centimeters, and with no value" with scenarios {
  with_tool(() => {
    expect run_command("search --help").stdout.contains("--centimeters")
    for command in ["sample --centimeters", "search hut.csv --centimeters=2"] {
      answer = run_command(command)
      expect answer.exit_code == 2
        and answer.stdout == ""
        and answer.stderr.contains("--centimeters")
    }
  })
}

test "a house that rounding would part from its holes stays in millimeters" with scenarios {
  input = near_zero + hut.trim_prefix("id,x,y")
  expected = """
    Tried 1,000 circles among 16 holes, with seed 1.
    Radius 2.500 to 7.500 m, tolerance 0.003 m.

    rank  score  center x  center y  radius  holes  misfit
       1   18.9    -0.004     9.995   4.975      9   0.000
       2    8.8    100.00    200.00    5.00      6   0.000

    House 1 isn't rounded, since that would change the holes on its rim or put its radius out of range.

    Supporting holes, clockwise from north:
       1  p1, p2, p3, p4, p5, p6, p7, p8, p9
       2  north, ne, se, sw, west, nw

    """
  with_tool(() => {
    expect run_command("search - --tolerance 0.003 --proposals 1000 --centimeters", input: input)
      == CommandResult { stdout: expected }
  })
}

// Twelve posts, and eight strays that make a small dig around them.
const small_dig = """
  id,x,y
  p1,10.609,24.963
  p2,13.009,23.993
  p3,14.603,21.954
  p4,14.963,19.391
  p5,13.993,16.991
  p6,11.954,15.397
  p7,9.391,15.037
  p8,6.991,16.007
  p9,5.397,18.046
  p10,5.037,20.609
  p11,6.007,23.009
  p12,8.046,24.603
  s1,10.000,27.500
  s2,17.500,20.000
  s3,10.000,12.500
  s4,2.500,20.000
  s5,11.000,22.000
  s6,8.000,20.500
  s7,10.500,18.500
  s8,12.400,19.700
  """

test "on a small dig, the strays stand for those that weren't dug up" with scenarios {
  expected = """
    Tried 20,000 circles among 20 holes, with seed 1.
    Radius 2.500 to 7.500 m, tolerance 0.150 m.

    rank  score  center x  center y  radius  holes  misfit
       1    9.7    10.000    20.000   5.000     12   0.000

    Supporting holes, clockwise from north:
       1  p1, p2, p3, p4, p5, p6, p7, p8, p9, p10, p11, p12

    """
  with_tool(() => {
    expect run_command("search - --proposals 20000 --top 1", input: small_dig)
      == CommandResult { stdout: expected }
  })
}

test "holes that don't fit a house still show how far the dig goes" with scenarios {
  input = "id,x,y,phase\n"
    + small_dig.lines()[1..].map(line => "{line},early\n").join("")
    + "r1,10.000,50.000,Roman\nr2,40.000,20.000,Roman\n"
    + "r3,10.000,-10.000,Roman\nr4,-20.000,20.000,Roman\n"
  expected = """
    Tried 20,000 circles among 24 holes, with seed 1.
    Radius 2.500 to 7.500 m, tolerance 0.150 m.
    A house's holes have the same phase.

    rank  score  center x  center y  radius  holes  misfit  phase
       1   11.7    10.000    20.000   5.000     12   0.000  early

    Supporting holes, clockwise from north:
       1  p1, p2, p3, p4, p5, p6, p7, p8, p9, p10, p11, p12

    """
  with_tool(() => {
    expect run_command("search - --proposals 20000 --top 1 --same phase", input: input)
      == CommandResult { stdout: expected }
  })
}

test "strays off the rim don't shift a house's circle" with scenarios {
  posts = """
    s0,15.000,20.000
    s1,15.782,19.938
    s2,16.545,19.755
    s3,17.270,19.455
    s4,17.939,19.045
    s5,18.536,18.536
    s6,19.045,17.939
    s7,19.455,17.270
    s8,19.755,16.545
    s9,19.938,15.782
    s10,20.000,15.000
    s11,19.938,14.218
    s12,19.755,13.455
    s13,19.455,12.730
    s14,19.045,12.061
    s15,18.536,11.464
    s16,17.939,10.955
    s17,17.270,10.545
    s18,16.545,10.245
    s19,15.782,10.062
    s20,15.000,10.000
    s21,14.218,10.062
    s22,13.455,10.245
    s23,12.730,10.545
    s24,12.061,10.955
    s25,11.464,11.464
    s26,10.955,12.061
    s27,10.545,12.730
    s28,10.245,13.455
    s29,10.062,14.218
    s30,10.000,15.000
    s31,10.062,15.782
    s32,10.245,16.545
    s33,10.545,17.270
    s34,10.955,17.939
    s35,11.464,18.536
    s36,12.061,19.045
    s37,12.730,19.455
    s38,13.455,19.755
    s39,14.218,19.938
    """
  ranking = """
    Tried 500,000 circles among 140 holes, with seed 1.
    Radius 2.500 to 7.500 m, tolerance 0.150 m.

    rank  score  center x  center y  radius  holes  misfit
       1   27.6    15.000    15.000   5.000     40   0.000

    Supporting holes, clockwise from north:
    """
  ids = List.filled_by(40, index => "s{index}").join(", ")
  with_tool(() => {
    strays = run_command("sample --holes 100 --rings 0 --width 30 --seed 5").stdout
    expect run_command("search - --top 1", input: strays + posts)
      == CommandResult { stdout: "{ranking}\n   1  {ids}\n" }
  })
}

test "a slightly oval ring is one house" with scenarios {
  input = """
    id,x,y
    p1,10.690,24.740
    p2,11.970,24.440
    p3,13.140,23.820
    p4,14.140,22.890
    p5,14.820,21.840
    p6,15.160,20.650
    p7,15.180,19.370
    p8,14.820,18.180
    p9,14.150,17.050
    p10,13.190,16.180
    p11,11.970,15.570
    p12,10.700,15.270
    p13,9.310,15.260
    p14,7.980,15.590
    p15,6.820,16.190
    p16,5.850,17.050
    p17,5.170,18.170
    p18,4.850,19.390
    p19,4.870,20.620
    p20,5.220,21.820
    p21,5.900,22.910
    p22,6.860,23.800
    p23,8.010,24.440
    p24,9.290,24.730
    """
  expected = """
    Tried 500,000 circles among 24 holes, with seed 1.
    Radius 2.500 to 7.500 m, tolerance 0.150 m.

    rank  score  center x  center y  radius  holes  misfit
       1   14.9    10.011    19.789   5.110     18   0.086

    Supporting holes, clockwise from north:
       1  p1, p2, p3, p4, p5, p6, p7, p8, p9, p16, p17, p18, p19, p20, p21, p22, p23, p24

    """
  with_tool(() => {
    expect run_command("search -", input: input) == CommandResult { stdout: expected }
  })
}

test "a ring with deeper posts on one side is one house" with scenarios {
  input = """
    x,y,depth
    0.51,5.05,0.6
    1.8,4.74,0.6
    2.88,4.0,0.6
    3.82,3.12,0.6
    4.61,2.08,0.6
    4.97,0.81,0.6
    5.0,-0.5,0.6
    4.65,-1.76,0.6
    4.07,-2.93,0.6
    3.18,-3.88,0.6
    2.06,-4.57,0.2
    0.8,-4.88,0.2
    -0.5,-4.96,0.2
    -1.76,-4.66,0.2
    -2.94,-4.09,0.2
    -3.93,-3.22,0.2
    -4.62,-2.08,0.2
    -4.94,-0.81,0.2
    -4.97,0.5,0.2
    -4.64,1.76,0.2
    -4.0,2.88,0.2
    -3.12,3.81,0.2
    -2.05,4.55,0.2
    -0.8,4.91,0.2
    """
  expected = """
    Tried 500,000 circles among 24 holes, with seed 1.
    Radius 2.500 to 7.500 m, tolerance 0.150 m.
    A house's holes differ in depth by at most 0.100.

    rank  score  center x  center y  radius  holes  misfit           depth
       1   17.1    -0.041    -0.036   4.966     14   0.037  0.200 to 0.200

    Supporting holes, clockwise from north:
       1  12, 13, 14, 15, 16, 17, 18, 19, 20, 21, 22, 23, 24, 25

    Other holes on the rim, clockwise from north:
       1  2, 4, 5, 6, 7, 8, 9, 10, 11

    """
  with_tool(() => {
    expect run_command("search - --alike depth --spread 0.1", input: input)
      == CommandResult { stdout: expected }
  })
}

test "a house that was rebuilt nearby, with posts all around, is still listed" with scenarios {
  input = """
    id,x,y
    a1,11.873,24.636
    a2,13.940,23.078
    a3,14.951,20.696
    a4,14.636,18.127
    a5,13.078,16.060
    a6,10.696,15.049
    a7,8.127,15.364
    a8,6.060,16.922
    a9,5.049,19.304
    a10,5.364,21.873
    a11,6.922,23.940
    a12,9.304,24.951
    b1,13.830,24.014
    b2,14.988,21.149
    b3,14.240,18.150
    b4,11.873,16.164
    b5,8.790,15.949
    b6,6.170,17.586
    b7,5.012,20.451
    b8,5.760,23.450
    b9,8.127,25.436
    b10,11.210,25.651
    """
  expected = """
    Tried 20,000 circles among 22 holes, with seed 1.
    Radius 2.500 to 7.500 m, tolerance 0.150 m.

    rank  score  center x  center y  radius  holes  misfit
       1   10.2    10.014    20.004   5.009     14   0.029
       2    7.0     9.969    20.792   5.010     12   0.045

    Supporting holes, clockwise from north:
       1  a1, a2, b2, a3, a4, a5, a6, a7, a8, a9, b7, a10, a11, a12
       2  b10, b1, b2, a3, b3, b4, b5, b6, a9, b7, b8, b9

    """
  with_tool(() => {
    expect run_command("search - --proposals 20000 --top 2", input: input)
      == CommandResult { stdout: expected }
  })
}

test "a plain ring of six posts is found" with scenarios {
  input = """
    x,y
    0.507,5.049
    4.487,2.023
    4.090,-2.942
    -0.494,-4.921
    -4.629,-2.087
    -3.996,2.875
    """
  expected = """
    Tried 500,000 circles among 6 holes, with seed 1.
    Radius 2.500 to 7.500 m, tolerance 0.150 m.

    rank  score  center x  center y  radius  holes  misfit
       1    3.7    -0.012    -0.001   4.997      6   0.068

    Supporting holes, clockwise from north:
       1  2, 3, 4, 5, 6, 7

    """
  with_tool(() => {
    expect run_command("search -", input: input) == CommandResult { stdout: expected }
  })
}

test "ditto marks are refused, so that they can't swallow rows" with scenarios {
  input = """
    id,x,y,fill
    p1,11.4,24.8,silt
    p2,13,24,"
    p3,14,23,clay
    p4,14.8,21.4,clay
    p5,14.8,18.6,"
    p6,14,17,silt
    p7,13,16,clay
    p8,11.4,15.2,silt
    p9,8.6,15.2,clay
    p10,7,16,silt
    """
  with_tool(() => {
    expect run_command("search -", input: input)
      == refused("line 3: a quote isn't closed on this line. Is it a ditto mark?")
  })
}
