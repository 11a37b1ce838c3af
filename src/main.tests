// These tests run the real main on a simulated machine.
import server/scenarios { CommandResult, run_command }

// Six posts that are exactly 5 m from (100, 200), and a stray hole.
const hut = """
  id,x,y
  west,95,200
  north,100,205
  stray,101,201
  se,103,196
  ne,104,203
  sw,97,196
  nw,96,203
  """

fn with_tool(scene: fn()) {
  scenarios.run(main, autostart: false, files: [("hut.csv", hut)], scene)
}

fn refused(message: Str) -> CommandResult {
  CommandResult { exit_code: 2, stderr: "roundhouses: {message}\n" }
}

test "sample prints a site that depends on the seed" with scenarios {
  with_tool(() => {
    first = run_command("sample --holes 50 --rings 1")
    expect first.exit_code == 0 and first.stdout.lines().size == 51
    expect run_command("sample --holes 50 --rings 1 --seed 1") == first
    expect run_command("sample --holes 50 --rings 1 --seed 2") != first
  })
}

test "sample refuses a site that can't hold its rings" with scenarios {
  with_tool(() => {
    expect run_command("sample --holes 5")
      == refused("--holes is too few for the posts of that many rings")
    narrow = run_command("sample --width 14.999")
    expect narrow.exit_code == 2 and narrow.stderr.contains("--width must be from 15")
  })
}

test "search reports a house from a file or from standard input" with scenarios {
  expected = """
    Tried 100 circles among 7 holes, with seed 1.
    Radius 4.000 to 6.000 m, tolerance 0.150 m.

    rank  score  center x  center y  radius  holes  misfit
       1    4.0   100.000   200.000   5.000      6   0.000

    Supporting holes, clockwise from north:
       1  north, ne, se, sw, west, nw

    """
  options = "--min-radius 4 --max-radius 6 --proposals 100"
  with_tool(() => {
    expect run_command("search hut.csv {options}") == CommandResult { stdout: expected }
    expect run_command("search - {options}", input: hut) == CommandResult { stdout: expected }
  })
}

test "finding no house is not an error" with scenarios {
  expected = """
    Tried 0 circles among 0 holes, with seed 9.
    Radius 2.500 to 7.500 m, tolerance 0.150 m.

    No ring of 6 or more holes was found.

    """
  with_tool(() => {
    expect run_command("search - --seed 9", input: "x,y\n") == CommandResult { stdout: expected }
  })
}

test "a hole that only rounding would bring within the tolerance isn't listed" with scenarios {
  command = "search - --min-radius 5 --max-radius 5 --tolerance 0.001 --proposals 300"
  with_tool(() => {
    expect run_command(command, input: hut + "\neast,105.001,200").stdout.contains("east")
    rounded = run_command(command, input: hut + "\neast,105.0014,200").stdout
    expect rounded.contains("1 mm was taken off the tolerance")
    expect rounded.contains("   1  north, ne, se, sw, west, nw\n")
  })
}

test "an id can't send control codes to the terminal" with scenarios {
  with_tool(() => {
    report =
      run_command("search - --proposals 100", input: hut.replace("west", "w\u{1b}[2J")).stdout
    expect report.contains("sw, w\u{fffd}[2J, nw")
  })
}

test "search refuses input that it can't read" with scenarios {
  with_tool(() => {
    expect run_command("search gone.csv") == refused("\"gone.csv\": no such file or folder")
    expect run_command("search -", input: [0xff]) == refused("the site isn't UTF-8 text")
    expect run_command("search -", input: "x,y\n1,two")
      == refused("line 2: y isn't a number of meters between -1e9 and 1e9")
  })
}

test "search refuses options that make no sense" with scenarios {
  (options, message) = each(
    ("--min-radius 8", "--min-radius is above --max-radius"),
    ("--max-radius 40.001", "--max-radius: must be above 0 and at most 40 meters"),
    ("--tolerance 0", "--tolerance: must be above 0 and at most 5 meters"),
    ("--tolerance 2.5", "--tolerance must be below --min-radius"),
    ("--min-holes 3", "--min-holes: must be at least 4, since any three holes lie on a circle"),
    ("--proposals 0", "--proposals must be at least 1"),
  )

  with_tool(() => {
    expect run_command("search hut.csv {options}") == refused("{message} (see --help)")
  })
}
