// These tests run the real main on a simulated machine. Those on each topic are in commands/.
import server/scenarios { CommandResult, run_command }
import ./commands/sites

pub fn with_tool(scene: fn()) {
  scenarios.run(main, autostart: false, files: [("hut.csv", sites.hut)], scene)
}

// Expects a search of the file to print just this report.
pub fn expect_report(file: Str, options: Str, report: Str) {
  with_tool(() => {
    expect run_command("search - {options}", input: file) == CommandResult { stdout: report }
  })
}

pub fn refused(message: Str) -> CommandResult {
  CommandResult { exit_code: 2, stderr: "roundhouses: {message}\n" }
}

test "search reports a house from a file or from standard input" with scenarios {
  expected = """
    Tried 100 circles among 7 holes, with seed 1.
    Radius 4.000 to 6.000 m, tolerance 0.150 m.

    rank  score  center x  center y  radius  holes  misfit
       1    3.5   100.000   200.000   5.000      6   0.000

    Supporting holes, clockwise from north:
       1  north, ne, se, sw, west, nw

    """
  options = "--min-radius 4 --max-radius 6 --proposals 100"
  with_tool(() => {
    expect run_command("search hut.csv {options}") == CommandResult { stdout: expected }
    expect run_command("search - {options}", input: sites.hut) == CommandResult { stdout: expected }
  })
}

test "finding no house is not an error" with scenarios {
  expected = """
    Tried 0 circles among 0 holes, with seed 9.
    Radius 2.500 to 7.500 m, tolerance 0.150 m.

    No ring of 6 or more holes was found.

    """
  expect_report("x,y\n", "--seed 9", expected)
}

test "sample prints a site that depends on the seed" with scenarios {
  with_tool(() => {
    first = run_command("sample --holes 50 --rings 1")
    expect first.exit_code == 0 and first.stdout.lines().size == 51
    expect run_command("sample --holes 50 --rings 1 --seed 1") == first
    expect run_command("sample --holes 50 --rings 1 --seed 2") != first
  })
}
