// The options --same and --alike.
import server/scenarios { CommandResult, run_command, write_file }
import ../main { expect_report, with_tool }
import ./sites

test "--same lists a house and its rebuilding, each with the other's holes apart" with scenarios {
  expected = """
    Tried 2,000 circles among 16 holes, with seed 1.
    Radius 2.500 to 7.500 m, tolerance 0.150 m.
    A house's holes have the same phase.

    rank  score  center x  center y  radius  holes  misfit  phase
       1    8.8    10.000    20.000   5.000      9   0.000  early
       2    5.7    10.000    20.000   5.000      7   0.000   late

    Supporting holes, clockwise from north:
       1  p1, p3, p5, p7, p8, p10, p12, p14, p16
       2  p2, p4, p6, p9, p11, p13, p15

    Other holes on the rim, clockwise from north:
       1  p2, p4, p6, p9, p11, p13, p15
       2  p1, p3, p5, p7, p8, p10, p12, p14, p16

    """
  with_tool(() => {
    write_file("site.csv", sites.rebuilt)
    expect run_command("search site.csv --same phase --proposals 2000")
      == CommandResult { stdout: expected }
  })
}

test "--alike merges houses that share a rim" with scenarios {
  expected = """
    Tried 2,000 circles among 16 holes, with seed 1.
    Radius 2.500 to 7.500 m, tolerance 0.150 m.
    A house's holes differ in depth by at most 0.000.

    rank  score  center x  center y  radius  holes  misfit           depth
       1    8.8    10.000    20.000   5.000      9   0.000  0.200 to 0.200

    Supporting holes, clockwise from north:
       1  p1, p3, p5, p7, p8, p10, p12, p14, p16

    Other holes on the rim, clockwise from north:
       1  p2, p4, p6, p9, p11, p13, p15

    """
  expect_report(sites.rebuilt, "--alike depth --spread 0 --proposals 2000", expected)
}

test "an unrecorded text fits, and a house's text is quoted as an id is" with scenarios {
  expected = """
    Tried 2,000 circles among 11 holes, with seed 1.
    Radius 2.500 to 7.500 m, tolerance 0.150 m.
    A house's holes have the same Phase.

    rank  score  center x  center y  radius  holes  misfit        Phase
       1    7.2    10.000    20.000   5.000      8   0.000  "IA, early"

    Supporting holes, clockwise from north:
       1  p1, p3, p5, p7, p8, p11, p13, p14

    Other holes on the rim, clockwise from north:
       1  p4, p10, p16

    """
  expect_report(sites.partly_phased, "--same Phase --proposals 2000", expected)
}

test "a band runs from the least number, and includes its end" with scenarios {
  expected = """
    Tried 2,000 circles among 12 holes, with seed 1.
    Radius 2.500 to 7.500 m, tolerance 0.150 m.
    A house's holes differ in depth by at most 0.100.

    rank  score  center x  center y  radius  holes  misfit           depth
       1    8.8    10.000    20.000   5.000      9   0.000  0.300 to 0.400

    Supporting holes, clockwise from north:
       1  p1, p3, p5, p6, p8, p10, p11, p13, p15

    Other holes on the rim, clockwise from north:
       1  p2, p7, p12

    """
  expect_report(sites.band_edges, "--alike depth --spread 0.1 --proposals 2000", expected)
}

test "with both options --same comes first, and a house may have nothing recorded" with scenarios {
  expected = """
    Tried 2,000 circles among 16 holes, with seed 1.
    Radius 2.500 to 7.500 m, tolerance 0.150 m.
    A house's holes have the same phase.
    A house's holes differ in depth by at most 0.050.

    rank  score  center x  center y  radius  holes  misfit  phase           depth
       1    5.6    10.000    20.000   5.000      9   0.000      2  0.250 to 0.300
       2    5.3    13.500    21.000   4.000      7   0.000      -               -

    Supporting holes, clockwise from north:
       1  a1, a2, a3, a4, a5, a6, a7, a8, a9
       2  b1, b2, b3, b4, b5, b6, b7

    """
  expect_report(
    sites.recorded_and_blank,
    "--alike depth --spread 0.05 --same phase --proposals 2000",
    expected,
  )
}

test "a house with no other holes is skipped, and the rest keep their ranks" with scenarios {
  far = "a,95,200,x,\nb,100,205,x,\nc,103,196,x,\nd,104,203,x,\ne,97,196,x,\nf,96,203,x,\n"
    + "g,100,195,x,\nh,105,200,x,\n"
  with_tool(() => {
    report =
      run_command("search - --same phase --proposals 900", input: "{sites.rebuilt}\n{far}").stdout
    others = report.cut_text("Other holes on the rim, clockwise from north:\n").1 else ""
    expect others.lines().map(line => line.first_bytes(8)) == ["   1  p2", "   3  p1"]
  })
}

test "the heading names the columns, after any rounding, even if there's no house" with scenarios {
  expected = """
    Tried 0 circles among 1 hole, with seed 1.
    Radius 2.500 to 7.500 m, tolerance 0.150 m.
    Positions were rounded to the millimeter, so 1 mm was taken off the tolerance.
    A house's holes have the same Z.
    A house's holes differ in z by at most 12.000.

    No ring of 6 or more holes was found.

    """
  expect_report("x,y,z\n0.0001,0,1", "--same Z --alike z --spread 12", expected)
}
