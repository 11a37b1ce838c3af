// How a house is found, fitted and scored.
import math { tau }
import server/scenarios { CommandResult, run_command }
import ../helpers { at, point_toward }
import ../main { expect_report, with_tool }
import ../meters
import ./sites

test "a plain ring of six posts is found" with scenarios {
  expected = """
    Tried 500,000 circles among 6 holes, with seed 1.
    Radius 2.500 to 7.500 m, tolerance 0.150 m.

    rank  score  center x  center y  radius  holes  misfit
       1    3.7    -0.012    -0.001   4.997      6   0.068

    Supporting holes, clockwise from north:
       1  2, 3, 4, 5, 6, 7

    """
  expect_report(sites.rough_six, "", expected)
}

test "so it is under --same, with holes of other phases inside it" with scenarios {
  expected = """
    Tried 2,000 circles among 9 holes, with seed 1.
    Radius 2.500 to 7.500 m, tolerance 0.150 m.
    A house's holes have the same phase.

    rank  score  center x  center y  radius  holes  misfit  phase
       1    3.7    -0.012    -0.001   4.997      6   0.068  early

    Supporting holes, clockwise from north:
       1  p1, p2, p3, p4, p5, p6

    """
  expect_report(sites.rough_six_among_strays, "--same phase --proposals 2000", expected)
}

test "so it is with a wide range, and a note that spans lines doesn't upset its ids"
    with scenarios {
  expected = """
    Tried 2,000 circles among 6 holes, with seed 1.
    Radius 2.500 to 20.000 m, tolerance 0.150 m.

    rank  score  center x  center y  radius  holes  misfit
       1    3.7    -0.012    -0.001   4.997      6   0.068

    Supporting holes, clockwise from north:
       1  2, 3, 5, 6, 7, 8

    """
  expect_report(sites.rough_six_with_notes, "--max-radius 20 --proposals 2000", expected)
}

test "strays off the rim don't shift a house's circle" with scenarios {
  posts = List.filled_by(40, index => {
    post = point_toward(at(15_000, 15_000), tau * F64(index) / 40.0, 5000.0)
    "s{index},{meters.text(post.x)},{meters.text(post.y)}"
  })

  ranking = """
    Tried 500,000 circles among 140 holes, with seed 1.
    Radius 2.500 to 7.500 m, tolerance 0.150 m.

    rank  score  center x  center y  radius  holes  misfit
       1   27.6    15.000    15.000   5.000     40   0.000

    Supporting holes, clockwise from north:
    """
  ids = List.filled_by(40, index => "s{index}").join(", ")
  with_tool(() => {
    strays = run_command("sample --holes 100 --rings 0 --width 30 --seed 5").stdout
    expect run_command("search - --top 1", input: strays + posts.join("\n"))
      == CommandResult { stdout: "{ranking}\n   1  {ids}\n" }
  })
}

test "on a small dig, the strays stand for those that weren't dug up" with scenarios {
  expected = """
    Tried 20,000 circles among 20 holes, with seed 1.
    Radius 2.500 to 7.500 m, tolerance 0.150 m.

    rank  score  center x  center y  radius  holes  misfit
       1    9.7    10.000    20.000   5.000     12   0.000

    Supporting holes, clockwise from north:
       1  p1, p2, p3, p4, p5, p6, p7, p8, p9, p10, p11, p12

    """
  expect_report(sites.small_dig, "--proposals 20000 --top 1", expected)
}

test "holes that don't fit a house still show how far the dig goes" with scenarios {
  input = "id,x,y,phase\n"
    + sites.small_dig.lines()[1..].map(line => "{line},early\n").join("")
    + "r1,10.000,50.000,Roman\nr2,40.000,20.000,Roman\n"
    + "r3,10.000,-10.000,Roman\nr4,-20.000,20.000,Roman\n"
  expected = """
    Tried 20,000 circles among 24 holes, with seed 1.
    Radius 2.500 to 7.500 m, tolerance 0.150 m.
    A house's holes have the same phase.

    rank  score  center x  center y  radius  holes  misfit  phase
       1   11.7    10.000    20.000   5.000     12   0.000  early

    Supporting holes, clockwise from north:
       1  p1, p2, p3, p4, p5, p6, p7, p8, p9, p10, p11, p12

    """
  expect_report(input, "--proposals 20000 --top 1 --same phase", expected)
}
