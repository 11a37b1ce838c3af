// The option --centimeters.
import server/scenarios
import ../main { expect_report }
import ./sites

test "--centimeters gives the center and the radius two decimals" with scenarios {
  expected = """
    Tried 2,000 circles among 9 holes, with seed 1.
    Radius 2.500 to 7.500 m, tolerance 0.150 m.

    rank  score  center x  center y  radius  holes  misfit
       1    8.8     10.12     20.46    5.00      9   0.000

    Supporting holes, clockwise from north:
       1  p1, p2, p3, p4, p5, p6, p7, p8, p9

    """
  expect_report(sites.off_centimeter, "--proposals 2000 --centimeters", expected)
}

test "without --centimeters, nothing is rounded" with scenarios {
  expected = """
    Tried 2,000 circles among 9 holes, with seed 1.
    Radius 2.500 to 7.500 m, tolerance 0.150 m.

    rank  score  center x  center y  radius  holes  misfit
       1    8.8    -0.004     9.995   4.975      9   0.000

    Supporting holes, clockwise from north:
       1  p1, p2, p3, p4, p5, p6, p7, p8, p9

    """
  expect_report(sites.near_zero, "--proposals 2000", expected)
}

test "--centimeters takes halves away from zero" with scenarios {
  expected = """
    Tried 2,000 circles among 9 holes, with seed 1.
    Radius 2.500 to 7.500 m, tolerance 0.150 m.

    rank  score  center x  center y  radius  holes  misfit
       1    8.8     10.13    -20.46    5.03      9   0.000

    Supporting holes, clockwise from north:
       1  p1, p2, p3, p4, p5, p6, p7, p8, p9

    """
  expect_report(sites.on_half_centimeters, "--proposals 2000 --centimeters", expected)
}

test "a number that rounds to zero has no minus sign" with scenarios {
  expected = """
    Tried 2,000 circles among 9 holes, with seed 1.
    Radius 2.500 to 7.500 m, tolerance 0.150 m.

    rank  score  center x  center y  radius  holes  misfit
       1    8.8      0.00     10.00    4.98      9   0.000

    Supporting holes, clockwise from north:
       1  p1, p2, p3, p4, p5, p6, p7, p8, p9

    """
  expect_report(sites.near_zero, "--proposals 2000 --centimeters", expected)
}

test "rounded columns are as wide as their widest cell" with scenarios {
  expected = """
    Tried 2,000 circles among 16 holes, with seed 1.
    Radius 2.500 to 7.500 m, tolerance 0.150 m.

    rank  score   center x    center y  radius  holes  misfit
       1    9.3  451234.57  6123456.78    6.03      9   0.000
       2    5.1  451300.00  6123470.01    3.50      7   0.000

    Supporting holes, clockwise from north:
       1  a1, a2, a3, a4, a5, a6, a7, a8, a9
       2  b1, b2, b3, b4, b5, b6, b7

    """
  expect_report(sites.national_grid, "--proposals 2000 --centimeters", expected)
}

test "--centimeters leaves the heading and the --alike column alone" with scenarios {
  expected = """
    Tried 2,000 circles among 10 holes, with seed 1.
    Radius 2.500 to 7.500 m, tolerance 0.150 m.
    A house's holes have the same phase.
    A house's holes differ in depth by at most 0.125.

    rank  score  center x  center y  radius  holes  misfit  phase           depth
       1    8.8     10.13     20.45    5.08      9   0.000  early  0.305 to 0.384

    Supporting holes, clockwise from north:
       1  p1, p2, p3, p5, p6, p7, p8, p9, p10

    Other holes on the rim, clockwise from north:
       1  p4

    """
  expect_report(
    sites.deep_door_post,
    "--proposals 2000 --same phase --alike depth --spread 0.125 --centimeters",
    expected,
  )
}

test "a house that rounding would part from its holes stays in millimeters" with scenarios {
  input = sites.near_zero + sites.hut.trim_prefix("id,x,y")
  expected = """
    Tried 1,000 circles among 16 holes, with seed 1.
    Radius 2.500 to 7.500 m, tolerance 0.003 m.

    rank  score  center x  center y  radius  holes  misfit
       1   18.9    -0.004     9.995   4.975      9   0.000
       2    8.8    100.00    200.00    5.00      6   0.000

    House 1 isn't rounded, since that would change the holes on its rim or put its radius out of range.

    Supporting holes, clockwise from north:
       1  p1, p2, p3, p4, p5, p6, p7, p8, p9
       2  north, ne, se, sw, west, nw

    """
  expect_report(input, "--tolerance 0.003 --proposals 1000 --centimeters", expected)
}

test "so does a house that rounding would put out of range" with scenarios {
  expected = """
    Tried 2,000 circles among 8 holes, with seed 1.
    Radius 2.500 to 5.008 m, tolerance 0.150 m.

    rank  score  center x  center y  radius  holes  misfit
       1    7.2    10.123    20.456   5.006      8   0.000

    House 1 isn't rounded, since that would change the holes on its rim or put its radius out of range.

    Supporting holes, clockwise from north:
       1  p1, p2, p3, p4, p5, p6, p7, p8

    """
  expect_report(sites.rounds_up, "--max-radius 5.008 --proposals 2000 --centimeters", expected)
}
