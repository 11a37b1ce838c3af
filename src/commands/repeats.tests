// Which rings are one house, and which are two.
import server/scenarios
import ../main { expect_report }
import ./sites

test "a slightly oval ring is one house" with scenarios {
  expected = """
    Tried 500,000 circles among 24 holes, with seed 1.
    Radius 2.500 to 7.500 m, tolerance 0.150 m.

    rank  score  center x  center y  radius  holes  misfit
       1   14.9    10.011    19.789   5.110     18   0.086

    Supporting holes, clockwise from north:
       1  p1, p2, p3, p4, p5, p6, p7, p8, p9, p16, p17, p18, p19, p20, p21, p22, p23, p24

    """
  expect_report(sites.slight_oval, "", expected)
}

test "a ring with deeper posts on one side is one house" with scenarios {
  expected = """
    Tried 500,000 circles among 24 holes, with seed 1.
    Radius 2.500 to 7.500 m, tolerance 0.150 m.
    A house's holes differ in depth by at most 0.100.

    rank  score  center x  center y  radius  holes  misfit           depth
       1   17.1    -0.041    -0.036   4.966     14   0.037  0.200 to 0.200

    Supporting holes, clockwise from north:
       1  12, 13, 14, 15, 16, 17, 18, 19, 20, 21, 22, 23, 24, 25

    Other holes on the rim, clockwise from north:
       1  2, 4, 5, 6, 7, 8, 9, 10, 11

    """
  expect_report(sites.deeper_on_one_side, "--alike depth --spread 0.1", expected)
}

test "a house that was rebuilt nearby, with posts all around, is still listed" with scenarios {
  expected = """
    Tried 20,000 circles among 22 holes, with seed 1.
    Radius 2.500 to 7.500 m, tolerance 0.150 m.

    rank  score  center x  center y  radius  holes  misfit
       1   10.2    10.014    20.004   5.009     14   0.029
       2    7.0     9.969    20.792   5.010     12   0.045

    Supporting holes, clockwise from north:
       1  a1, a2, b2, a3, a4, a5, a6, a7, a8, a9, b7, a10, a11, a12
       2  b10, b1, b2, a3, b3, b4, b5, b6, a9, b7, b8, b9

    """
  expect_report(sites.rebuilt_nearby, "--proposals 20000 --top 2", expected)
}

test "close part-rings of two phases are two houses" with scenarios {
  expected = """
    Tried 2,000 circles among 16 holes, with seed 1.
    Radius 2.500 to 7.500 m, tolerance 0.150 m.
    A house's holes have the same phase.

    rank  score  center x  center y  radius  holes  misfit  phase
       1    9.3    10.000    20.000   6.000      9   0.000  early
       2    6.0     8.100    20.000   6.000      7   0.000   late

    Supporting holes, clockwise from north:
       1  a1, a2, a3, a4, a5, a6, a7, a8, a9
       2  b1, b2, b3, b4, b5, b6, b7

    """
  expect_report(sites.part_rings, "--same phase --proposals 2000", expected)
}
