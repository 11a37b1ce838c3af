// The files that the tests of the command read.

// Six posts that are exactly 5 m from (100, 200), and a stray hole.
pub const hut = """
  id,x,y
  west,95,200
  north,100,205
  stray,101,201
  se,103,196
  ne,104,203
  sw,97,196
  nw,96,203
  """

// A house that was rebuilt on the same spot.
pub const rebuilt = """
  id,x,y,Phase,Depth
  p1,11.4,24.8,early,0.2
  p2,13,24,late,0.6
  p3,14,23,early,0.2
  p4,14.8,21.4,late,0.6
  p5,14.8,18.6, early ,0.2
  p6,14,17,late,0.6
  p7,13,16,early,0.2
  p8,11.4,15.2,early,0.2
  p9,8.6,15.2,late,0.6
  p10,7,16,early,0.2
  p11,6,17,late,0.6
  p12,5.2,18.6,early,0.2
  p13,5.2,21.4,late,0.6
  p14,6,23,early,0.2
  p15,7,24,late,0.6
  p16,8.6,24.8,early,0.2
  """

// A house whose center is 4 mm west of zero.
pub const near_zero = """
  id,x,y
  p1,1.389,14.771
  p2,3.976,12.980
  p3,4.772,8.602
  p4,2.981,6.015
  p5,1.389,5.219
  p6,-2.989,6.015
  p7,-4.780,8.602
  p8,-3.984,12.980
  p9,-1.397,14.771
  """

// Twelve posts, and eight strays that make a small dig around them.
pub const small_dig = """
  id,x,y
  p1,10.609,24.963
  p2,13.009,23.993
  p3,14.603,21.954
  p4,14.963,19.391
  p5,13.993,16.991
  p6,11.954,15.397
  p7,9.391,15.037
  p8,6.991,16.007
  p9,5.397,18.046
  p10,5.037,20.609
  p11,6.007,23.009
  p12,8.046,24.603
  s1,10.000,27.500
  s2,17.500,20.000
  s3,10.000,12.500
  s4,2.500,20.000
  s5,11.000,22.000
  s6,8.000,20.500
  s7,10.500,18.500
  s8,12.400,19.700
  """

// One ring in two phases, with three holes whose phase is unrecorded.
pub const partly_phased = """
  id,x,y,phase,depth
  p1,11.4,24.8,"IA, early",deep
  p3,14,23,,deep
  p4,14.8,21.4,Roman,deep
  p5,14.8,18.6,"IA, early",deep
  p7,13,16,-,deep
  p8,11.4,15.2,"IA, early",deep
  p10,7,16,Roman,deep
  p11,6,17,"IA, early",deep
  p13,5.2,21.4,?,deep
  p14,6,23,"IA, early",deep
  p16,8.6,24.8,Roman,deep
  """

// One ring whose depths are at, and just beyond, the ends of a band of 0.1.
pub const band_edges = """
  id,x,y,phase,depth
  p1,11.4,24.8,,0.30
  p2,13,24,,0.401
  p3,14,23,,0.40
  p5,14.8,18.6,,0.3
  p6,14,17,,0.35
  p7,13,16,,0.401
  p8,11.4,15.2,,0.4004
  p10,7,16,,0.30
  p11,6,17,,0.38
  p12,5.2,18.6,,0.401
  p13,5.2,21.4,,0.4
  p15,7,24,,0.30
  """

// A ring with phases and depths, and a smaller one with neither.
pub const recorded_and_blank = """
  id,x,y,phase,depth
  a1,11.4,24.8,2,0.3
  a2,14,23,2,0.25
  a3,14.8,18.6,2,0.3
  a4,13,16,2,0.25
  a5,11.4,15.2,2,0.3
  a6,8.6,15.2,2,0.25
  a7,6,17,2,0.3
  a8,5.2,21.4,2,0.25
  a9,7,24,2,0.3
  b1,14.62,24.84,,
  b2,16.7,23.4,,
  b3,16.7,18.6,,
  b4,14.62,17.16,,
  b5,11.1,17.8,,
  b6,9.66,19.88,,
  b7,10.3,23.4,,
  """

// Nine posts that are 5 m from (10.123, 20.456).
pub const off_centimeter = """
  id,x,y
  p1,11.523,25.256
  p2,14.123,23.456
  p3,14.923,19.056
  p4,13.123,16.456
  p5,11.523,15.656
  p6,7.123,16.456
  p7,5.323,19.056
  p8,6.123,23.456
  p9,8.723,25.256
  """

// Nine posts that are 5.025 m from (10.125, -20.455).
pub const on_half_centimeters = """
  id,x,y
  p1,11.532,-15.631
  p2,14.145,-17.440
  p3,14.949,-21.862
  p4,13.140,-24.475
  p5,11.532,-25.279
  p6,7.110,-24.475
  p7,5.301,-21.862
  p8,6.105,-17.440
  p9,8.718,-15.631
  """

// Two houses on a national grid.
pub const national_grid = """
  id,x,y
  a1,451236.254,6123462.568
  a2,451239.387,6123460.399
  a3,451240.351,6123455.097
  a4,451238.182,6123451.964
  a5,451236.254,6123451.000
  a6,451230.952,6123451.964
  a7,451228.783,6123455.097
  a8,451229.747,6123460.399
  a9,451232.880,6123462.568
  b1,451302.096,6123472.811
  b2,451303.356,6123470.991
  b3,451302.796,6123467.911
  b4,451299.016,6123466.651
  b5,451297.196,6123467.911
  b6,451296.636,6123470.991
  b7,451297.896,6123472.811
  """

// A house with one post that's much deeper than the rest.
pub const deep_door_post = """
  id,x,y,phase,depth
  p1,11.548,25.324,early,0.384
  p2,14.187,23.497,early,0.384
  p3,14.999,19.031,early,0.384
  p4,14.187,17.407,early,0.6
  p5,13.172,16.392,early,0.384
  p6,11.548,15.580,early,0.305
  p7,7.082,16.392,early,0.305
  p8,5.255,19.031,early,0.305
  p9,6.067,23.497,early,0.305
  p10,8.706,25.324,early,0.305
  """

// Twenty-four posts on an oval of 10.4 by 9.6 m.
pub const slight_oval = """
  id,x,y
  p1,10.690,24.740
  p2,11.970,24.440
  p3,13.140,23.820
  p4,14.140,22.890
  p5,14.820,21.840
  p6,15.160,20.650
  p7,15.180,19.370
  p8,14.820,18.180
  p9,14.150,17.050
  p10,13.190,16.180
  p11,11.970,15.570
  p12,10.700,15.270
  p13,9.310,15.260
  p14,7.980,15.590
  p15,6.820,16.190
  p16,5.850,17.050
  p17,5.170,18.170
  p18,4.850,19.390
  p19,4.870,20.620
  p20,5.220,21.820
  p21,5.900,22.910
  p22,6.860,23.800
  p23,8.010,24.440
  p24,9.290,24.730
  """

// One rough ring, whose first ten posts are deeper than the rest.
pub const deeper_on_one_side = """
  x,y,depth
  0.51,5.05,0.6
  1.8,4.74,0.6
  2.88,4.0,0.6
  3.82,3.12,0.6
  4.61,2.08,0.6
  4.97,0.81,0.6
  5.0,-0.5,0.6
  4.65,-1.76,0.6
  4.07,-2.93,0.6
  3.18,-3.88,0.6
  2.06,-4.57,0.2
  0.8,-4.88,0.2
  -0.5,-4.96,0.2
  -1.76,-4.66,0.2
  -2.94,-4.09,0.2
  -3.93,-3.22,0.2
  -4.62,-2.08,0.2
  -4.94,-0.81,0.2
  -4.97,0.5,0.2
  -4.64,1.76,0.2
  -4.0,2.88,0.2
  -3.12,3.81,0.2
  -2.05,4.55,0.2
  -0.8,4.91,0.2
  """

// A house, and another that's 0.8 m north of it.
pub const rebuilt_nearby = """
  id,x,y
  a1,11.873,24.636
  a2,13.940,23.078
  a3,14.951,20.696
  a4,14.636,18.127
  a5,13.078,16.060
  a6,10.696,15.049
  a7,8.127,15.364
  a8,6.060,16.922
  a9,5.049,19.304
  a10,5.364,21.873
  a11,6.922,23.940
  a12,9.304,24.951
  b1,13.830,24.014
  b2,14.988,21.149
  b3,14.240,18.150
  b4,11.873,16.164
  b5,8.790,15.949
  b6,6.170,17.586
  b7,5.012,20.451
  b8,5.760,23.450
  b9,8.127,25.436
  b10,11.210,25.651
  """

// Six even posts that are up to 8 cm in or out.
pub const rough_six = """
  x,y
  0.507,5.049
  4.487,2.023
  4.090,-2.942
  -0.494,-4.921
  -4.629,-2.087
  -3.996,2.875
  """

// Ten posts that are 5 m from (10, 20), and two that are exactly 0.15 m out and in.
pub const at_the_tolerance = """
  id,x,y
  p1,10.609,24.963
  p2,13.009,23.993
  p3,14.603,21.954
  p4,14.636,18.127
  p5,13.078,16.060
  p6,9.391,15.037
  p7,6.991,16.007
  p8,5.397,18.046
  p9,5.364,21.873
  p10,6.922,23.940
  east,15.150,20.000
  west,4.850,20.000
  """

// Eight posts whose radius is 5.15 m. One position is given more finely than a millimeter.
pub const barely_in_range = """
  id,x,y
  p1,13.0904,24.120
  p2,14.120,23.090
  p3,14.120,16.910
  p4,13.090,15.880
  p5,6.910,15.880
  p6,5.880,16.910
  p7,5.880,23.090
  p8,6.910,24.120
  """

// Eight posts whose radius of 5.006 m rounds up to 5.01.
pub const rounds_up = """
  id,x,y
  p1,10.820,25.413
  p2,14.121,23.469
  p3,15.080,19.759
  p4,13.136,16.458
  p5,9.426,15.499
  p6,6.125,17.443
  p7,5.166,21.153
  p8,7.110,24.454
  """

// The posts of `rough_six` in one phase, around three holes of others.
pub const rough_six_among_strays = """
  id,x,y,phase
  p1,0.507,5.049,early
  p2,4.487,2.023,early
  p3,4.090,-2.942,early
  p4,-0.494,-4.921,early
  p5,-4.629,-2.087,early
  p6,-3.996,2.875,early
  r1,1.000,1.000,Roman
  r2,-2.000,0.500,Roman
  s1,0.500,-2.500,Saxon
  """

// The posts of `rough_six`, with a note that spans two lines.
pub const rough_six_with_notes = """
  x,y,note
  0.507,5.049,silt
  4.487,2.023,"clay,
  with charcoal"
  4.090,-2.942,
  -0.494,-4.921,silt
  -4.629,-2.087,silt
  -3.996,2.875,clay
  """

// Two close part-rings of different phases. The second stands in the first one's gap.
pub const part_rings = """
  id,x,y,phase
  a1,10.835,25.942,early
  a2,12.817,25.298,early
  a3,14.596,23.857,early
  a4,15.638,22.052,early
  a5,15.942,19.165,early
  a6,15.298,17.183,early
  a7,13.857,15.404,early
  a8,12.052,14.362,early
  a9,10.731,14.045,early
  b1,5.756,14.477,late
  b2,3.641,15.985,late
  b3,2.462,17.948,late
  b4,2.145,20.731,late
  b5,2.802,22.817,late
  b6,4.406,24.728,late
  b7,6.048,25.638,late
  """
