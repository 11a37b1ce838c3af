// How hard it is to explain a ring as chance.
//
// A bare count would favor large circles, crowded ground, fence lines and clusters of pits. So the
// rim is cut into sectors, and the score is the improbability that as many of them would hold a
// hole if the holes around the circle were scattered at random.
import math { tau }
import ./geometry { Circle, Point, Tolerance }
import ./grid { Grid }

const sectors = 24

// Any three holes lie on some circle, so they're no evidence for it.
pub const free_holes = 3

pub data Ring {
  circle: Circle,
  count: Int,   // how many holes lie on the rim
  score: F64,   // 6 means that about one circle in a million would do as well by chance
  misfit: F64,  // the root mean square of those holes' distances from the rim
}

// Returns none if the rim's holes fill too few sectors to be any evidence.
pub fn rate(grid: Grid, circle: Circle, tolerance: Tolerance) -> Ring? {
  require tolerance < circle.radius

  around = grid.points_within(circle.center, 2 * circle.radius)
  support = around.filter(point => circle.has_on_rim(point, tolerance))

  // A tight ring is better evidence than one that needs all of the tolerance. Without this, a
  // circle halfway between two rebuildings of a house can outscore both of them.
  var score = try score_band(circle, tolerance, support, around.size)
  for quarters in [3, 2] {
    tighter = score_band(circle, tolerance * quarters / 4, support, around.size) else break
    score = max(score, tighter)
  }

  squared_errors = support.sum(point => {
    (F64(circle.center.squared_distance(point)).sqrt() - F64(circle.radius)).powi(2)
  })

  Ring { circle, count: support.size, score, misfit: (squared_errors / F64(support.size)).sqrt() }
}

// Scores the holes that are within `width` of the rim, given how many are within twice the radius
// of the center. Returns none if they fill too few sectors to be any evidence.
fn score_band(circle: Circle, width: Tolerance, support: [Point], holes_around: Size) -> F64? {
  var occupied: u32 = 0
  for point in support {
    if circle.has_on_rim(point, width) { occupied |= u32(1) << sector_of(circle.center, point) }
  }

  filled = occupied.count_ones()
  if filled <= free_holes { return none }

  // The band's area is width / radius of the area around it. Positions are whole millimeters, so
  // even a band with no width covers half a millimeter on each side.
  expected = F64(holes_around) * (F64(width) + 0.5) / F64(circle.radius)
  chance = chance_of_filling(filled - free_holes, sectors - free_holes, expected / F64(sectors))
  if chance < 1.0 { -chance.log10() } else { 0.0 }  // Rounding can take the sum past 1.
}

// The order of the report: by score, then by count, and then by how closely the holes fit.
pub fn Ring.beats(self, other: Ring) -> Bool {
  if @score != other.score { return @score > other.score }
  if @count != other.count { return @count > other.count }
  @misfit < other.misfit
}

// Returns the direction of a point as a fraction of a turn, clockwise from north (+y).
pub fn bearing(center: Point, point: Point) -> F64 {
  turns = F64(point.x - center.x).atan2(F64(point.y - center.y)) / tau
  if turns < 0.0 { turns + 1.0 } else { turns }
}

fn sector_of(center: Point, point: Point) -> Int {
  (bearing(center, point) * F64(sectors)).to_int(0, sectors - 1)
    else panic("a bearing is less than a turn")
}

// The chance that at least `wanted` of `total` sectors hold a hole, if each holds `mean` on
// average.
fn chance_of_filling(wanted: Int, total: Int, mean: F64) -> F64 {
  empty = (-mean).exp()
  full = 1.0 - empty
  var chance = 0.0, ways = 1.0
  for filled in reverse wanted..total + 1 {
    chance += ways * full.powi(filled) * empty.powi(total - filled)
    ways *= F64(filled) / F64(total - filled + 1)
  }

  chance
}
