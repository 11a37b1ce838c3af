// The search as it's defined: one proposal after another, each tested against one hole after
// another, and every ring rated. The real search has to give exactly these answers.
import random
import ./dig { Dig }
import ./fit { Shape }
import ./geometry { Circle, Point }
import ./grid { Grid }
import ./helpers { is_plainly_on_rim, plain_count }
import ./kinds { Kind, Traits }
import ./ranking
import ./rating { Ring }
import ./search { Findings, Settings }
import ./site { Site }

pub fn search(site: Site, settings: Settings) -> Findings {
  shape = Shape { ..settings.shape, tolerance: settings.shape.tolerance - Int(site.is_rounded) }
  points = site.positions
  grid = Grid(points, shape.max_radius)
  shares = deal(settings, points.size)
  var refined = Set<Circle>(), circles_counted = 0
  for anchor, origin in points {
    if shares[anchor] == 0 { continue }
    nearby = neighbors(points, origin, shape)
    var rng = random.stream(settings.seed, anchor + 1)
    circles_counted += try_each(origin, nearby, shares[anchor], shape, edit rng, edit refined)
  }

  rings: List<Ring> = refined.filter_map(circle => {
    whole = look_again(circle, points, shape, settings.min_holes)
    if is_fit(points, whole, shape) { rate(points, site.dig, whole, shape) } else { none }
  })

  large = rings.filter(ring => ring.count >= settings.min_holes)
  Findings {
    houses: ranking.choose(large, site, grid, shape.tolerance, settings.top),
    circles_counted,
  }
}

fn deal(settings: Settings, anchors: Size) -> List<Int> {
  (even_share, left_over) =
    (settings.proposals / max(anchors, 1), settings.proposals % max(anchors, 1))
  var shares = List.filled_by(anchors, index => even_share + Int(index < left_over))
  var dealer = random.stream(settings.seed, 0)
  dealer.shuffle(edit shares)
  shares
}

// Returns how many proposals weren't given up.
fn try_each(
  origin: Point,
  nearby: [Point],
  proposals: Int,
  shape: Shape,
  edit rng: random.Rng,
  edit refined: Set<Circle>,
) -> Int {
  var circles_counted = 0
  for _ in 0..proposals {
    circle = propose(origin, nearby, shape, edit rng) else continue
    circles_counted += 1
    count = plain_count(nearby, circle, shape.tolerance)
    beside = nearby.count(point => origin.squared_distance(point) <= clearing_for(circle))
    if is_promising(count, circle, nearby.size, beside, shape) {
      refined.add(refine(circle, nearby, shape))
    }
  }

  circles_counted
}

// The search under --same or --alike.
pub fn search_by_kind(site: Site, settings: Settings) -> Findings {
  shape = Shape { ..settings.shape, tolerance: settings.shape.tolerance - Int(site.is_rounded) }
  anchors = all_of(site).filter(index => not kinds_to_seek(site, index, shape).is_empty())
  shares = deal(settings, anchors.size)
  var rings = List<Ring>(), circles_counted = 0
  for i, anchor in anchors {
    (origin, kinds) = (site.positions[anchor], kinds_to_seek(site, anchor, shape))
    var rng = random.stream(settings.seed, anchor + 1)
    for turn, kind in kinds {
      nearby = neighbors(only_fitting(site, kind), origin, shape)
      share = (shares[i] - turn + kinds.size - 1) / kinds.size
      var refined = Set<Circle>()
      circles_counted += try_each(origin, nearby, share, shape, edit rng, edit refined)
      for circle in refined {
        if rate_whole(site, circle, kind, shape, settings) is some(ring) { rings.push(ring) }
        wider = widen(site, circle, kind, shape) else continue
        refitted = refine(circle, neighbors(only_fitting(site, wider), origin, shape), shape)
        if rate_whole(site, refitted, wider, shape, settings) is some(ring) { rings.push(ring) }
      }
    }
  }

  large = rings.filter(ring => ring.count >= settings.min_holes)
  grid = Grid(site.positions, shape.max_radius)
  Findings {
    houses: ranking.choose(large, site, grid, shape.tolerance, settings.top),
    circles_counted,
  }
}

fn rate_whole(site: Site, circle: Circle, kind: Kind, shape: Shape, settings: Settings) -> Ring? {
  for each in [circle, look_again(circle, only_fitting(site, kind), shape, settings.min_holes)] {
    ring = rate_as(site, each, kind, shape) else continue
    if ring.count >= settings.min_holes and is_fit(only_fitting(site, ring.kind), each, shape) {
      return ring
    }
  }

  none
}

pub fn all_of(site: Site) -> List<Size> { List.filled_by(site.size(), index => index) }

pub fn fits(site: Site, index: Size, kind: Kind) -> Bool {
  hole = site.traits(index)
  if hole.text is not none and hole.text != kind.text { return false }
  number = hole.number else return true
  least = kind.least else return false
  least <= number <= i128(least) + site.grouping.spread
}

pub fn only_fitting(site: Site, kind: Kind) -> List<Point> {
  all_of(site).filter(index => fits(site, index, kind)).map(index => site.positions[index])
}

fn kinds_to_seek(site: Site, anchor: Size, shape: Shape) -> List<Kind> {
  (origin, traits) = (site.positions[anchor], site.traits(anchor))
  var kinds: List<Kind> = [Kind { text: traits.text, least: traits.number }]
  if traits.text is none and traits.number is not none {
    nearby = all_of(site)
      .filter(index => origin.squared_distance(site.positions[index]) <= reach(shape).pow(2))
      .sorted_by(index => cell_of(site.positions[index], shape))
    for index in nearby {
      kind = Kind { text: site.traits(index).text, least: traits.number }
      if fits(site, index, kind) { kinds.push_unique(kind) }
    }
  }

  kinds.filter(kind => neighbors(only_fitting(site, kind), origin, shape).size >= 3)
}

pub fn own_holes(site: Site, circle: Circle, kind: Kind, shape: Shape) -> List<Size> {
  all_of(site).filter(index => {
    fits(site, index, kind) and is_plainly_on_rim(site.positions[index], circle, shape.tolerance)
  })
}

// Tries every start for the band. Ties go to the first text in grid order, and the least start.
fn widen(site: Site, circle: Circle, kind: Kind, shape: Shape) -> Kind? {
  rim = all_of(site)
    .filter(index => is_plainly_on_rim(site.positions[index], circle, shape.tolerance))
    .sorted_by(index => cell_of(site.positions[index], shape))
    .map(index => site.traits(index))
  texts = rim.filter_map(hole => hole.text)
  text: Size? = kind.text else texts.max_by(each => texts.count(other => other == each))
  var best = Kind { text }
  with_text = rim.filter(hole => hole.text is none or hole.text == text)
  for least in with_text.filter_map(hole => hole.number).sorted() {
    if kind.least is some(start) and not 0 <= start - least <= site.grouping.spread { continue }
    if own_holes(site, circle, Kind { text, least }, shape).size
        > own_holes(site, circle, best, shape).size {
      best = Kind { text, least }
    }
  }

  is_wider = own_holes(site, circle, best, shape).size > own_holes(site, circle, kind, shape).size
  if is_wider { best } else { none }
}

// The kind that these holes give a house.
pub fn kind_of(holes: [Traits]) -> Kind {
  Kind {
    text: holes.filter_map(hole => hole.text).first(),
    least: holes.filter_map(hole => hole.number).min(),
  }
}

// Goes back and forth between a kind and its holes, until they agree.
pub fn rate_as(site: Site, circle: Circle, sought: Kind, shape: Shape) -> Ring? {
  var kind = sought
  loop {
    own = own_holes(site, circle, kind, shape).map(index => site.traits(index))
    if kind.least != kind_of(own).least {
      kind.least = kind_of(own).least
    } else if kind.text != kind_of(own).text {
      kind.text = kind_of(own).text
    } else {
      return Ring { ..try rate(only_fitting(site, kind), site.dig, circle, shape), kind }
    }
  }
}

fn reach(shape: Shape) -> Int { 2 * (shape.max_radius + shape.tolerance) + 2 }

// The holes that a proposal draws from. Their order decides which ones a seed picks.
pub fn neighbors(points: [Point], origin: Point, shape: Shape) -> List<Point> {
  in_grid_order(points, origin, reach(shape), shape)
}

fn in_grid_order(points: [Point], center: Point, distance: Int, shape: Shape) -> List<Point> {
  points
    .filter(point => center.squared_distance(point) <= distance * distance)
    .sorted_by(point => cell_of(point, shape))
}

fn cell_of(point: Point, shape: Shape) -> (Int, Int) {
  (point.x.floor_div(shape.max_radius), point.y.floor_div(shape.max_radius))
}

pub fn propose(origin: Point, nearby: [Point], shape: Shape, edit rng: random.Rng) -> Circle? {
  if nearby.size < 3 { return none }
  for _ in 0..64 {
    (second, third) = (nearby[rng.below(nearby.size)], nearby[rng.below(nearby.size)])
    if shape.circle_through(origin, second, third) is some(circle) { return circle }
  }

  none
}

// The square of the radius of the anchor's clearing.
fn clearing_for(circle: Circle) -> Int {
  var squared = 1
  while 2 * squared <= circle.radius.pow(2) { squared *= 2 }
  squared
}

pub fn is_promising(
  count: Int,
  circle: Circle,
  holes_nearby: Int,
  holes_beside: Int,
  shape: Shape,
) -> Bool {
  rim_area = 4.0 * F64(circle.radius) * (F64(shape.tolerance) + 0.5)
  far = F64(holes_nearby - 3) * rim_area / F64(reach(shape)).powi(2)
  near = F64(max(holes_beside - 3, 1)) * rim_area / F64(clearing_for(circle))
  F64(count - 3) > min(far + 2.0 * far.sqrt(), near + 3.0 * near.sqrt())
}

pub fn refine(proposal: Circle, nearby: [Point], shape: Shape) -> Circle {
  var circle = proposal
  for _ in 0..6 {
    support = nearby.filter(point => is_plainly_on_rim(point, circle, shape.tolerance))
    circle = shape.best_fit(support) else break
  }

  circle
}

// A circle that's too small a part of a lone ring gives way to the whole of it.
fn look_again(circle: Circle, points: [Point], shape: Shape, min_holes: Int) -> Circle {
  around = in_grid_order(points, circle.center, 2 * circle.radius, shape)
  count = plain_count(around, circle, shape.tolerance)
  if not count < min_holes <= around.size <= count + 2 { return circle }

  whole = shape.best_fit(around) else return circle
  if plain_count(around, whole, shape.tolerance) == around.size { whole } else { circle }
}

fn is_fit(points: [Point], circle: Circle, shape: Shape) -> Bool {
  support = in_grid_order(points, circle.center, 2 * circle.radius, shape)
    .filter(point => is_plainly_on_rim(point, circle, shape.tolerance))
  shape.best_fit(support) == circle
}

pub fn rate(points: [Point], dig: Dig, circle: Circle, shape: Shape) -> Ring? {
  around = in_grid_order(points, circle.center, 2 * circle.radius, shape)
  support = around.filter(point => is_plainly_on_rim(point, circle, shape.tolerance))
  within_one = dig.area_within(circle.center, circle.radius)
  within_two = dig.area_within(circle.center, 2 * circle.radius)
  weight = if 4.0 * within_one > within_two { 4.0 * within_one / within_two } else { 1.0 }
  clutter = F64(support.size) + weight * F64(around.size - support.size)
  var score = try score_band(circle, shape.tolerance, support, clutter)
  for quarters in [3, 2] {
    tighter = score_band(circle, shape.tolerance * quarters / 4, support, clutter) else break
    score = max(score, tighter)
  }

  squared_errors = support.sum(point => {
    (F64(circle.center.squared_distance(point)).sqrt() - F64(circle.radius)).powi(2)
  })

  Ring { circle, count: support.size, score, misfit: (squared_errors / F64(support.size)).sqrt() }
}

fn score_band(circle: Circle, width: Int, support: [Point], clutter: F64) -> F64? {
  in_band = support.filter(point => is_plainly_on_rim(point, circle, width))
  filled = Set.of(in_band.map(point => rating.sector_of(circle.center, point))).size
  if filled <= 3 { return none }

  expected = clutter * (F64(width) + 0.5) / F64(circle.radius)
  rating.score_of_filling(filled, expected / 24.0)
}
