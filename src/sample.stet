// Made-up sites, with rings of posts planted among random clutter.
import math { tau }
import random
import ./geometry { Circle, Point }
import ./meters
import ./site { Hole }

// All lengths are in millimeters.
const smallest_ring = 3000
const largest_ring = 7000
const post_spacing = 1800
const radial_scatter = 80  // how far a post may stand inside or outside its ring

// The side of the square site, which has to hold the largest ring and fit on the map.
pub type Width = Int where 15_000 <= it <= 1_000_000_000_000

pub data Sample { holes: List<Hole>, rings: List<Circle> }
pub data TooFewHoles {}

// A planted post's id names its ring, as in R2.7. The other holes are P1, P2 and so on.
pub fn make(hole_count: Size, ring_count: Size, width: Width, seed: u64) -> Sample {
  var rng = random.new(seed), holes = List<Hole>(), rings = List<Circle>()
  for number in 1..=ring_count {
    radius = rng.between(smallest_ring, largest_ring)
    margin = radius + radial_scatter
    x = rng.between(margin, width - margin)
    y = rng.between(margin, width - margin)
    ring = Circle { center: Point { x, y }, radius }
    for index, position in posts_of(ring, edit rng) {
      holes.push(Hole { id: "R{number}.{index + 1}", position })
    }

    if holes.size > hole_count { fail TooFewHoles {} }
    rings.push(ring)
  }

  clutter_count = hole_count - holes.size
  for number in 1..=clutter_count {
    position = Point { x: rng.between(0, width), y: rng.between(0, width) }
    holes.push(Hole { id: "P{number}", position })
  }

  rng.shuffle(edit holes)
  Sample { holes, rings }
}

// Spaces posts roughly evenly around the ring, but leaves one out for the doorway.
fn posts_of(ring: Circle, edit rng: random.Rng) -> List<Point> {
  places = nearest(tau * F64(ring.radius) / F64(post_spacing))
  doorway = rng.float() * tau
  var posts = List<Point>()
  for place in 1..places {
    angle = doorway + (F64(place) + 0.3 * (rng.float() - 0.5)) * tau / F64(places)
    distance = F64(ring.radius + rng.between(-radial_scatter, radial_scatter))
    x = ring.center.x + nearest(distance * angle.sin())
    y = ring.center.y + nearest(distance * angle.cos())
    posts.push(Point { x, y })
  }

  posts
}

fn nearest(number: F64) -> Int { number.round().to_int() else panic("a ring is small") }

pub fn Sample.to_csv(self) -> Text {
  var text = "id,x,y\n"
  for hole in @holes {
    text.add("{hole.id},{meters.text(hole.position.x)},{meters.text(hole.position.y)}\n")
  }

  text
}
