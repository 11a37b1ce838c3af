import random
import ./geometry { Circle, Point }
import ./grid { Area, Grid }
import ./helpers { any_small_shape }
import ./plain

fn expect_plain_proposals(points: [Point], anchors: [Anchor], shape: Shape, seed: u64) {
  corner = points[0]
  ground =
    Ground(Grid(points, shape.max_radius), corner, Area.at(corner).widened(10 * shape.max_radius))
  var made = List.filled(anchors.size, List<Circle>())
  each_batch(ground, anchors, shape, seed, drawn => {
    expect drawn.first_turn == drawn.anchor.first_turn + u64(made[drawn.anchor.index].size)
    for i in 0..drawn.size {
      made[drawn.anchor.index].push(drawn.circles[i / lanes].circle(i % lanes, corner))
    }
  })

  for anchor in anchors {
    nearby = plain.neighbors(points, anchor.position, shape)
    var rng = anchor.stream(seed), expected = List<Circle>()
    for _ in 0..anchor.proposals {
      expected.push(plain.propose(anchor.position, nearby, shape, edit rng) else continue)
    }

    expect made[anchor.index] == expected
  }
}

test "each anchor's circles are those of the plain search, in order" (seed: u64) {
  var rng = random.new(seed)
  shape = any_small_shape(edit rng)
  width = rng.between(1, 8) * shape.max_radius
  points = List.filled_by(30, _ => Point { x: rng.below(width), y: -rng.below(width) })
  anchors = List.filled_by(rng.between(1, 12), index => {
    Anchor {
      index,
      position: points[index],
      proposals: rng.between(1, 80),
      first_turn: 1000 * u64(index),
    }
  })

  expect_plain_proposals(points, anchors, shape, seed)
}

test "so they are over many batches, and when proposals are often given up" {
  shape = Shape { min_radius: each(2500, 7400), max_radius: 7500, tolerance: 20 }
  var rng = random.new(1)
  points = List.filled_by(60, _ => Point { x: rng.below(20_000), y: rng.below(20_000) })
  expect_plain_proposals(
    points,
    [Anchor { index: 0, position: points[0], proposals: 1500, first_turn: 0 }],
    shape,
    1,
  )
}
