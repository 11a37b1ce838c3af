import ./clearing { Clearing }
import ./grid { Grid }
import ./helpers { usual_shape, zero }
import ./plain
import ./triples { Circles, no_circles }

test "a count on either side of the threshold is promising just when it plainly is" {
  // The patch sets the threshold in the first four, and the clearing in the others.
  (holes_nearby, holes_beside) =
    each((4, 4), (100, 100), (1000, 1000), (30_000, 30_000), (1000, 1), (30_000, 200))
  clearing = Clearing(usual_shape, _ => holes_beside)
  anchor = Anchor { index: 0, position: zero, proposals: 1, first_turn: 0 }
  grid = Grid([], 7500)
  var chosen = Selection()
  var circles = Circles { ..no_circles, size: lanes }
  var counts = [u32(0); lanes]
  for start in usual_shape.min_radius..usual_shape.max_radius by lanes / 2 {
    for k in 0..lanes {
      circles.radii[k] = i32(start + k / 2)
      far = proposal.clutter_on_rim(circles.radii[k], holes_nearby, usual_shape)
      near = clearing.clutter_on_rim(circles.radii[k], usual_shape.tolerance)
      threshold = min(far + 2.0 * far.sqrt(), near + 3.0 * near.sqrt()).floor().to_int()
        else panic("it's small")
      counts[k] = u32(free_holes + threshold + k % 2)
    }

    batch = Batch { anchor, first_turn: 0, holes_nearby, clearing, size: lanes, circles: [circles] }
    find_promising(batch, [counts], usual_shape, grid.given, zero, edit chosen)
    for k in 0..lanes {
      expect ((chosen.chosen[0] >> k) & 1 == 1) == plain.is_promising(
        counts[k],
        circles.circle(k, zero),
        holes_nearby,
        holes_beside,
        usual_shape,
      )
    }
  }
}
