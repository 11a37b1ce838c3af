// Refits a plot's promising circles, and puts those with high enough ceilings on its shortlist.
import masks { Lane16 }
import ./atlas { Atlas, Rims }
import ./ceiling { Ceilings }
import ./crowding { Crowding }
import ./geometry { Circle, surroundings_in_radii }
import ./grid { Area }
import ./ground { Ground }
import ./leads { Lead, Turn }
import ./lone
import ./refitter { Motion, Refitter }
import ./rows { Local, Short, each_lane, first_lanes, lanes }
import ./setup { Setup }
import ./shortlist { Shortlist }
import ./triples { Circles, no_circles }

pub type FollowUp {
  pub readonly setup: read Setup,
  ground: read Ground,
  windows: read Atlas,
  refits: Refitter,
  ceilings: Ceilings,
  circles: [Circles; refitter.queue_rows] = [no_circles; refitter.queue_rows],
  rims: [Rims; refitter.queue_rows] = [Rims {}; refitter.queue_rows],
}
  claim @refits.shape == @setup.shape

// `centers` is the area that the atlas covers.
pub fn FollowUp.new(
  setup: Setup,
  ground: Ground,
  windows: Atlas,
  centers: Area,
  proposals: Int,
) -> FollowUp {
  claim result.setup.shape == setup.shape

  crowds = Crowding(setup.grid, centers, surroundings_in_radii * setup.shape.max_radius)
  FollowUp {
    setup,
    ground,
    windows,
    refits: Refitter(ground, setup.shape, proposals),
    ceilings: Ceilings(crowds, Short(setup.shape.tolerance), setup.min_holes),
  }
}

// Saves up a circle, and follows them all up once there's no room for another.
pub inline fn FollowUp.add(
  edit self,
  circles: Circles,
  lane: Lane16,
  anchor: (Local, Local),
  turn: Turn,
  edit found: Shortlist,
) {
  proved require found.shape == @setup.shape
  proved require @setup.shape.min_radius <= circles.radii[lane] <= @setup.shape.max_radius

  @refits.add(circles, lane, anchor, turn)
  if @refits.moving.size == refitter.capacity { @run(edit found) }
}

// Refits the circles that have been saved up, and offers them to the shortlist.
pub fn FollowUp.run(edit self, edit found: Shortlist) {
  proved require found.shape == @setup.shape

  @refits.settle(@ground, @windows)
  @offer(:still, edit found)
  @offer(:moving, edit found)
  @refits.clear()
}

simd fn FollowUp.offer(edit self, motion: Motion, edit found: Shortlist) {
  proved require found.shape == @setup.shape

  used = @refits.queue(motion).write_rows(edit @circles)
  @windows.prepare(@circles[..used], edit @rims[..used])
  for row in 0..used {
    highest = @ceilings_of(row, found.floor)
    left = first_lanes(@circles[row].size) & ~@offer_lone_rings(motion, row, edit found)
    too_low = masks.bitmask_x16(k => highest[k] <= found.floor)
    if motion == :still { @refits.reject(@circles[row], left & too_low) }
    each_lane(left & ~too_low, lane => {
      turn = @refits.turn(motion, row, lane)
      found.add(Lead { circle: @circle_at(row, lane), turn, ceiling: highest[lane] })
    })
  }
}

// Returns the ceiling of each circle in a row. Measuring the dig is slow, so that's only done for a
// ceiling that's above the floor without it.
inline fn FollowUp.ceilings_of(edit self, row: Int, floor: F32) -> [F32; lanes] {
  var highest = @ceilings.of_row(@windows, @circles[row], @rims[row])
  covered = @rims[row].covered
  each_lane(first_lanes(@circles[row].size) & ~covered, lane => {
    highest[lane] = @ceiling_by_rating(@circle_at(row, lane))
  })

  each_lane(covered & masks.bitmask_x16(k => highest[k] > floor), lane => {
    weight = @setup.site.dig.clutter_weight(@circle_at(row, lane))
    if weight > 1.0 {
      highest[lane] = @ceilings.weighted(lane, @circles[row].radii[lane], weight)
    }
  })

  highest
}

// Offers each lone ring that a circle of the row is part of, and returns a bit for each circle that
// gave way to one. This goes by the counts that `ceilings_of` has just made for the row.
inline fn FollowUp.offer_lone_rings(self, motion: Motion, row: Int, edit found: Shortlist) -> u16 {
  proved require found.shape == @setup.shape

  var replaced: u16 = 0
  in_doubt = @ceilings.parts_of_rings() | ~@rims[row].covered
  each_lane(first_lanes(@circles[row].size) & in_doubt, lane => {
    whole = lone.second_look(@setup, @circle_at(row, lane)) else return
    turn = @refits.turn(motion, row, lane)
    found.add(Lead { circle: whole, turn, ceiling: @ceiling_by_rating(whole) })
    replaced |= u16(1) << lane
  })

  replaced
}

inline fn FollowUp.circle_at(self, row: Int, lane: Lane16) -> Circle {
  @circles[row].circle(lane, @ground.corner)
}

fn FollowUp.ceiling_by_rating(self, circle: Circle) -> F32 {
  ceiling.by_rating(@setup.grid, @setup.site.dig, circle, @setup.shape.tolerance)
}
