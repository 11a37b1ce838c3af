// Does what `proposal.refine` does, for a few hundred circles at once.
import masks { Lane16 }
import ./atlas { Atlas, Rims }
import ./fit { Shape }
import ./geometry { Circle }
import ./ground { Ground }
import ./leads { Turn }
import ./moments { Moments }
import ./proposal { max_refits }
import ./rows {
  Local, Pair, Short, each_lane, first_lanes, lanes, max_apart, pair, push_chosen, row_at,
}
import ./seen { Seen }
import ./triples { Circles, no_circles, point_at }

// How many circles a refitter holds.
pub const capacity = 256
pub const queue_rows = capacity / lanes
const room = capacity + lanes

// A circle's position among those that were added.
type Ticket = u32 where it < capacity

pub type Queue {
  pub readonly size: Size = 0,
  xs: [Local; room] = [0; room],
  ys: [Local; room] = [0; room],
  radii: [Short; room],
  tickets: [Ticket; room] = [0; room],
}

// The spare places have a house's radius too, so no row that's read from a queue has any other.
pub spec fn Queue.is_of(self, shape: Shape) -> Bool {
  every radius in @radii { shape.min_radius <= radius <= shape.max_radius }
}

// Lays the circles out in rows, and returns their number. A spare lane has an old circle, or none.
pub inline fn Queue.write_rows(self, edit rows: [Circles]) -> Size {
  claim result <= rows.size
  claim every shape: Shape {
    if @is_of(shape) {
      every i in 0..result { rows[i].are_of(shape) }
    }
  }

  used = @size.ceil_div(lanes)
  for i, edit row in rows[..used] {
    row = Circles {
      size: min(@size - i * lanes, lanes),
      xs: row_at(@xs, i * lanes),
      ys: row_at(@ys, i * lanes),
      radii: row_at(@radii, i * lanes),
    }
  }

  used
}

inline fn Queue.push_chosen(edit self, circles: Circles, tickets: [Ticket; lanes], chosen: u16) {
  claim every shape: Shape {
    if (old self).is_of(shape) and circles.are_of(shape) { @is_of(shape) }
  }

  push_chosen(circles.xs, chosen, edit @xs[@size..])
  push_chosen(circles.ys, chosen, edit @ys[@size..])
  push_chosen(circles.radii, chosen, edit @radii[@size..])
  push_chosen(tickets, chosen, edit @tickets[@size..])
  @size += chosen.count_ones()
}

// Whether a circle has settled, which decides the queue that it's in.
pub type Motion = still | moving

pub type Refitter {
  pub readonly shape: Shape,
  pub readonly moving: Queue,
  pub readonly still: Queue,             // No anchor that has one of these in reach would move it.
  anchor_xs: [Local; room] = [0; room],  // those of the moving circles
  anchor_ys: [Local; room] = [0; room],
  circles: [Circles; queue_rows] = [no_circles; queue_rows],
  rims: [Rims; queue_rows] = [Rims {}; queue_rows],
  turns: [Turn; capacity] = [0; capacity],  // by ticket
  seen: Seen,
  moments: Moments = Moments(),
  offsets: List<Pair>,
}
  // Refitting never takes a circle out of the range of sizes.
  claim @moving.is_of(@shape) and @still.is_of(@shape)

pub fn Refitter.new(ground: Ground, shape: Shape, proposals: Int) -> Refitter {
  claim result.shape == shape

  empty = Queue { radii: [Short(shape.min_radius); room] }
  Refitter {
    shape,
    moving: empty,
    still: empty,
    seen: Seen(proposals),
    offsets: List.filled(ground.size + lanes, 0),
  }
}

pub inline fn Refitter.add(
  edit self,
  circles: Circles,
  lane: Lane16,
  anchor: (Local, Local),
  turn: Turn,
) {
  require @moving.size < capacity
  proved require @shape.min_radius <= circles.radii[lane] <= @shape.max_radius

  at = @moving.size
  @moving.xs[at] = circles.xs[lane]
  @moving.ys[at] = circles.ys[lane]
  @moving.radii[at] = circles.radii[lane]
  @moving.tickets[at] = u32(at)
  (@anchor_xs[at], @anchor_ys[at]) = anchor
  @turns[at] = turn
  @moving.size += 1
}

// Refits the circles that were added. Each ends up in `still` or `moving`, unless it settles on a
// circle that an earlier turn did, or that was rejected.
pub fn Refitter.settle(edit self, ground: Ground, atlas: Atlas) {
  for _ in 0..max_refits { @refit_each(ground, atlas) }
}

pub inline fn Refitter.queue(self, motion: Motion) -> read Queue {
  match motion {
    :still => @still
    :moving => @moving
  }
}

pub inline fn Refitter.turn(self, motion: Motion, row: Int, lane: Lane16) -> Turn {
  @turns[Int(@queue(motion).tickets[row * lanes + lane])]
}

// Says that some circles from `still` aren't wanted at any turn.
pub inline fn Refitter.reject(edit self, circles: Circles, chosen: u16) {
  @seen.look_at(circles)
  @seen.add(chosen, _ => 0)
}

pub fn Refitter.clear(edit self) { (@moving.size, @still.size) = (0, 0) }

simd fn Refitter.refit_each(edit self, ground: Ground, atlas: Atlas) {
  reach = u16(proposal.reach(@shape))
  used = @moving.write_rows(edit @circles)
  atlas.prepare(@circles[..used], edit @rims[..used])
  @moving.size = 0
  for row in 0..used {
    (circles, in_use) = (@circles[row], first_lanes(@circles[row].size))
    (anchor_xs, anchor_ys) = (row_at(@anchor_xs, row * lanes), row_at(@anchor_ys, row * lanes))
    tickets = row_at(@moving.tickets, row * lanes)

    // A fit only sees the holes within reach of its anchor, and a circle can drift partly out of
    // that.
    usable = @rims[row].covered & rims_within(circles, @shape, anchor_xs, anchor_ys, max_apart)
    @moments.add_up(atlas, circles, @rims[row])
    each_lane(
      in_use & usable & ~rims_within(circles, @shape, anchor_xs, anchor_ys, reach),
      lane => {
        at = row * lanes + lane
        @moments.limit(atlas, @rims[row], lane, pair(@anchor_xs[at], @anchor_ys[at]), reach)
      },
    )

    (quick_fits, sure) = @moments.fit(circles, @rims[row], @shape, ground.corner)
    @circles[row] = quick_fits
    each_lane(in_use & ~(sure & usable), lane => {
      invariant @circles[row].are_of(@shape)

      @fit_plainly(ground, row, lane)
    })

    fits = @circles[row]
    in_reach = rims_within(fits, @shape, anchor_xs, anchor_ys, reach)
    @seen.look_at(fits)
    wanted = in_use & ~(in_reach & @seen.has(fits.size, lane => @turn(:moving, row, lane)))
    still = in_reach & masks.bitmask_x16(k => {
      (fits.xs[k] == circles.xs[k])
        & (fits.ys[k] == circles.ys[k])
        & (fits.radii[k] == circles.radii[k])
    })

    @seen.add(wanted & still, lane => @turns[Int(@moving.tickets[row * lanes + lane])])
    push_chosen(anchor_xs, wanted & ~still, edit @anchor_xs[@moving.size..])
    push_chosen(anchor_ys, wanted & ~still, edit @anchor_ys[@moving.size..])
    @moving.push_chosen(fits, tickets, wanted & ~still)
    @still.push_chosen(fits, tickets, wanted & still)
  }
}

// Returns a bit for each rim that's surely all within `reach` of its own (x, y).
inline fn rims_within(
  circles: Circles,
  shape: Shape,
  xs: [Local; lanes],
  ys: [Local; lanes],
  reach: u16,
) -> u16 {
  masks.bitmask_x16(k => {
    room_left = F32(reach - shape.tolerance - 1) - F32(circles.radii[k])
    F32(circles.xs[k] - xs[k]).powi(2) + F32(circles.ys[k] - ys[k]).powi(2) <= room_left * room_left
  })
}

// Fits one of the queue's circles by `best_fit`, and puts the result in `circles`.
fn Refitter.fit_plainly(edit self, ground: Ground, row: Int, lane: Lane16) {
  proved require 0 <= row < queue_rows and @circles[row].are_of(@shape)
  claim @circles[row].are_of(@shape)

  at = row * lanes + lane
  (x, y, radius) = (@moving.xs[at], @moving.ys[at], @moving.radii[at])
  (center, anchor) = (ground.point(x, y), ground.point(@anchor_xs[at], @anchor_ys[at]))
  found = ground.gather(
    x,
    y,
    i32(radius - @shape.tolerance),
    i32(radius + @shape.tolerance),
    edit @offsets,
  )
  var support = @offsets[..found].map(offset => point_at(center, offset))
  support.retain(point => anchor.squared_distance(point) <= proposal.reach(@shape).pow(2))

  fitted = @shape.best_fit(support) else Circle { center, radius }
  @circles[row].set(lane, fitted, ground.corner)
}
