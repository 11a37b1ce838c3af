// Does what `proposal.refine` does, for a few hundred circles at once.
import hint
import masks
import ./atlas { Atlas, squared_distances }
import ./fit { Shape }
import ./geometry { Circle, Point }
import ./ground { Ground, Local }
import ./moments { Moments }
import ./proposal { max_refits }
import ./rows { Pair, greater, lanes, max_apart, pair, push_chosen, row_at }
import ./triples { Circles, point_at }

// How many circles a refitter holds.
pub const capacity = 256
const room = capacity + lanes

// Circles that are being refitted, each with its anchor and its position among the results.
type Queue {
  size: Size = 0,
  xs: [i32; room] = [0; room],
  ys: [i32; room] = [0; room],
  radii: [i32; room] = [0; room],
  anchor_xs: [i32; room] = [0; room],
  anchor_ys: [i32; room] = [0; room],
  tickets: [i32; room] = [0; room],
}

pub type Refitter {
  shape: Shape,
  queue: Queue = Queue {},
  moments: Moments = Moments(),
  offsets: List<Pair>,
  pub readonly settled: [Circles; capacity / lanes],  // in the order that they were added
}

pub fn Refitter.new(ground: Ground, shape: Shape) -> Refitter {
  Refitter {
    shape,
    offsets: List.filled(ground.size + lanes, 0),
    settled: [triples.no_circles; capacity / lanes],
  }
}

pub inline fn Refitter.add(edit self, circles: Circles, lane: Int, anchor: (Local, Local)) {
  require @queue.size < capacity

  at = @queue.size
  @queue.xs[at] = circles.xs[lane]
  @queue.ys[at] = circles.ys[lane]
  @queue.radii[at] = circles.radii[lane]
  (@queue.anchor_xs[at], @queue.anchor_ys[at]) = anchor
  @queue.tickets[at] = i32(at)
  @queue.size += 1
}

// Refits the circles that were added until each has settled, and empties the refitter.
pub fn Refitter.settle(edit self, ground: Ground, atlas: Atlas) {
  for _ in 0..max_refits { @refit_each(ground, atlas) }
  @queue.size = 0
}

// Refits each circle in the queue once, and keeps those that moved.
simd fn Refitter.refit_each(edit self, ground: Ground, atlas: Atlas) {
  size = @queue.size
  reach = i32(proposal.reach(@shape))
  farthest = F32(max(ground.corner.x.abs(), ground.corner.y.abs()) + 1_000_000)
  @queue.size = 0
  for at in 0..size by lanes {
    used = min(size - at, lanes)
    circles = Circles {
      xs: row_at(@queue.xs, at),
      ys: row_at(@queue.ys, at),
      radii: row_at(@queue.radii, at),
    }

    (anchor_xs, anchor_ys) = (row_at(@queue.anchor_xs, at), row_at(@queue.anchor_ys, at))
    tickets = row_at(@queue.tickets, at)

    // A fit only sees the holes within reach of its anchor, and a circle can drift partly out of
    // that.
    var from_anchor = [F32(0); lanes], outers = [F32(0); lanes]
    for k in 0..lanes {
      from_anchor[k] =
        F32(circles.xs[k] -% anchor_xs[k]).powi(2) + F32(circles.ys[k] -% anchor_ys[k]).powi(2)
      outers[k] = F32(circles.radii[k]) + F32(@shape.tolerance + 1)
    }

    in_reach = masks.bitmask_x16(k => from_anchor[k] <= (F32(reach) - outers[k]).powi(2))
    pairable = masks.bitmask_x16(k => from_anchor[k] <= (F32(max_apart) - outers[k]).powi(2))
    rims = atlas.rims(circles)
    usable = pairable & atlas.covers(circles)
    for lane in 0..used {
      squared_radius = circles.radii[lane] *% circles.radii[lane]
      if ((usable & in_reach) >> lane) & 1 == 1 {
        @moments.add_up(atlas, rims, lane, squared_radius, (_, edit _) => {})
      } else if (usable >> lane) & 1 == 1 {
        @moments.add_up(atlas, rims, lane, squared_radius, (holes, edit squared) => {
          to_anchor = squared_distances(holes, pair(anchor_xs[lane], anchor_ys[lane]))
          for k in 0..lanes {
            squared[k] = if to_anchor[k] <= u32(reach * reach) {
              squared[k]
            } else {
              u32.max_value()
            }
          }
        })
      }
    }

    (quick_fits, sure) = @moments.fit(circles, @shape, farthest)
    var fits = copy quick_fits
    in_use = u16((1 << used) - 1)
    var unsure = u64(in_use & ~(sure & usable))
    while unsure != 0 {
      lane = masks.first_set_bit(unsure)
      unsure = masks.clear_first_set_bit(unsure)
      anchor = Point { x: ground.corner.x + anchor_xs[lane], y: ground.corner.y + anchor_ys[lane] }
      fitted = @fit_plainly(ground, circles.circle(lane, ground.corner), anchor)
      (fits.xs[lane], fits.ys[lane]) = ground.local(fitted.center)
      fits.radii[lane] = i32(fitted.radius)
    }

    for lane in 0..used {
      ticket = Int(tickets[lane] & (capacity - 1))
      edit result = @settled[ticket / lanes]
      result.xs[ticket % lanes] = fits.xs[lane]
      result.ys[ticket % lanes] = fits.ys[lane]
      result.radii[ticket % lanes] = fits.radii[lane]
    }

    moved = in_use & masks.bitmask_x16(k => {
      (fits.xs[k] != circles.xs[k])
        | (fits.ys[k] != circles.ys[k])
        | (fits.radii[k] != circles.radii[k])
    })

    end = @queue.size
    push_chosen(fits.xs, moved, edit @queue.xs[end..])
    push_chosen(fits.ys, moved, edit @queue.ys[end..])
    push_chosen(fits.radii, moved, edit @queue.radii[end..])
    push_chosen(anchor_xs, moved, edit @queue.anchor_xs[end..])
    push_chosen(anchor_ys, moved, edit @queue.anchor_ys[end..])
    push_chosen(tickets, moved, edit @queue.tickets[end..])
    @queue.size += moved.count_ones()
  }
}

// Returns the circle itself if its holes have no best fit.
fn Refitter.fit_plainly(edit self, ground: Ground, circle: Circle, anchor: Point) -> Circle {
  hint.no_inline()
  (x, y) = ground.local(circle.center)
  (inner, outer) = (circle.radius - @shape.tolerance, circle.radius + @shape.tolerance)
  found = ground.gather(x, y, i32(inner), i32(outer), edit @offsets)
  var support = @offsets[..found].map(offset => point_at(circle.center, offset))
  support.retain(point => anchor.squared_distance(point) <= proposal.reach(@shape).pow(2))
  @shape.best_fit(support) else circle
}
