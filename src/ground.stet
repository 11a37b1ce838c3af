// The holes in and around a plot, measured from its corner so that they fit 32-bit lanes.
import masks
import ./geometry { Point }
import ./grid { Area, Grid }
import ./rows { Local, Pair, dot, is_in_span, lanes, max_apart, pair, push_chosen, row_at }

// The spare lanes after the last hole are here, which is out of any lookup's reach.
const nowhere = 1_000_000

pub type Reach = i32 where 0 <= it < max_apart

pub type Ground {
  pub readonly corner: Point,
  pub readonly size: Size,
  pub readonly xs: List<Local>,  // in grid order, with a spare row at the end
  pub readonly ys: List<Local>,
  cell_size: Int,
}

// Takes in at least the holes that are in the area.
pub fn Ground.new(grid: Grid, corner: Point, area: Area) -> Ground {
  var xs = List<Local>(), ys = List<Local>()
  grid.each_near(area, place => {
    point = grid.points[place]
    if area.has(point) {
      xs.push(Local(point.x - corner.x))
      ys.push(Local(point.y - corner.y))
    }
  })

  size = xs.size
  xs.grow_by(lanes, nowhere)
  ys.grow_by(lanes, nowhere)
  Ground { corner, size, xs, ys, cell_size: grid.cell_size }
}

pub fn Ground.local(self, point: Point) -> (Local, Local) {
  (Local(point.x - @corner.x), Local(point.y - @corner.y))
}

pub fn Ground.point(self, x: Local, y: Local) -> Point {
  Point { x: @corner.x + x, y: @corner.y + y }
}

// Returns the holes per square millimeter, as if they were spread over at least `side` each way.
pub fn Ground.density(self, side: Int) -> F64 {
  F64(@size) / F64(max(spread(@xs[..@size]), side)) / F64(max(spread(@ys[..@size]), side))
}

fn spread(coordinates: [Local]) -> Int { (coordinates.max() else 0) - (coordinates.min() else 0) }

// Returns a range of the holes that has all those from `west` to `east`.
fn Ground.between(self, west: Int, east: Int) -> (Size, Size) {
  start = (@corner.x + west).floor_div(@cell_size) * @cell_size - @corner.x
  end = ((@corner.x + east).floor_div(@cell_size) + 1) * @cell_size - @corner.x
  (@xs[..@size].partition_point(x => x < start), @xs[..@size].partition_point(x => x < end))
}

// Writes the offset of each hole that's from `inner` to `outer` away from (x, y), in grid order,
// and returns their number. `offsets` needs room for a row more than that.
pub simd fn Ground.gather(
  self,
  x: Local,
  y: Local,
  inner: Reach,
  outer: Reach,
  edit offsets: [Pair],
) -> Size {
  require inner <= outer

  (start, end) = @between(x - outer, x + outer)
  (low, high) = (u32(inner * inner), u32(outer * outer))
  var size: Size = 0
  for at in start..end by lanes {
    (xs, ys) = (row_at(@xs, at), row_at(@ys, at))
    var row = [Pair(0); lanes]
    for k in 0..lanes {
      // A hole that's too far for a pair stays out of reach.
      row[k] = pair((xs[k] - x).clamp(-32_768, max_apart), (ys[k] - y).clamp(-32_768, max_apart))
    }

    within = masks.bitmask_x16(k => is_in_span(u32.wrap(dot(row[k], row[k])), low, high - low))
    push_chosen(row, within, edit offsets[size..])
    size += within.count_ones()
  }

  size
}
