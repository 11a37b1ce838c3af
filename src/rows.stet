// What the vector code shares. A row is sixteen 32-bit numbers, which is one vector with AVX-512.
part proofs/rows

import masks { Lane16 }
import ./lists { is_rising }

pub const lanes = 16

// How many of a row's lanes are in use. A loop up to this stays scalar, which is faster for looking
// things up than moving each lane in and out of a vector.
pub type RowSize = Int where 0 <= it <= lanes

pub inline fn first_lanes(size: RowSize) -> u16 { u16((1 << size) - 1) }

// An x and a y in 16 bits each, so that one instruction finds the squared lengths of a whole row.
// They wrap around, so the difference of two pairs is right if the points are within `max_apart`.
pub type Pair = u32

pub const max_apart = 32_767

// A coordinate that's measured from a corner of a plot, which is far smaller than this.
pub type Local = i32 where -1_000_000 <= it <= 1_000_000

// A radius or a tolerance, of a shape that's small enough for pairs.
pub type Short = i32 where 0 <= it <= max_apart / 2

pub inline fn pair(x: i32, y: i32) -> Pair { (u32.wrap(x) & 0xffff) | (u32.wrap(y) <<% 16) }
pub inline fn x_of(point: Pair) -> i16 { i16.wrap(point) }
pub inline fn y_of(point: Pair) -> i16 { i16.wrap(point >> 16) }

// The sum only wraps if all four numbers are -32,768, and is still right when it's read as a u32.
pub inline fn dot(a: Pair, b: Pair) -> i32 {
  i32(x_of(a)) * i32(x_of(b)) +% i32(y_of(a)) * i32(y_of(b))
}

pub inline fn floats_of(point: Pair) -> (F32, F32) {
  (F32(i32.wrap(point <<% 16) >> 16), F32(i32.wrap(point) >> 16))
}

// Rounds a number of under 2^22. A float near the constant has no bits for a fraction.
pub inline fn nearest(number: F32) -> F32 { (number + 12_582_912.0) - 12_582_912.0 }

// A lane that's thrown away afterward may hold any float, even a NaN, so this can't refuse one.
pub inline fn to_local(whole: F32) -> Local { i32(whole.to_int_clamped(-1_000_000, 1_000_000)) }

pub inline fn to_radius(whole: F32, smallest: Short, largest: Short) -> Short {
  claim if smallest <= largest { smallest <= result <= largest }

  max(min(i32(whole.to_int_clamped(0, max_apart / 2)), largest), smallest)
}

pub inline fn difference(a: Pair, b: Pair) -> Pair {
  u32(u16.wrap(a) -% u16.wrap(b)) | (u32(u16.wrap(a >> 16) -% u16.wrap(b >> 16)) << 16)
}

pub inline fn squared_distance(a: Pair, b: Pair) -> u32 {
  (dx, dy) = (i32(x_of(a) -% x_of(b)), i32(y_of(a) -% y_of(b)))
  u32.wrap(dx * dx +% dy * dy)
}

// Pairs give the true distance between any two points that aren't too far apart.
pub proof fn pairs_are_exact(ax: Local, ay: Local, bx: Local, by: Local) {
  spec dx = ax - bx
  spec dy = ay - by

  require dx.abs() <= max_apart, dy.abs() <= max_apart

  claim squared_distance(pair(ax, ay), pair(bx, by)) == dx * dx + dy * dy

  differences_wrap(ax, ay, bx, by)
  squares_fit(pair(ax, ay), pair(bx, by))
}

// Whether `low <= number <= low + span`. A smaller number wraps around, and so is too large.
pub inline fn is_in_span(number: u32, low: u32, span: u32) -> Bool {
  claim if Int(low) + span < 1 << 32 { result == (low <= number <= Int(low) + span) }

  number -% low <= span
}

// Unlike `min` and `max`, these take no care over NaN, and are one instruction.
pub inline fn lesser(a: F32, b: F32) -> F32 {
  if a < b { a } else { b }
}

pub inline fn greater(a: F32, b: F32) -> F32 {
  if a > b { a } else { b }
}

pub inline fn row_at<T: Plain>(items: [T], at: Int) -> [T; lanes] {
  part = items[at..at + lanes]
  var row = [part[0]; lanes]
  for k in 0..lanes { row[k] = part[k] }
  row
}

type Bit = u32 where it < 8

// For each mask of eight bits, the positions of those that are set.
const set_bits: List<[Bit; 8]> = List.filled_by(256, mask => {
  var positions = [Bit(0); 8], count = 0
  for k in 0..8 {
    if (mask >> k) & 1 == 1 {
      positions[count] = Bit(k)
      count += 1
    }
  }

  positions
})

// Copies those of eight items whose bits are set to the start of `to`, and junk to the rest of it.
pub inline fn copy_chosen<T: Plain>(from: [T], chosen: u8, edit to: [T]) {
  require from.size == 8, to.size == 8
  claim every item in to {
    any source in from { identical(item, source) }
  }

  positions = set_bits[Int(chosen)]
  var items = [from[0]; 8], packed = [from[0]; 8]
  for k in 0..8 { items[k] = from[k] }
  for k in 0..8 { packed[k] = items[Int(positions[k])] }
  to.copy_from(packed)
}

// The same for a whole row. `to` needs room for all of it.
pub inline fn push_chosen<T: Plain>(row: [T; lanes], chosen: u16, edit to: [T]) {
  claim every i, item in to {
    identical(item, (old to)[i]) or any source in row { identical(item, source) }
  }

  (low, high) = (u8.wrap(chosen), u8.wrap(chosen >> 8))
  edit room = to[..lanes]
  copy_chosen(row[..8], low, edit room[..8])
  copy_chosen(row[8..], high, edit room[low.count_ones()..low.count_ones() + 8])
}

// Combines the items of each of sixteen rows. Each item goes through `combine` four times.
pub inline fn reduce_each<T: Plain>(
  row: fn(Lane16) -> [T; lanes],
  combine: fn(T, T) -> T,
) -> [T; lanes] {
  var quarters = [row(0); 4]
  for i in 0..4 {
    (first, second) =
      (halve(row(4 * i), row(4 * i + 1), combine), halve(row(4 * i + 2), row(4 * i + 3), combine))
    quarters[i] = halve(first, second, combine)
  }

  halve(halve(quarters[0], quarters[1], combine), halve(quarters[2], quarters[3], combine), combine)
}

pub inline fn sum_each(row: fn(Lane16) -> [F32; lanes]) -> [F32; lanes] {
  reduce_each(row, (a, b) => a + b)
}

// Lays two rows end to end, and combines each pair of neighbors.
inline fn halve<T: Plain>(a: [T; lanes], b: [T; lanes], combine: fn(T, T) -> T) -> [T; lanes] {
  var halved = [a[0]; lanes]
  for k in 0..lanes {
    even = if k < 8 { a[2 * k] } else { b[2 * k - lanes] }
    odd = if k < 8 { a[2 * k + 1] } else { b[2 * k + 1 - lanes] }
    halved[k] = combine(even, odd)
  }

  halved
}

// Visits the position of each bit that's set, from the lowest.
pub inline fn each_lane(chosen: u16, visit: fn(Lane16)) {
  var left = u64(chosen)
  while left != 0 {
    visit(masks.first_set_bit(left))
    left = masks.clear_first_set_bit(left)
  }
}

// The most rows that a batch of circles can have.
pub const most_rows = 48

// Some of the lanes in a batch of rows. Visiting them takes no branch for each row.
pub type Selection {
  pub readonly rows: Size = 0,
  pub readonly chosen: [u16; most_rows] = [0; most_rows],
  pub readonly positions: [u16; most_rows * lanes] = [0; most_rows * lanes],
  pub readonly size: Size = 0,  // how many positions are listed
}

pub fn Selection.new() -> Selection { Selection {} }
pub fn Selection.clear(edit self) { @rows = 0 }

pub inline fn Selection.add_row(edit self, chosen: u16) {
  @chosen[@rows] = chosen
  @rows += 1
}

// Visits each chosen lane's row and lane, in order.
pub inline fn Selection.each(edit self, visit: fn(Size, Lane16)) {
  @list()
  for position in @listed() { visit(Int(position) / lanes, Int(position) % lanes) }
}

// Puts each chosen lane in `listed` just once, as its row times `lanes` plus its lane.
pub inline fn Selection.list(edit self) {
  claim @rows == old @rows and @chosen == old @chosen
  claim @size <= @positions.size and @rows <= most_rows
  claim lists_bits(@positions[..@size], @chosen[..@rows], lanes * @rows)

  @size = list_positions(@chosen[..@rows], edit @positions)
}

pub inline fn Selection.listed(self) -> [u16] { @positions[..@size] }

// The positions are those of the bits that are set, among the first `end` of the masks' bits.
pub spec fn lists_bits(positions: [u16], chosen: [u16], end: Int) -> Bool {
  is_rising(positions)
    and (every position in positions { position < end and is_set(chosen, position) })
    and every position in 0..end {
      if is_set(chosen, position) { positions.has(position) }
    }
}

pub spec fn is_set(chosen: [u16], position: Int) -> Bool {
  0 <= position < lanes * chosen.size and has_bit(chosen[position / lanes], position % lanes)
}

// Lists the position of each bit that's set in a run of rows' masks, and returns their number.
simd fn list_positions(chosen: [u16], edit positions: [u16]) -> Size {
  require chosen.size <= most_rows, positions.size >= lanes * chosen.size
  claim result <= positions.size and lists_bits(positions[..result], chosen, lanes * chosen.size)

  var size: Size = 0
  for row, mask in chosen {
    for half in 0..2 {
      // Every earlier byte's bits are listed. The junk after them is written over.
      invariant lists_bits(positions[..size], chosen, lanes * row + 8 * half)

      bits = u8.wrap(mask >> (8 * half))
      offsets = set_bits[Int(bits)]
      var listed = [u16(0); 8]
      for k in 0..8 { listed[k] = u16(lanes * row + 8 * half) + u16(offsets[k]) }
      proof lists_a_byte_more(positions[..size], chosen, row, half, bits, listed)
      positions[size..size + 8].copy_from(listed)
      size += bits.count_ones()
    }
  }

  size
}
