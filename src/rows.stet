// What the vector code shares. A row is sixteen 32-bit numbers, which is one vector with AVX-512.

pub const lanes = 16

// An x and a y in 16 bits each, so that one instruction finds the squared lengths of a whole row.
// They wrap around, so the difference of two pairs is right if the points are within `max_apart`.
pub type Pair = u32

pub const max_apart = 32_767

pub inline fn pair(x: i32, y: i32) -> Pair { (u32.wrap(x) & 0xffff) | (u32.wrap(y) <<% 16) }
pub inline fn x_of(point: Pair) -> i16 { i16.wrap(point) }
pub inline fn y_of(point: Pair) -> i16 { i16.wrap(point >> 16) }

pub inline fn dot(a: Pair, b: Pair) -> i32 {
  i32(x_of(a)) * i32(x_of(b)) +% i32(y_of(a)) * i32(y_of(b))
}

pub inline fn is_between(squared: u32, inner: i32, outer: i32) -> Bool {
  squared -% u32.wrap(inner *% inner) <= u32.wrap(outer *% outer -% inner *% inner)
}

// Unlike `min` and `max`, these take no care over NaN, and are one instruction.
pub inline fn lesser(a: F32, b: F32) -> F32 {
  if a < b { a } else { b }
}

pub inline fn greater(a: F32, b: F32) -> F32 {
  if a > b { a } else { b }
}

pub inline fn row_at<T: Plain>(items: [T], at: Int) -> [T; lanes] {
  part = items[at..at + lanes]
  var row = [part[0]; lanes]
  for k in 0..lanes { row[k] = part[k] }
  row
}

// For each mask of eight bits, the positions of those that are set.
const set_bits: List<[u8; 8]> = List.filled_by(256, mask => {
  var positions = [u8(0); 8], count = 0
  for k in 0..8 {
    if (mask >> k) & 1 == 1 {
      positions[count] = u8(k)
      count += 1
    }
  }

  positions
})

// Copies those of eight items whose bits are set to the start of `to`, and junk to the rest of it.
pub inline fn copy_chosen<T: Plain>(from: [T], chosen: u8, edit to: [T]) {
  require from.size == 8, to.size == 8

  positions = set_bits[Int(chosen)]
  var items = [from[0]; 8], packed = [from[0]; 8]
  for k in 0..8 { items[k] = from[k] }
  for k in 0..8 { packed[k] = items[Int(positions[k] & 7)] }
  to.copy_from(packed)
}

// The same for a whole row. `to` needs room for all of it.
pub inline fn push_chosen<T: Plain>(row: [T; lanes], chosen: u16, edit to: [T]) {
  (low, high) = (u8.wrap(chosen), u8.wrap(chosen >> 8))
  edit room = to[..lanes]
  copy_chosen(row[..8], low, edit room[..8])
  copy_chosen(row[8..], high, edit room[low.count_ones()..low.count_ones() + 8])
}

// Returns the sum of each of sixteen rows. Each item goes through four additions.
pub inline fn sum_each(row: fn(Int) -> [F32; lanes]) -> [F32; lanes] {
  var quarters = [[F32(0); lanes]; 4]
  for i in 0..4 {
    quarters[i] = halve(halve(row(4 * i), row(4 * i + 1)), halve(row(4 * i + 2), row(4 * i + 3)))
  }

  halve(halve(quarters[0], quarters[1]), halve(quarters[2], quarters[3]))
}

// Lays two rows end to end, and adds each pair of neighbors.
inline fn halve(a: [F32; lanes], b: [F32; lanes]) -> [F32; lanes] {
  var sums = [F32(0); lanes]
  for k in 0..lanes {
    even = if k < 8 { a[2 * k] } else { b[2 * k - lanes] }
    odd = if k < 8 { a[2 * k + 1] } else { b[2 * k + 1 - lanes] }
    sums[k] = even + odd
  }

  sums
}
