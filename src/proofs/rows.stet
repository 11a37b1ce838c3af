part of rows

pub proof fn differences_wrap(ax: i32, ay: i32, bx: i32, by: i32) {
  spec a = pair(ax, ay)
  spec b = pair(bx, by)
  claim (Int(x_of(a) -% x_of(b)) - (ax - bx)) % 65_536 == 0
  claim (Int(y_of(a) -% y_of(b)) - (ay - by)) % 65_536 == 0
}

pub proof fn squares_fit(a: Pair, b: Pair) {
  spec dx = Int(x_of(a) -% x_of(b))
  spec dy = Int(y_of(a) -% y_of(b))
  claim squared_distance(a, b) == dx * dx + dy * dy
}

// The entries are checked one by one.
proof fn set_bits_of(mask: u8) {
  spec positions = set_bits[Int(mask)]
  spec count = mask.count_ones()
  claim every j in 1..8 { j >= count or positions[j - 1] < positions[j] }
  claim every j in 0..8 { j >= count or (mask >> Int(positions[j])) & 1 == 1 }
  claim every k in 0..8 {
    (mask >> k) & 1 == 0 or any j in 0..8 { j < count and positions[j] == k }
  }
}

proof fn lists_a_byte_more(
  before: [u16],
  chosen: [u16],
  row: Int,
  half: Int,
  bits: u8,
  listed: [u16; 8],
) {
  spec start = lanes * row + 8 * half

  require 0 <= row < chosen.size <= most_rows, 0 <= half < 2
  require bits == u8.wrap(chosen[row] >> (8 * half))
  require every k in 0..8 { listed[k] == start + set_bits[Int(bits)][k] }
  require lists_bits(before, chosen, start)

  claim lists_bits(before + listed[..bits.count_ones()], chosen, start + 8)

  set_bits_of(bits)

  more = listed[..bits.count_ones()]
  prove is_rising(more)
  prove every position in start..start + 8 {
    if is_set(chosen, position) { more.has(position) }
  }
}
