// Remembers circles that refitting leaves where they are, and whose ceilings were too low. Most are
// reached many times over. Forgetting one only costs time, so each simply replaces what's in its
// slot.
import ./rows { each_lane, lanes }
import ./triples { Circles }

const slot_bits = 14
type Slot = u32 where it < 1 << slot_bits

pub type Rejects {
  table: Box<[u64; 1 << slot_bits]> = Box.of([0; 1 << slot_bits]),
  keys: [u64; lanes] = [0; lanes],
  slots: [Slot; lanes] = [0; lanes],
}

pub fn Rejects.new() -> Rejects { Rejects {} }

inline fn Rejects.find_slots(edit self, circles: Circles) {
  var keys = [u64(0); lanes], slots = [Slot(0); lanes]
  for k in 0..lanes {
    (x, y) = (u32(circles.xs[k] + (1 << 20)), u32(circles.ys[k] + (1 << 20)))
    radius = u32(circles.radii[k])
    keys[k] = (u64(x) << 42) | (u64(y) << 21) | radius
    slots[k] = ((x ^ (y << 10) ^ (radius << 18)) *% 0x9e37_79b1) >> (32 - slot_bits)
  }

  (@keys, @slots) = (keys, slots)
}

// Returns a bit for each circle that's remembered.
pub inline fn Rejects.has(edit self, circles: Circles) -> u16 {
  @find_slots(circles)
  var found: u16 = 0
  for k in 0..circles.size { found |= u16(@table[Int(@slots[k])] == @keys[k]) << k }
  found
}

pub inline fn Rejects.add(edit self, circles: Circles, chosen: u16) {
  @find_slots(circles)
  each_lane(chosen, lane => { @table[Int(@slots[lane])] = @keys[lane] })
}
