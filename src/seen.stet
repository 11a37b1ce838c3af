// Remembers circles that refitting leaves where they are. Most are reached many times over, and
// only the earliest turn matters. Forgetting one only costs time, so each replaces what's in its
// slot.
import masks { Lane16 }
import ./leads { Turn }
import ./rows { RowSize, each_lane, lanes }
import ./triples { Circles }

const slot_bits = 13
type Slot = u32 where it < 1 << slot_bits

// No circle's key is 0.
data Entry { key: u64 = 0, turn: Turn = 0 }

pub type Seen {
  table: Box<[Entry; 1 << slot_bits]> = Box.of([Entry {}; 1 << slot_bits]),
  keys: [u64; lanes] = [0; lanes],
  slots: [Slot; lanes] = [0; lanes],
}

pub fn Seen.new() -> Seen { Seen {} }

// Sets the row of circles that `has` and `add` are about.
pub inline fn Seen.look_at(edit self, circles: Circles) {
  var keys = [u64(0); lanes], slots = [Slot(0); lanes]
  for k in 0..lanes {
    (x, y) = (u32(circles.xs[k] + (1 << 20)), u32(circles.ys[k] + (1 << 20)))
    radius = u32(circles.radii[k])
    keys[k] = (u64(x) << 42) | (u64(y) << 21) | radius
    slots[k] = ((x ^ (y << 10) ^ (radius << 18)) *% 0x9e37_79b1) >> (32 - slot_bits)
  }

  (@keys, @slots) = (keys, slots)
}

// Returns a bit for each of the first `size` circles that was added by its turn.
pub inline fn Seen.has(self, size: RowSize, turn_of: fn(Lane16) -> Turn) -> u16 {
  var found: u16 = 0
  for k in 0..size {
    entry = @table[Int(@slots[k])]
    found |= u16((entry.key == @keys[k]) & (entry.turn <= turn_of(k))) << k
  }

  found
}

pub inline fn Seen.add(edit self, chosen: u16, turn_of: fn(Lane16) -> Turn) {
  each_lane(chosen, lane => {
    @table[Int(@slots[lane])] = Entry { key: @keys[lane], turn: turn_of(lane) }
  })
}
