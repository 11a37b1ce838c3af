// Remembers circles that refitting leaves where they are. Most are reached many times over, and
// only the earliest turn matters. Forgetting one only costs time, so each replaces what's in its
// slot.
import masks { Lane16 }
import ./leads { Turn }
import ./rows { RowSize, each_lane, lanes }
import ./triples { Circles }

// A larger table forgets less, but crowds the atlas out of the cache.
const most_slots = 1 << 14
const proposals_per_slot = 32

// No circle's key is 0.
data Entry { key: u64 = 0, turn: Turn = 0 }

pub type Seen {
  table: List<Entry>,
  size: u16,
  keys: [u64; lanes] = [0; lanes],
  slots: [u32; lanes] = [0; lanes],
}

pub fn Seen.new(proposals: Int) -> Seen {
  size = (proposals / proposals_per_slot).clamp(1, most_slots)
  Seen { table: List.filled(size, Entry {}), size: u16(size) }
}

// Sets the row of circles that `has` and `add` are about.
pub inline fn Seen.look_at(edit self, circles: Circles) {
  var keys = [u64(0); lanes], slots = [u32(0); lanes]
  for k in 0..lanes {
    (x, y) = (u32(circles.xs[k] + (1 << 20)), u32(circles.ys[k] + (1 << 20)))
    radius = u32(circles.radii[k])
    keys[k] = (u64(x) << 42) | (u64(y) << 21) | radius
    hash = ((x ^ (y << 10) ^ (radius << 18)) *% 0x9e37_79b1) >> 16
    slots[k] = (hash * u32(@size)) >> 16
  }

  (@keys, @slots) = (keys, slots)
}

// Returns a bit for each of the first `size` circles that was added by its turn.
pub inline fn Seen.has(self, size: RowSize, turn_of: fn(Lane16) -> Turn) -> u16 {
  var found: u16 = 0
  for k in 0..size {
    entry = @table[Int(@slots[k])]
    found |= u16((entry.key == @keys[k]) & (entry.turn <= turn_of(k))) << k
  }

  found
}

pub inline fn Seen.add(edit self, chosen: u16, turn_of: fn(Lane16) -> Turn) {
  each_lane(chosen, lane => {
    @table[Int(@slots[lane])] = Entry { key: @keys[lane], turn: turn_of(lane) }
  })
}
