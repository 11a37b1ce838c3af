// Picks random pairs of holes for eight anchors at once. Each lane runs its anchor's own stream of
// `random.Rng`, which is xoshiro256**, and picks just what `Rng.below` would.
import random
import ./rows { Pair }

pub const streams = 8

// How many pairs each stream picks at a time.
pub const batch = 128

pub data Picks { seconds: [Pair; batch], thirds: [Pair; batch] }

// A stream can pick from this many holes, which keeps all their places within 32 bits.
pub const most_holes = 1 << 28
type Count = u32 where it <= most_holes + 1

type Start = u64 where it < 1 << 63

// Two blocks of eight draws, each with two picks. A row has each stream's fraction and its place.
type Places = [[[[u32; 2 * streams]; streams]; 2]; 2]

type Words = [u64; streams]
type State = [Words; 4]

pub type Picker {
  pub readonly picks: [Picks; streams],
  state: State,
  sizes: [Count; streams],  // how many holes each stream picks from
  holes: List<Pair>,        // those holes, in a part of `stride` for each stream
  stride: Count,
  places: Places,
}

pub fn Picker.new(room: Size) -> Picker {
  require room <= most_holes

  Picker {
    picks: [Picks { seconds: [0; batch], thirds: [0; batch] }; streams],
    state: [[0; streams]; 4],
    sizes: [0; streams],
    holes: List.filled(streams * (room + 1), 0),
    stride: Count(room + 1),
    places: [[[[0; 2 * streams]; streams]; 2]; 2],
  }
}

// Sets a stream to pick from the holes that `gather` writes, which returns their number.
pub inline fn Picker.start(
  edit self,
  stream: Size,
  rng: random.Rng,
  gather: fn(edit [Pair]) -> Size,
) {
  @sizes[stream] = Count(gather(edit @holes.chunk(stream, @stride)))
  @set_state(stream, rng)
}

fn Picker.set_state(edit self, stream: Size, rng: random.Rng) {
  (@state[0][stream], @state[1][stream], @state[2][stream], @state[3][stream]) = rng.stand_in()
}

// Replaces `picks` with each stream's next batch.
pub fn Picker.pick(edit self) {
  before = copy @state
  fractions = pick_all(edit @state, @sizes, @holes, @stride, edit @places, edit @picks)
  for stream in 0..streams {
    if fractions[stream] <= @sizes[stream] and @sizes[stream] > 0 { @pick_plainly(stream, before) }
  }
}

fn Picker.pick_plainly(edit self, stream: Size, state: State) {
  var rng = random.Rng.from_stand_in(
    (state[0][stream], state[1][stream], state[2][stream], state[3][stream])
  ) else panic("it was a generator's state")
  holes = @holes.chunk(stream, @stride)[..Int(@sizes[stream])]
  for draw in 0..batch {
    @picks[stream].seconds[draw] = holes[rng.below(holes.size)]
    @picks[stream].thirds[draw] = holes[rng.below(holes.size)]
  }

  @set_state(stream, rng)
}

// `below` takes the whole part of size * bits / 2^64, and draws again if the fraction is tiny. This
// multiplies only the top half of the bits, and adds the most that the other half could. That's the
// same pick unless the fraction's 32 bits are at most `size`, so it returns each stream's least.
simd fn pick_all(
  edit state: State,
  sizes: [Count; streams],
  holes: [Pair],
  stride: Count,
  edit places: Places,
  edit picks: [Picks; streams],
) -> [u32; streams] {
  var a = state[0], b = state[1], c = state[2], d = state[3]
  var starts = [Start(0); streams], least = [u32.max_value(); 2 * streams]
  for k in 0..streams { starts[k] = (u64(k * stride) << 32) + sizes[k] }

  // Each block's holes are looked up while the next is drawn, so that the processor has vector and
  // scalar work to do side by side.
  for block in 0..=batch / streams {
    for turn in 0..streams {
      if block < batch / streams {
        for half in 0..2 {
          bits = next(edit a, edit b, edit c, edit d)
          var scaled = [u64(0); streams], row = [u32(0); 2 * streams]
          for k in 0..streams { scaled[k] = (bits[k] >> 32) * u64(sizes[k]) + starts[k] }
          for k in 0..2 * streams { row[k] = u32.wrap(scaled[k / 2] >> (32 * (k % 2))) }
          for k in 0..2 * streams { least[k] = min(least[k], row[k]) }
          places[block % 2][half][turn] = row
        }
      }

      if block > 0 {
        start = (block - 1) * streams
        for k in 0..streams {
          picks[turn].seconds[start + k] = holes[Int(places[1 - block % 2][0][k][2 * turn + 1])]
        }

        for k in 0..streams {
          picks[turn].thirds[start + k] = holes[Int(places[1 - block % 2][1][k][2 * turn + 1])]
        }
      }
    }
  }

  state = [a, b, c, d]
  var fractions = [u32(0); streams]
  for k in 0..streams { fractions[k] = least[2 * k] }
  fractions
}

inline fn next(edit a: Words, edit b: Words, edit c: Words, edit d: Words) -> Words {
  var bits = [u64(0); streams], shifted = [u64(0); streams]
  for k in 0..streams { bits[k] = (b[k] *% 5).rotate_left(7) *% 9 }
  for k in 0..streams { shifted[k] = b[k] <<% 17 }
  for k in 0..streams { d[k] ^= b[k] }
  for k in 0..streams { b[k] ^= c[k] ^ a[k] }
  for k in 0..streams { c[k] ^= a[k] ^ shifted[k] }
  for k in 0..streams { a[k] ^= d[k] }
  for k in 0..streams { d[k] = d[k].rotate_left(45) }
  bits
}
