// Starts a stream on holes that are their own indexes.
fn Picker.start_counting(edit self, stream: Size, rng: random.Rng, size: Size) {
  @start(stream, rng, (edit holes) => {
    for index in 0..size { holes[index] = u32(index) }
    size
  })
}

fn Picker.expect_batch(self, stream: Size, edit rng: random.Rng, size: Size) {
  for draw in 0..batch {
    expect @picks[stream].seconds[draw] == rng.below(size)
    expect @picks[stream].thirds[draw] == rng.below(size)
  }
}

test "each stream picks what its generator would" (seed: u64, sizes: [u8; streams]) {
  var picker = Picker(256), rngs = List.filled_by(streams, stream => random.stream(seed, stream))
  for stream, rng in rngs { picker.start_counting(stream, rng, Int(sizes[stream]) + 1) }
  for _ in 0..2 {
    picker.pick()
    for stream in 0..streams {
      picker.expect_batch(stream, edit rngs[stream], Int(sizes[stream]) + 1)
    }
  }
}

// Returns a generator whose first draw is `bits`. The constants are the inverses of 9 and 5.
fn about_to_draw(bits: u64) -> random.Rng {
  word = (bits *% 0x8e38_e38e_38e3_8e39).rotate_right(7) *% 0xcccc_cccc_cccc_cccd
  random.Rng.from_stand_in(
    (0x1234_5678_9abc_def1, word, 0xfedc_ba98_7654_3217, 0x0f1e_2d3c_4b5a_6978)
  ) else panic("it isn't zero")
}

test "a draw that's on the edge between two holes, or is drawn again, is the generator's too" {
  third: u64 = 0x5555_5555_5555_5555
  bits = each(0, 1, third - 1, third, third + 1, 2 * third, 2 * third + 1, u64.max_value())
  var trial = about_to_draw(bits), rng = about_to_draw(bits), picker = Picker(3)
  expect trial.next() == bits
  picker.start_counting(7, rng, 3)
  for _ in 0..2 {
    picker.pick()
    picker.expect_batch(7, edit rng, 3)
  }
}
