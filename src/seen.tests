import ./rows { Local, Short }

test "only the very circle that was added is remembered, and from its turn on" (
  x: Local,
  y: Local,
  radius: Short,
  bit: u8,
) {
  var circles = Circles { xs: [x; lanes], ys: [y; lanes], radii: [radius; lanes], size: lanes }
  var seen = Seen(100_000)
  step = i32(1) << (Int(bit) % 20)
  circles.xs[1] = if x < 0 { x + step } else { x - step }
  circles.ys[2] = if y < 0 { y + step } else { y - step }
  circles.radii[3] = radius ^ (i32(1) << (Int(bit) % 14))
  seen.look_at(circles)
  expect seen.has(lanes, _ => 9) == 0

  seen.add(1, _ => 8)
  expect seen.has(lanes, _ => 9) == 0xfff1
  expect seen.has(lanes, lane => u64(lane)) == 0xff00
}
