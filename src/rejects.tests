import ./rows { Local, Short }
import ./triples { no_circles }

test "only the very circle that was added is remembered" (
  x: Local,
  y: Local,
  radius: Short,
  bit: u8,
) {
  var circles = Circles { size: lanes, xs: [x; lanes], ys: [y; lanes], radii: [radius; lanes] }
  var rejects = Rejects()
  expect rejects.has(circles) == 0 and rejects.has(Circles { ..no_circles, size: lanes }) == 0

  step = i32(1) << (Int(bit) % 20)
  circles.xs[1] = if x < 0 { x + step } else { x - step }
  circles.ys[2] = if y < 0 { y + step } else { y - step }
  circles.radii[3] = radius ^ (i32(1) << (Int(bit) % 14))
  rejects.add(circles, 1)
  expect rejects.has(circles) == 0xfff1
}
