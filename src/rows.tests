test "a pair keeps its x and y" (x: i16, y: i16) {
  expect x_of(pair(x, y)) == x and y_of(pair(x, y)) == y
}

test "the chosen items are copied in order" {
  chosen = u8(each(0..256))
  items = List.filled_by(8, k => u32(k))
  var to = [u32(9); 8]
  copy_chosen(items, chosen, edit to)
  expect to[..chosen.count_ones()] == items.filter(k => (chosen >> Int(k)) & 1 == 1)
}

test "each row's sum goes in its own lane" (items: [[u8; lanes]; lanes]) {
  var rows = [[F32(0); lanes]; lanes]
  for i in 0..lanes {
    for k in 0..lanes { rows[i][k] = F32(items[i][k]) }
  }

  expect sum_each(i => rows[i]).list() == rows.map(row => row.sum())
}

test "the chosen positions are listed and visited in order" (chosen: u16) {
  expected = List.filled_by(lanes, k => u16(k)).filter(k => (chosen >> Int(k)) & 1 == 1)
  var listed = [u16(0); 3 * lanes], visited = List<u16>()
  expect list_positions([0, 0, chosen], edit listed) == expected.size
  each_lane(chosen, lane => visited.push(u16(lane)))
  expect visited == expected and listed[..expected.size] == expected.map(k => k + 32)
}
