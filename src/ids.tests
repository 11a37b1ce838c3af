test "ids of any length and alphabet read back" (given: List<Text>) {
  var ids = Ids()
  for id in given { ids.add(id) }
  expect ids.size() == given.size
  for index, id in given { expect ids.get(index) == id }
}
