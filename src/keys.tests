test "sorting in parts gives a plain sort's order" (keys: List<u64>) {
  var sorted = copy keys
  sort_in_parts(edit sorted, most_parts, 2)
  expect sorted == keys.sorted()
}
