fn check(x: F64) {
  for places in 0..=3 {
    var out: List<u8> = ['=']
    add_fixed(edit out, x, places)
    expect out == "={x.to_fixed(places)}".bytes
  }

  var shortest = List.filled(shortest_size(x), u8(' '))
  put_shortest(edit shortest, x)
  expect shortest == "{x}".bytes
}

test "any number is shown as the library shows it" (x: F64) { check(x) }

test "and so are ties, and their neighbors" (n: i32, places: u8) {
  tie = (F64(n) + 0.5) / scales[places % 4]
  for x in [tie, tie.nextafter(-1e99), tie.nextafter(1e99), F64(n)] { check(x) }
}

test "and the numbers around each power of ten" {
  power = 10.0.powi(each(-4..18))
  for x in [power, power - 0.0004, power - 0.5, power - 1.0, -power, 0.0, -0.0] { check(x) }
}
