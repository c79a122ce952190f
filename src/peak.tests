test "a tie goes to the lowest speed" {
  var peak = Peak { gear: 0, part: 0, limit: none, rpm: 1000.0, torque: 1.0 }
  for rpm in [900.0, 800.0, 850.0] { peak.consider(rpm, 1.0) }
  expect peak.rpm == 800.0
}
