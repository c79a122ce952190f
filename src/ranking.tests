test "margins that differ only in the bits that a key drops are still ranked" {
  engine = Engine { min_rpm: 1.0, max_rpm: 2.0, torque: 1.0, orders: [1.0] }
  speeds = [3.0, 3.0 + 4e-15, 1.5, 3.0 + 2e-15, 3.0, 1e9]
  entries = speeds.map(rpm => Entry { rated_torque: 1.0, rpm, cause: 0, group: 0 })
  pages = [entries, entries[2..3].list(), entries[2..3].list(), entries[..1].list()]
  ranking = Ranking.of(pages, engine)
  places = List.filled_by(9, rank => (ranking.place(rank).page, ranking.place(rank).row))
  expect places == [(0, 5), (0, 1), (0, 3), (0, 0), (0, 4), (3, 0), (0, 2), (1, 0), (2, 0)]
}
