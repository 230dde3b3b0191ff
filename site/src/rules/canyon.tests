test "a seed always gives the same canyon, and its neighbor gives another" (seed: Seed) {
  expect Canyon(seed) == Canyon(seed)
  expect Canyon(seed) != Canyon(seed % 999_999 + 1)
}

test "every pad is flat from edge to edge, and open to the sky" (seed: Seed) {
  canyon = Canyon(seed)
  for pad in canyon.digs + [canyon.depot] {
    for offset in -16..=16 {
      expect canyon.floor_at(pad.x + F64(offset)) == pad.y
      expect canyon.roof_at(pad.x + F64(offset)) == sky
    }
  }
}

test "each dig has the sacks that the survey says" (seed: Seed) {
  canyon = Canyon(seed)
  counts = canyon.digs.map(dig => canyon.sack_spots.count(x => dig.covers(x)))
  expect counts == survey(seed).digs
}

test "there's always room to fly from the first dig to the depot" (seed: Seed) {
  canyon = Canyon(seed)
  var x = canyon.digs[0].x
  while x < canyon.depot.x {
    expect canyon.roof_at(x) - canyon.floor_at(x) > 22.0
    x += 1.0
  }
}

test "heights run straight between columns, and carry on past the ends" {
  heights = [10.0, 2.0, 6.0]
  expect [-9.0, 1.0, 4.0, 7.0, 99.0].map(x => height_at(heights, x)) == [10.0, 8.0, 2.0, 5.0, 6.0]
}
