fn fresh(seed: Seed) -> Cargo { Cargo(seed, List.filled_by(9, i => F64(i))) }

fn first_sack_of(cargo: Cargo, mineral: Mineral) -> Int {
  cargo.contents.find(mineral.liters) else panic("every canyon has both minerals")
}

test "a canyon has the gold that its survey says, and the hooks can take it all" (seed: Seed) {
  contents = fresh(seed).contents
  expect contents.size == survey(seed).sacks()
  expect contents.count(gold => gold == 5) == survey(seed).gold
  expect survey(seed).gold <= Hook.all.size
}

test "no letter is luckier than another" {
  for sack in 0..9 {
    times = List.filled_by(900, i => contents_for(i + 5)[sack]).count(mineral => mineral == :gold)
    expect 350 < times < 450
  }
}

test "the load is that of the sacks on hooks, wherever they're moved" {
  var cargo = fresh(5)
  expect cargo.load() == Load {}

  cargo.hang(first_sack_of(cargo, :gold), :outer_left)
  cargo.hang(first_sack_of(cargo, :pyrite), :inner_right)
  expect cargo.load() == Load { kilos: 121, moment: -2505, inertia: 92_025 }

  cargo.swap(:outer_left, :inner_right)
  expect cargo.load() == Load { kilos: 121, moment: 690, inertia: 44_100 }

  cargo.swap(:inner_right, :outer_right)
  cargo.drop(:outer_left, 7.0)
  expect cargo.load() == Load { kilos: 96, moment: 2880, inertia: 86_400 }

  cargo.deliver()
  expect cargo.load() == Load {}
}

test "a full hook takes no second sack, and a hung sack takes no second hook" {
  var cargo = fresh(1)
  cargo.hang(0, :outer_left)
  cargo.hang(1, :outer_left)
  cargo.hang(0, :outer_right)
  expect cargo.places == [Place.hook(:outer_left), Place.ground(1.0, false)]
}
