import ./canyon { Canyon }

fn fresh(seed: Seed) -> Cargo { Cargo(seed, :pure, List.filled_by(9, i => F64(i))) }

fn first_sack_of(cargo: Cargo, gold: GoldLiters) -> Int {
  cargo.contents.find(gold) else panic("every canyon has both minerals")
}

test "a canyon has the gold that its survey says, and the hooks can take it all" (seed: Seed) {
  contents = fresh(seed).contents
  expect contents.size == survey(seed).sacks()
  expect contents.count(gold => gold == 5) == survey(seed).gold
  expect survey(seed).gold <= Hook.all.size
}

test "no letter is luckier than another" {
  for sack in 0..9 {
    times =
      List.filled_by(900, i => gold_in_pure_sacks(i + 5)[sack]).count(gold => gold == all_gold)
    expect 350 < times < 450
  }
}

// The mixed sacks of those canyons from 5 to 9,004 that are chosen.
fn mixed_canyons(is_chosen: fn(Seed) -> Bool) -> List<List<GoldLiters>> {
  seeds = List.filled_by(9000, i => 5 + i)
  seeds.filter(seed => is_chosen(seed)).map(seed => gold_in_sacks(seed, :mixed))
}

test "a mixed canyon's sacks are its seam's list in some order" {
  lists = ["012334455", "001122345", "000011234"]
  for i, sacks in mixed_canyons(_ => true) {
    expect sacks.sorted().map(gold => "{gold}").join("") == lists[i % 3]
  }
}

fn expect_no_lucky_letter(is_chosen: fn(Seed) -> Bool) {
  canyons = mixed_canyons(is_chosen)
  expect canyons.size > 3500
  for sack in 0..9 {
    expect (F64(canyons.sum(sacks => sacks[sack])) / F64(canyons.size)).is_near(2.07, 0.1)
  }
}

test "no letter is luckier in mixed ore" { expect_no_lucky_letter(_ => true) }

test "what a sack holds in pure ore says nothing of it, or of any other, in mixed ore" {
  (sack, gold) = (each(0..9), each(all_gold, all_pyrite))
  expect_no_lucky_letter(seed => gold_in_pure_sacks(seed)[sack] == gold)
}

test "nor does it help to know where the tunnels are, or which way the floor slopes" {
  set_time_limit(120s)
  canyons = List.filled_by(9000, i => Canyon(5 + i))
  for dig in 0..3 {
    expect_no_lucky_letter(seed => {
      canyon = canyons[seed - 5]
      canyon.tunnels.any(tunnel => canyon.digs[dig].x < tunnel.from < canyon.digs[dig + 1].x)
    })

    expect_no_lucky_letter(
      seed => canyons[seed - 5].digs[dig].y < canyons[seed - 5].digs[dig + 1].y
    )
  }
}

test "the load is that of the sacks on hooks, wherever they're moved" {
  var cargo = fresh(5)
  expect cargo.load() == Load {}

  cargo.hang(first_sack_of(cargo, all_gold), :outer_left)
  cargo.hang(first_sack_of(cargo, all_pyrite), :inner_right)
  expect cargo.load() == Load { kilos: 121, moment: -2505, inertia: 92_025 }

  cargo.swap(:outer_left, :inner_right)
  expect cargo.load() == Load { kilos: 121, moment: 690, inertia: 44_100 }

  cargo.swap(:inner_right, :outer_right)
  cargo.drop(:outer_left, 7.0)
  expect cargo.load() == Load { kilos: 96, moment: 2880, inertia: 86_400 }

  cargo.deliver(Canyon(5).depot)
  expect cargo.load() == Load {}
}

test "a full hook takes no second sack, and a hung sack takes no second hook" {
  var cargo = fresh(1)
  cargo.hang(0, :outer_left)
  cargo.hang(1, :outer_left)
  cargo.hang(0, :outer_right)
  expect cargo.places == [Place.hook(:outer_left), Place.ground(1.0, false)]
}
