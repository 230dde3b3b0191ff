import ./cargo { Hook }
import ./ore { GoldLiters, all_gold, all_pyrite, kilos_of }
import ./pilot { lift }

// This works a load out for itself, so that the flight is tested apart from the cargo.
fn load_of(sacks: [(GoldLiters, Hook)]) -> Load {
  Load {
    kilos: sacks.sum(((gold, _)) => kilos_of(gold)),
    moment: sacks.sum(((gold, hook)) => kilos_of(gold) * hook.arm),
    inertia: sacks.sum(((gold, hook)) => kilos_of(gold) * hook.arm * hook.arm),
  }
}

// It starts far below the height at which lift stops.
fn after(time: Duration, load: Load, controls: Controls) -> Craft {
  var craft = Craft { position: Vector { y: -5000.0 } }
  for _ in 0..time.ms() / step_ms { craft = craft.flown(load, craft.throttle_for(controls)) }
  craft
}

fn lean(sacks: [(GoldLiters, Hook)]) -> F64 { after(10s, load_of(sacks), lift).angle.to_degrees() }

test "it leans toward the gold, and half as far on the inner hooks" {
  expect lean([(all_gold, :outer_left), (all_pyrite, :outer_right)]).is_near(-14.6, 0.1)
  expect lean([(all_pyrite, :outer_left), (all_gold, :outer_right)]).is_near(14.6, 0.1)
  expect lean([(all_pyrite, :inner_left), (all_gold, :inner_right)]).is_near(7.7, 0.1)
}

test "a matched pair flies level, and gold gives itself away by a slower climb" {
  gold = after(2s, load_of([(all_gold, :outer_left), (all_gold, :outer_right)]), lift)
  pyrite = after(2s, load_of([(all_pyrite, :outer_left), (all_pyrite, :outer_right)]), lift)
  expect gold.angle == 0.0 and pyrite.angle == 0.0

  // From rest, the speed is (3600 / kilos - 3) * (1 - e^-0.2) / 0.1.
  expect gold.velocity.y.is_near(6.38, 0.02)
  expect pyrite.velocity.y.is_near(10.48, 0.02)
}

test "gold makes it slower to start a turn" {
  right = Controls { steering: :right }
  gold = after(500ms, load_of([(all_gold, :outer_left), (all_gold, :outer_right)]), right)
  pyrite = after(500ms, load_of([(all_pyrite, :outer_left), (all_pyrite, :outer_right)]), right)
  expect 0.0 < gold.angle < pyrite.angle * 0.8
}

test "in free fall nothing has any weight, so it doesn't lean" {
  expect after(3s, load_of([(all_gold, :outer_left)]), Controls {}).angle == 0.0
}

// The 2,401 ways to leave each hook empty, or hang a sack with 0 to 5 liters of gold on it.
fn every_load() -> List<Load> {
  List.filled_by(7.pow(4), choice => {
    var sacks = List<(GoldLiters, Hook)>()
    for i, hook in Hook.all {
      if GoldLiters.of(choice / 7.pow(i) % 7) is some(gold) { sacks.push((gold, hook)) }
    }

    load_of(sacks)
  })
}

test "no load leans away from its heavy side, and neither side is favored" {
  for load in every_load() {
    craft = after(10s, load, lift)
    expect (craft.angle > 0.0, craft.angle < 0.0) == (load.moment > 0, load.moment < 0)

    mirror = after(10s, Load { ..load, moment: -load.moment }, lift)
    expect mirror.angle.is_near(-craft.angle, 1e-9)
    expect mirror.position.x.is_near(-craft.position.x, 1e-6)
  }
}

test "whatever is on the hooks, it can climb while steering either way" {
  for load in every_load() {
    for steering in [Steering.left, Steering.right] {
      craft = after(10s, load, Controls { is_lifting: true, steering })
      expect craft.velocity.y > 1.0
      expect craft.velocity.x * steering.sign > 1.0
    }
  }
}

test "there's no lift above the canyon" {
  craft = Craft { position: Vector { y: highest_lift } }
  expect craft.throttle_for(lift) == Throttle {}
}
