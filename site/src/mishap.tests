import test_tabs { becomes_true, css, role, wait }
import ./playing {
  BlankEasel, NoRuler, Player, SilentSpeaker, click_after_a_second, gauge, hold_lift, hooks,
  lift_and_let_go, open_canyon, open_with_kept,
}
import ./rules/craft { Controls }
import ./rules/pilot { controls_toward }
import ./rules/setup { Setup }
import ./rules/vector { Vector }
import ./sight { Ruler }
import ./sound { Speaker }
import ./stage { Easel }

with test_tabs, Easel = BlankEasel {}, Ruler = NoRuler {}, Speaker = SilentSpeaker {}

test "a hard landing gives its speed, opens no sacks and locks the hooks" {
  tab = open_canyon(1)
  tab.press("e")
  lift_and_let_go(tab, 1s)
  wait(10s)
  speed = tab.texts(css("#speed"))[0]
  expect tab.texts(css("#cause")) == ["You touched at {speed}, and the legs can take 3.5 m/s."]
  expect gauge(tab, "speed") > 3.5 and tab.count(css(".assay")) == 0

  for key in ["1", "x"] { tab.press(key) }
  tab.click("Call a tow for $250")
  expect hooks(tab) == "A---"

  lift_and_let_go(tab, 1s)
  wait(10s)
  tab.click("Start over")
  expect hooks(tab) == "----" and gauge(tab, "fuel") == 100.0
}

test "a tow keeps the sacks and fills the tank, and is charged at the assay" {
  set_time_limit(120s)
  var player = Player(1)
  tab = player.tab
  player.hang(1, :inner_left)
  player.crash()
  expect tab.has_text(css(".mishap"), "back to dig 1,")
  tab.click("Call a tow for $250")
  player.trip.tow()
  expect hooks(tab) == "-B--" and gauge(tab, "fuel") == 100.0

  player.fly_to(player.trip.canyon.depot)
  wait(2s)
  expect tab.is_visible("All the gold is home") and tab.texts(css(".ledger dd"))[3] == "−$250"
}

test "a lander that's down safely with a dry tank is offered a tow" {
  set_time_limit(5m)
  var player = Player(1)
  player.hang(1, :inner_left)
  player.hang(0, :inner_right)

  // It hovers just over the pad until the fuel is gone.
  while player.trip.fuel > 0 or player.trip.phase == :flying {
    expect player.trip.phase != :wrecked
    craft = player.trip.craft
    toward_pad = controls_toward(player.trip.canyon.digs[0], craft, player.trip.canyon)
    player.hold(
      Controls { ..toward_pad, is_lifting: craft.position.y + craft.velocity.y < 3.3 },
      100ms,
    )
  }

  expect player.tab.is_visible("Out of fuel") and gauge(player.tab, "fuel") == 0.0
  click_after_a_second(player.tab, "Call a tow for $250")
  expect not player.tab.is_visible("Out of fuel") and gauge(player.tab, "fuel") == 100.0
}

test "a lander that runs dry just over the depot is offered no tow, and gets home" {
  trip = Setup(1).hung("B").burned(100).at_depot().raised(1.0, Vector { y: -1.0 }).trip()
  tab = open_with_kept(trip)
  tab.click("Carry on in canyon 1")
  tab.click("Carry on")
  expect tab.texts(css(".advice")) == ["The tank is dry. A sack dropped on the pad is carried in."]
  always(() => tab.count(css(".mishap")) == 0, () => wait(3s))
  expect tab.is_visible(role(:img, "3 of 3 stars")) and tab.texts(css(".total dd")) == ["$700"]
}

test "Enter calls a tow once the wreck has been seen, and the tow lets go of a held key" {
  tab = open_canyon(1)
  lift_and_let_go(tab, 1500ms)
  expect becomes_true(20s, () => tab.is_visible("Wrecked"))
  wait(300ms)
  tab.press("enter")
  expect tab.is_visible("Wrecked")

  hold_lift(tab, 700ms)
  tab.press("enter")
  wait(2s)
  expect not tab.is_visible("Wrecked")
  expect tab.texts(css(".gauges dd")) == ["0.0 m/s", "0°", "0 m", "100 L"]

  tab.key_up("up")
  hold_lift(tab, 1s)
  expect gauge(tab, "height") > 0.0
}
