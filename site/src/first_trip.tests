// README.md's first trip, step by step. If either changes, change the other.
import test_tabs { css, open_tab, role, wait }
import ./playing { BlankEasel, NoRuler, Player, SilentSpeaker, hooks }
import ./rules/pilot { controls_toward, lift }
import ./rules/trip { Trip }
import ./sight { Ruler }
import ./sound { Speaker }
import ./stage { Easel }

with test_tabs, Easel = BlankEasel {}, Ruler = NoRuler {}, Speaker = SilentSpeaker {}

test "the README's first trip goes as it says" {
  set_time_limit(120s)
  tab = open_tab("/?canyon=1")
  tab.set_frame_rate(10)
  tab.click("Go prospecting")
  wait(300ms)
  var player = Player { tab, trip: Trip(1) }

  for key in ["e", "e"] { tab.press(key) }
  player.trip.hang(0, :outer_left)
  player.trip.hang(1, :outer_right)
  expect hooks(tab) == "A--B"

  player.hold(lift, 1s)
  expect tab.has_text(css("#lean"), "right")

  player.drop(:outer_left)
  player.swap(:outer_right, :inner_right)
  expect hooks(tab) == "--B-"

  while player.trip.phase == :flying {
    player.hold(
      controls_toward(player.trip.canyon.depot, player.trip.craft, player.trip.canyon),
      100ms,
    )
  }

  wait(2s)
  expect tab.is_visible("A true prospector") and tab.is_visible(role(:img, "3 of 3 stars"))
  expect tab.texts(css("#brought_home strong, #thrown_away strong")) == ["B: gold", "A: pyrite"]
  expect tab.texts(css(".ledger small"))[2].trim() == "30 L × $3"
  expect tab.texts(css(".total dd")) == ["$910"]
}
