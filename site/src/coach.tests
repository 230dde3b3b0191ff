import test_tabs { BrowserTab, css }
import ./playing {
  BlankEasel, NoRuler, Player, SilentSpeaker, carry_on_with, hold_lift, open_canyon,
}
import ./rules/cargo { Hook }
import ./rules/pilot { fly_to, lift }
import ./rules/setup { beside_depot, nearly_home }
import ./rules/trip { Trip }
import ./sight { Ruler }
import ./sound { Speaker }
import ./stage { Easel }

with test_tabs, Easel = BlankEasel {}, Ruler = NoRuler {}, Speaker = SilentSpeaker {}

fn advises(tab: BrowserTab, words: Str) -> Bool { tab.has_text(css(".advice"), words) }

test "the advice leads a newcomer from the first sack to the depot" {
  set_time_limit(120s)
  var player = Player(1)
  tab = player.tab
  expect advises(tab, "Hook one on each side")
  player.hang(0, :inner_left)
  player.hang(1, :inner_right)
  expect advises(tab, "Hold ↑ to lift off")
  player.hold(lift, 500ms)
  expect advises(tab, "It leans toward the heavy side")

  tab.press("2")
  expect advises(tab, "Time is slowed. Pick another hook to swap")
  tab.press("escape")

  player.fly_to(player.trip.canyon.depot)
  touch = player.trip.last_contact else panic("it never landed")
  speed = (F64(touch.speed) / 10.0).to_fixed(1)
  expect tab.texts(css(".notices p")) == ["Gentle landing: {speed} m/s at {touch.tilt}°"]
}

test "it says why the engines have stopped high up" {
  tab = open_canyon(1)
  hold_lift(tab, 6s)
  expect advises(tab, "no lift this high")
}

test "in mixed ore, the advice doesn't speak of sacks as gold or pyrite" {
  var trip = Trip(5, :mixed)
  expect advises(carry_on_with(trip), "a liter of gold adds about 14 kg")

  for sack in 0..3 { trip.hang(sack, Hook.all[sack]) }
  fly_to(edit trip, trip.canyon.digs[1])
  trip.hang(3, :outer_right)
  expect advises(carry_on_with(trip), "drop the sack that seems lightest")
}

const warning = "A sack dropped on the pad is carried in"

test "near the depot it warns of the crew, and goes on doing so once a sack is picked" {
  set_time_limit(120s)
  var player = Player(1)
  tab = player.tab
  player.hang(0, :inner_left)
  expect not advises(tab, warning)
  player.approach_depot(height: 8.0)
  expect advises(tab, "Land here for the assay") and advises(tab, "{warning}.")
  tab.press("2")
  expect advises(tab, "Swap, drop or mark this sack") and advises(tab, "{warning}.")
}

test "it warns a lander that stands beside the pad too, in the words for its ore" {
  (pure, mixed) = (beside_depot(5, :pure).hung("AB"), beside_depot(5, :mixed).hung("AB"))
  expect advises(carry_on_with(pure.trip()), "hop to the depot. {warning}.")
  expect advises(carry_on_with(mixed.trip()), "{warning}, up to four in all.")
}

// The advice 20 m over the depot of mixed canyon 6, from its warning on.
fn warning_over_depot(hung: Str, on_pad: Str) -> Text {
  tab = carry_on_with(nearly_home(6, :mixed).hung(hung).on_pad(on_pad, -6.0).raised(20.0).trip())
  tab.texts(css(".advice"))[0].cut_text(warning).1 else panic("there's no warning")
}

test warning_over_depot {
  "BDG", "A"   => ", up to four in all."
  "BDGC", "A"  => ", up to four in all. Sack A would be left."
  "BDGA", "C"  => ", up to four in all. Sack C would be left."
  "IH", "ACEF" => ", up to four in all. Sacks E, F would be left."
}
