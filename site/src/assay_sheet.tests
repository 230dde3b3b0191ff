import test_tabs { css, role, wait }
import ./playing { BlankEasel, Player, SilentSpeaker, gauge, hooks }
import ./sound { Speaker }
import ./stage { Easel }

with test_tabs, Easel = BlankEasel {}, Speaker = SilentSpeaker {}

// In canyon 1, sack A is pyrite and sack B is gold.
test "a prospector who drops the pyrite and lands the gold gets three stars" {
  set_time_limit(120s)
  var player = Player(1)
  tab = player.tab
  player.hang(0, :outer_left)
  player.hang(1, :outer_right)
  player.drop(:outer_left)
  player.swap(:outer_right, :inner_right)
  player.fly_to(player.trip.canyon.depot)
  liters = 100 - gauge(tab, "fuel").to_int_clamped()
  wait(2s)

  expect tab.is_visible("A true prospector") and tab.is_visible(role(:img, "3 of 3 stars"))
  expect tab.texts(css("#brought_home strong")) == ["B: gold"]
  expect tab.texts(css("#thrown_away strong")) == ["A: pyrite"]
  expect tab.texts(css(".fates small")) == ["96 kg", "25 kg"]
  expect tab.texts(css(".ledger dd"))
    == ["$1,000", "$0", "−${liters * 3}", "$0", "${1000 - liters * 3}"]

  expect tab.is_focused(css(".assay h2"))

  tab.click("Next canyon")
  expect tab.texts(css("h1")) == ["Two-Bit Draw"] and gauge(tab, "fuel") == 150.0
}

test "a fool who brings home the pyrite pays for it, and sees the gold that was left" {
  set_time_limit(120s)
  var player = Player(1)
  tab = player.tab
  player.hang(0, :inner_left)
  tab.click("Hunch for sack A: Mark")
  player.fly_to(player.trip.canyon.depot)
  liters = 100 - gauge(tab, "fuel").to_int_clamped()
  wait(2s)

  expect tab.is_visible("Not a speck of gold") and tab.texts(css(".fates em")) == ["Fooled"]
  expect tab.texts(css("#left_behind strong")) == ["B: gold"]
  expect tab.texts(css("#thrown_away p")) == ["Nothing"]
  expect tab.texts(css(".ledger small")).map(text => Text(text.trim()))
    == ["0 × $1,000", "1 × $200", "{liters} L × $3", "0 × $250"]
  expect tab.texts(css(".total dd")) == ["−${200 + liters * 3}"]

  tab.click("Fly it again")
  tab.click("Hook sack A")
  expect hooks(tab) == "A---" and tab.texts(css(".hunch")) == ["Mark"]
}
