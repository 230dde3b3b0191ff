import test_tabs { css, open_tab, wait }
import ./playing { BlankEasel, SilentSpeaker, gauge, hooks, open_canyon }
import ./rules/canyon { Canyon }
import ./sound { Speaker }
import ./stage { Easel }

with test_tabs, Easel = BlankEasel {}, Speaker = SilentSpeaker {}

test "a canyon is chosen by its number, which goes in the address" {
  tab = open_tab("/")
  expect tab.texts(css("h1")) == ["Fool's Gold Lander"] and tab.value("Canyon") == "1"
  tab.type("Canyon", "4")
  expect tab.texts(css("#survey > *")) == ["Brimstone Narrows", "Gold in 3 of 7 sacks"]
  tab.press("enter")
  expect tab.texts(css("h1")) == ["Brimstone Narrows"] and tab.address() == "/?canyon=4"
  expect gauge(tab, "fuel") == 200.0

  tab.reload()
  expect tab.value("Canyon") == "4"
}

// The page runs as JavaScript, so this also shows that it draws the numbers that other tests do.
test "a link gives the canyon's own rock and sacks" {
  (seed, gold) = each((7, "A"), (4242, "A"), (999_999, "C"))
  tab = open_canyon(seed)
  points = tab.attribute(css(".route .floor"), "points") else ""
  for column, height in Canyon(seed).floor {
    expect points.contains(" {column * 4},{(-height).to_fixed(1)} ")
  }

  for letter in [gold, "B"] { tab.click("Hook sack {letter}") }
  tab.key_down("up")
  wait(2s)
  expect tab.has_text(css("#lean"), "left") and gauge(tab, "lean") > 12.0
}

test "a number that isn't a canyon's can't be flown, and is ignored in a link" {
  text = each("0", "1000000", "-3", "gold", "")
  tab = open_tab("/?canyon={text}")
  expect tab.value("Canyon") == "1"
  tab.type("Canyon", text)
  expect tab.is_disabled("Go prospecting") and tab.is_visible("Choose a canyon from 1 to 999999.")

  tab.click("Any canyon")
  seed = tab.value("Canyon")
  tab.click("Go prospecting")
  expect tab.has_text(css(".heading"), "Canyon {seed} ·")
}

test "the game's keys do nothing on the first screen" {
  tab = open_tab("/")
  tab.press("e")
  tab.key_down("up")
  wait(200ms)
  tab.click("Go prospecting")
  wait(200ms)
  expect hooks(tab) == "----" and gauge(tab, "speed") == 0.0
}
