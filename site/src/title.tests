import test_tabs { BrowserTab, css, open_tab, wait }
import ./playing {
  BlankEasel, NoRuler, SilentSpeaker, click_after_a_second, gauge, hold_lift, hooks, open_canyon,
}
import ./rules/canyon { Canyon }
import ./sight { Ruler }
import ./sound { Speaker }
import ./stage { Easel }

with test_tabs, Easel = BlankEasel {}, Ruler = NoRuler {}, Speaker = SilentSpeaker {}

test "a canyon is chosen by its number, which goes in the address" {
  tab = open_tab("/")
  expect tab.texts(css("h1")) == ["Fool's Gold Lander"] and tab.value("Canyon") == "1"
  tab.type("Canyon", "4")
  expect tab.texts(css("#survey > *")) == ["Brimstone Narrows", "Gold in 3 of 7 sacks"]
  tab.press("enter")
  expect tab.texts(css("h1")) == ["Brimstone Narrows"] and tab.address() == "/?canyon=4"
  expect gauge(tab, "fuel") == 200.0

  tab.reload()
  expect tab.value("Canyon") == "4"
}

// The page runs as JavaScript, so this also shows that it draws the numbers that other tests do.
test "a link gives the canyon's own rock and sacks" {
  (seed, gold) = each((7, "A"), (4242, "A"), (999_999, "C"))
  tab = open_canyon(seed)
  points = tab.attribute(css(".route .floor"), "points") else ""
  for column, height in Canyon(seed).floor {
    expect points.contains(" {column * 4},{(-height).to_fixed(1)} ")
  }

  for letter in [gold, "B"] { tab.click("Hook sack {letter}") }
  hold_lift(tab, 2s)
  expect tab.has_text(css("#lean"), "left") and gauge(tab, "lean") > 12.0
}

test "a number that isn't a canyon's can't be flown, and is ignored in a link" {
  text = each("0", "1000000", "-3", "gold", "")
  tab = open_tab("/?canyon={text}")
  expect tab.value("Canyon") == "1"
  tab.type("Canyon", text)
  expect tab.is_disabled("Go prospecting") and tab.is_visible("Choose a canyon from 1 to 999999.")

  tab.click("Any canyon")
  seed = tab.value("Canyon")
  tab.click("Go prospecting")
  expect tab.has_text(css(".heading"), "Canyon {seed} ·")
}

test "the game's keys do nothing on the first screen" {
  tab = open_tab("/")
  tab.press("e")
  hold_lift(tab, 200ms)
  tab.click("Go prospecting")
  wait(200ms)
  expect hooks(tab) == "----" and gauge(tab, "speed") == 0.0
}

const rich = "Rich seam: 5, 5, 4, 4, 3, 3, 2, 1, 0 L. Best haul 18 L."
const patchy = "Patchy seam: 5, 4, 3, 2, 2, 1, 1, 0, 0 L. Best haul 14 L."
const poor = "Poor seam: 4, 3, 2, 1, 1, 0, 0, 0, 0 L. Best haul 10 L."

fn chosen_ore(tab: BrowserTab) -> List<Text> { tab.texts(css(".ore [aria-pressed=true]")) }

test "a mixed canyon's link offers its seam, which stays in view through the trip" {
  (seed, seam) = each((5, rich), (999_999, patchy), (1000, poor))
  tab = open_tab("/?canyon={seed}&ore=mixed")
  expect chosen_ore(tab) == ["Mixed ore"] and tab.texts(css(".title .seam")) == [seam]
  expect tab.texts(css("#survey small")) == ["More gold than you can carry"]
  tab.click("Go prospecting")
  expect tab.texts(css(".heading p, .cockpit .seam")) == ["Canyon {seed} · mixed ore", seam]
  expect gauge(tab, "fuel") == 300.0 and tab.address() == "/?canyon={seed}&ore=mixed"
}

test "any other address means pure ore" {
  (query, seed, fuel) = each(
    ("canyon=4&ore=mixed", 4, 200.0),
    ("canyon=5&ore=tin", 5, 250.0),
    ("canyon=5", 5, 250.0),
    ("ore=mixed", 5, 250.0),
  )

  // This logbook suggests canyon 5.
  tab = open_tab("/")
  entries = [1, 2, 3, 4].map(done => `[N,{"stars":1,"pay":0}]`.replace("N", "{done}"))
  tab.store(:local, "logbook", `{"best":[ALL]}`.replace("ALL", entries.join(",")))
  tab.visit("/?{query}")
  expect chosen_ore(tab) == ["Pure ore"] and tab.count(css(".seam")) == 0
  tab.click("Go prospecting")
  expect gauge(tab, "fuel") == fuel and tab.address() == "/?canyon={seed}"
}

test "the first canyons say that they're pure only, and the choice comes back after them" {
  tab = open_tab("/?canyon=5")
  tab.click("Mixed ore")
  tab.type("Canyon", "4")
  expect tab.is_visible("Canyons 1 to 4 are pure only.") and tab.is_disabled("Mixed ore")
  expect chosen_ore(tab) == ["Pure ore"] and tab.is_visible("Gold in 3 of 7 sacks")
  tab.type("Canyon", "42")
  expect chosen_ore(tab) == ["Mixed ore"] and tab.texts(css(".ore-note")) == [patchy]
  tab.press("enter")
  expect tab.address() == "/?canyon=42&ore=mixed"
}

test "starting over keeps the ore, and the first screen can change it back" {
  tab = open_canyon(5, :mixed)
  tab.press("p")
  click_after_a_second(tab, "Start this canyon over")
  expect gauge(tab, "fuel") == 300.0 and tab.address() == "/?canyon=5&ore=mixed"

  tab.press("p")
  tab.click("Choose a canyon")
  expect chosen_ore(tab) == ["Mixed ore"]
  tab.click("Pure ore")
  tab.click("Go prospecting")
  expect gauge(tab, "fuel") == 250.0 and tab.address() == "/?canyon=5"
}

test "the longest offer to carry on fits a phone" {
  tab = open_canyon(999_999, :mixed)
  tab.press("e")
  tab.reload()
  tab.resize(320, 568)
  expect not tab.overflows_horizontally("Carry on in canyon 999999, mixed ore")
  expect not tab.overflows_horizontally(css(".title form"))
}
