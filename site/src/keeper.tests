// The trip that the browser keeps, as one tab sees it. See also tabs.tests and breaks.tests.
import json
import test_tabs { BrowserTab, css, open_tab, role, wait }
import ./playing {
  BlankEasel, NoRuler, Player, SilentSpeaker, click_after_a_second, gauge, hold_lift, hooks,
  is_paused, kept_in, lift_and_let_go, main_button, open_canyon, reload_and_carry_on,
}
import ./rules/craft { Controls }
import ./rules/ore { Ore }
import ./rules/pilot { lift }
import ./sight { Ruler }
import ./sound { Speaker }
import ./stage { Easel }
import ./rules/logbook { Logbook }

with test_tabs, Easel = BlankEasel {}, Ruler = NoRuler {}, Speaker = SilentSpeaker {}

fn paused_over_canyon_5() -> BrowserTab {
  tab = open_canyon(5)
  for key in ["e", "e"] { tab.press(key) }
  tab.click("Hunch for sack A: Mark")
  lift_and_let_go(tab, 1500ms)
  tab.press("p")
  tab
}

fn expect_back_over_canyon_5(tab: BrowserTab) {
  expect main_button(tab) == ["Carry on in canyon 5"]
  tab.click("Carry on in canyon 5")
  wait(1s)
  expect is_paused(tab) and tab.address() == "/?canyon=5"
  expect hooks(tab) == "A--B" and tab.texts(css(".mark-button")) == ["Gold?", "Mark"]
  expect tab.texts(css(".gauges dd")) == ["9.4 m/s", "0°", "8 m", "248 L"]
}

test "a trip outlasts a reload" {
  tab = paused_over_canyon_5()
  tab.reload()
  expect_back_over_canyon_5(tab)
}

test "a trip outlasts choosing a canyon, and looking at others" {
  tab = paused_over_canyon_5()
  tab.click("Choose a canyon")
  tab.type("Canyon", "7")
  tab.click("Any canyon")
  expect_back_over_canyon_5(tab)
}

test "going prospecting asks before it replaces the kept trip, and declining changes nothing" {
  tab = paused_over_canyon_5()
  tab.click("Choose a canyon")
  before = tab.stored(:local, "trip")
  tab.type("Canyon", each("7", "5"))
  if each(false, true) { tab.press_in("Canyon", "enter") } else { tab.click("Go prospecting") }
  expect tab.is_visible("Give up your trip in canyon 5?")
  if each(false, true) { tab.press("escape") } else { tab.click("Keep it") }
  expect tab.stored(:local, "trip") == before and tab.address() == "/?canyon=5"
  expect_back_over_canyon_5(tab)
}

test "accepting starts the new canyon afresh, and the old trip is gone" {
  tab = paused_over_canyon_5()
  tab.click("Choose a canyon")
  tab.type("Canyon", "7")
  tab.click("Go prospecting")
  click_after_a_second(tab, "Start a new trip")
  expect tab.has_text(css(".heading"), "Canyon 7 ·") and tab.count(css("dialog")) == 0
  expect hooks(tab) == "----" and gauge(tab, "fuel") == 250.0
  tab.reload()
  expect main_button(tab) == ["Go prospecting"]
}

test "a canyon in the logbook asks too" {
  tab = paused_over_canyon_5()
  tab.store(:local, "logbook", `{"best":[[1,{"stars":3,"pay":900}]]}`)
  tab.click("Choose a canyon")
  tab.click("Logbook")
  tab.click(role(:button, "Greenhorn Gulch"))
  tab.click("Keep it")
  tab.click("Close")
  expect_back_over_canyon_5(tab)
}

test "starting over doesn't ask, and ends the kept trip" {
  var player = Player(1)
  tab = player.tab
  player.crash()
  button = each("Start over", "Start this canyon over")
  if button != "Start over" { tab.press("p") }
  click_after_a_second(tab, button)
  expect gauge(tab, "fuel") == 100.0 and tab.count(css("dialog")) == 0
  tab.reload()
  expect main_button(tab) == ["Go prospecting"]
}

test "a wreck is still a wreck, and the tow and both flights are charged for" {
  set_time_limit(120s)
  var player = Player(1)
  tab = player.tab
  player.crash()
  expect tab.has_text(css("#cause"), "You touched at 10.8 m/s")
  reload_and_carry_on(tab)
  expect tab.has_text(css("#cause"), "You touched at 10.8 m/s") and not is_paused(tab)

  click_after_a_second(tab, "Call a tow for $250")
  player.trip.tow()
  reload_and_carry_on(tab)
  player.fly_to(player.trip.canyon.depot)
  wait(2s)

  // The first flight burned 20 mL in each of 149 steps.
  fuel_liters = (2980 + 100_000 - player.trip.fuel) / 1000
  expect tab.texts(css(".ledger small"))[2..].map(text => Text(text.trim()))
    == ["{fuel_liters} L × $3", "1 × $250"]
}

test "a dropped sack lies where it fell, and getting home ends the kept trip" {
  set_time_limit(120s)
  var player = Player(1)
  tab = player.tab
  player.hang(0, :outer_left)
  player.hang(1, :outer_right)
  player.drop(:outer_left)
  reload_and_carry_on(tab)
  expect hooks(tab) == "---B" and tab.is_visible("Hook sack A") and not is_paused(tab)
  tab.press("p")
  expect kept_in(tab)?.trip()?.places().first() == some(:ground(69.0, true))
  tab.click("Carry on")

  player.swap(:outer_right, :inner_right)
  player.fly_to(player.trip.canyon.depot)
  wait(2s)
  expect tab.texts(css("#brought_home strong")) == ["B: gold"]
  expect tab.texts(css("#thrown_away strong")) == ["A: pyrite"]
  expect tab.is_visible(role(:img, "3 of 3 stars"))

  tab.reload()
  expect main_button(tab) == ["Go prospecting"]
  expect json.decode<Logbook>(tab.stored(:local, "logbook") else "").best.get(1)?.stars == 3
}

test "a trip that hasn't begun isn't kept" {
  tab = open_canyon(5)
  tab.reload()
  expect main_button(tab) == ["Go prospecting"]
  tab.click("Go prospecting")
  expect hooks(tab) == "----" and tab.count(css("dialog")) == 0
}

test "the kept trip is offered whichever canyon the address names" {
  tab = paused_over_canyon_5()
  tab.visit(each("/", "/?canyon=7"))
  expect tab.is_focused("Carry on in canyon 5")
  expect_back_over_canyon_5(tab)
}

test "a kept trip that's spoiled is passed over, and the logbook still opens" {
  tab = paused_over_canyon_5()
  tab.reload()
  text = tab.stored(:local, "trip") else panic("nothing was kept")
  spoiled = each(
    "means nothing",
    text.replace("outer_right", "outer_left"),
    text.replace(`[0,"trusted"]`, `[9,"trusted"]`),
  )
  tab.store(:local, "trip", spoiled)
  tab.store(:local, "logbook", `{"best":[[1,{"stars":3,"pay":900}]]}`)
  tab.reload()
  expect main_button(tab) == ["Go prospecting"]
  tab.click("Logbook")
  expect tab.is_visible(role(:img, "3 of 3 stars"))
  tab.click("Close")

  tab.click("Go prospecting")
  expect hooks(tab) == "----" and gauge(tab, "fuel") == 250.0
  tab.press("e")
  tab.reload()
  expect main_button(tab) == ["Carry on in canyon 5"]
}

fn is_saved(player: Player) -> Bool { kept_in(player.tab)?.trip() == player.trip }

test "it's saved at each move of a sack, mark, touchdown and tow, and on pausing" {
  set_time_limit(120s)
  var player = Player(2)
  tab = player.tab
  player.hang(0, :outer_left)
  expect is_saved(player)
  player.hang(1, :inner_right)
  player.swap(:outer_left, :inner_left)
  expect is_saved(player)
  for label in ["A: Mark", "B: Mark", "B: Gold?"] { tab.click("Hunch for sack {label}") }
  expect kept_in(tab)?.restored_marks().values() == some([5, 0])

  player.hold(lift, 300ms)
  player.hold(Controls {}, 200ms)
  tab.press("p")
  expect is_saved(player)
  tab.click("Carry on")

  player.fly_to(player.trip.canyon.digs[1])
  expect kept_in(tab)?.trip()?.craft == player.trip.craft and kept_in(tab)?.trip()?.last_dig == 1
  player.drop(:inner_left)
  expect is_saved(player)

  player.crash()
  expect is_saved(player)
  reload_and_carry_on(tab, canyon: 2)
  click_after_a_second(tab, "Call a tow for $250")
  player.trip.tow()
  expect is_saved(player) and player.trip.craft.position.x == player.trip.canyon.digs[1].x
}

test "it's saved from take-off, and at least every two seconds, even while time is slowed" {
  tab = open_canyon(1)
  hold_lift(tab, 100ms)
  expect kept_in(tab)?.trip()?.phase == some(:flying)
  if each(false, true) { tab.press("1") }
  for _ in 0..5 {
    before = kept_in(tab)
    wait(2s)
    expect kept_in(tab) != before
  }
}

test "with storage full, the player is told, and the trip still outlasts choosing a canyon" {
  tab = open_canyon(5)
  tab.set_storage_full(true)
  tab.press("e")
  expect tab.is_visible("Your changes couldn't be saved on this device.")
  if each(false, true) {
    tab.hide()
    tab.show()
  }

  tab.press("p")
  tab.click("Choose a canyon")
  tab.click("Carry on in canyon 5")
  expect hooks(tab) == "A---"
}

test "a save that failed is tried again on leaving" {
  tab = open_canyon(5)
  tab.press("e")
  tab.set_storage_full(true)
  tab.press("e")
  tab.set_storage_full(false)
  tab.reload()
  tab.click("Carry on in canyon 5")
  expect hooks(tab) == "A--B"
}

// In canyon 5 sacks A and B are pyrite and C is gold, and in canyon 7 only A is gold. In mixed ore
// they hold 3, 5 and 3 liters, and 4, 3 and 0.
test "what's stored is the same whatever is in the sacks, and names no mineral" {
  ore = each(Ore.pure, Ore.mixed)
  texts = [5, 7].map(seed => {
    tab = open_canyon(seed, ore, browser: "browser {seed}")
    for key in ["e", "e", "e", "1", "g", "x", "4", "g", "g"] { tab.press(key) }
    expect tab.stored_keys(:local) == ["trip"]
    text = tab.stored(:local, "trip") else panic("nothing was kept")
    expect ["gold", "pyrite", "kilos"].all(word => not text.contains(word))

    // The sacks at the later digs lie where each canyon's rock puts them.
    trip = kept_in(tab)?.trip() else panic("it can't be read")
    var masked = text.replace(`"seed":` + "{seed}", "")
    for spot in trip.canyon.sack_spots[3..] { masked = masked.replace("{spot}", "") }
    masked
  })

  expect texts[0] == texts[1]
}

test "marks are stored in the words for their ore, and a screen reader hears of a hunch" {
  (ore, ending) = each(
    (Ore.pure, `"marks":[[0,"trusted"],[1,"doubted"]]}`),
    (Ore.mixed, `"marks":[[0,{"guessed":5}],[1,{"guessed":4}]]}`),
  )

  tab = open_canyon(5, ore)
  for key in ["e", "e", "1", "g", "1", "4", "g", "g"] { tab.press(key) }
  expect (tab.stored(:local, "trip") else "").ends_with(ending)
  expect tab.is_visible("Hunch for sack A: {if ore == :pure { "Gold?" } else { "5?" }}")
}

fn paused_over_mixed_canyon_5() -> BrowserTab {
  tab = open_canyon(5, :mixed)
  tab.press("e")
  for mark in ["Mark", "5?"] { tab.click("Hunch for sack A: {mark}") }
  lift_and_let_go(tab, 1500ms)
  tab.press("p")
  tab
}

test "a mixed trip is carried on as mixed, whichever ore the address names" {
  tab = paused_over_mixed_canyon_5()
  before = tab.screen()
  if each(false, true) { tab.visit("/?canyon=5") } else { tab.reload() }
  expect main_button(tab) == ["Carry on in canyon 5, mixed ore"]
  tab.click("Carry on in canyon 5, mixed ore")
  expect tab.screen() == before and tab.address() == "/?canyon=5&ore=mixed"
  expect hooks(tab) == "A---" and tab.texts(css(".mark-button")) == ["4?"]
  expect tab.texts(css("#speed, #lean, #fuel")) == ["7.7 m/s", "15° left", "298 L"]
}

test "starting the same canyon in the other ore asks first" {
  tab = paused_over_mixed_canyon_5()
  tab.reload()
  tab.click("Pure ore")
  tab.click("Go prospecting")
  expect tab.is_visible("Give up your trip in canyon 5, mixed ore?")
  click_after_a_second(tab, "Start a new trip")
  expect hooks(tab) == "----" and gauge(tab, "fuel") == 250.0
}

test "a mixed trip is passed over if its ore or a mark is spoiled" {
  tab = paused_over_mixed_canyon_5()
  tab.reload()
  text = tab.stored(:local, "trip") else panic("nothing was kept")
  tab.store(
    :local,
    "trip",
    each(
      text.replace(`"mixed"`, `"tin"`),
      text.replace(`{"guessed":4}`, `{"guessed":6}`),
      text.replace(`{"guessed":4}`, `"trusted"`),
    ),
  )
  tab.reload()
  expect main_button(tab) == ["Go prospecting"]
}

// The last version without mixed ore wrote this.
const older_trip = `{"snapshot":{"seed":5,"places":[{"hook":"outer_left"},{"hook":"outer_right"},{"ground":[83.9,false]},{"ground":[231.5,false]},{"ground":[233.7,false]},{"ground":[351.5,false]},{"ground":[353.7,false]},{"ground":[487.5,false]},{"ground":[489.7,false]}],"craft":{"position":{"x":72,"y":10.876100257265636},"velocity":{"x":0,"y":9.384100904446175},"angle":0,"spin":0},"throttle":{"left":1,"right":1},"phase":"flying","last_dig":0,"fuel":247020,"burned":2980,"tows":0},"marks":[[0,"trusted"],[1,"doubted"]]}`

test "a trip that was kept before there was mixed ore carries on as pure" {
  tab = open_tab("/?canyon=5&ore=mixed")
  tab.store(:local, "trip", older_trip)
  tab.reload()
  tab.click("Carry on in canyon 5")
  expect tab.address() == "/?canyon=5" and tab.is_visible("Canyon 5 · gold in 4 of 9 sacks")
  expect hooks(tab) == "A--B" and tab.texts(css(".mark-button")) == ["Gold?", "Pyrite?"]
  expect gauge(tab, "fuel") == 248.0 and kept_in(tab)?.trip()?.tank == 250_000
}
