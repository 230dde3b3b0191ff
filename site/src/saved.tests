// The trip that the browser keeps.
import json
import random { Rng }
import test_tabs { BrowserTab, becomes_true, css, open_blank_tab, open_tab, role, wait }
import ./playing {
  BlankEasel, NoRuler, Player, SilentSpeaker, click_after_a_second, gauge, hold_lift, hooks,
  kept_in, lift_and_let_go, open_canyon,
}
import ./rules/cargo { Hook }
import ./rules/craft { Controls, Steering }
import ./rules/pilot { lift }
import ./rules/trip { Trip }
import ./sight { Ruler }
import ./sound { Speaker }
import ./stage { Easel }

with test_tabs, Easel = BlankEasel {}, Ruler = NoRuler {}, Speaker = SilentSpeaker {}

fn main_button(tab: BrowserTab) -> List<Text> { tab.texts(css(".title .primary")) }

fn is_paused(tab: BrowserTab) -> Bool { tab.count(css("dialog.pause")) == 1 }

// A closing tab would try to quiet the engines, and by then it can't reach the fake speaker.
fn open_muted(seed: Seed, ore: Ore, browser: Str = "tab") -> BrowserTab {
  tab = open_canyon(seed, ore, browser: browser)
  tab.press("m")
  tab
}

fn paused_over_canyon_5() -> BrowserTab {
  tab = open_canyon(5)
  for key in ["e", "e"] { tab.press(key) }
  tab.click("Hunch for sack A: Mark")
  lift_and_let_go(tab, 1500ms)
  tab.press("p")
  tab
}

fn expect_back_over_canyon_5(tab: BrowserTab) {
  expect main_button(tab) == ["Carry on in canyon 5"]
  tab.click("Carry on in canyon 5")
  wait(1s)
  expect is_paused(tab) and tab.address() == "/?canyon=5"
  expect hooks(tab) == "A--B" and tab.texts(css(".hunch")) == ["Gold?", "Mark"]
  expect tab.texts(css(".gauges dd")) == ["9.4 m/s", "0°", "8 m", "248 L"]
}

test "a trip outlasts a reload" {
  tab = paused_over_canyon_5()
  tab.reload()
  expect_back_over_canyon_5(tab)
}

test "a trip outlasts choosing a canyon, and looking at others" {
  tab = paused_over_canyon_5()
  tab.click("Choose a canyon")
  tab.type("Canyon", "7")
  tab.click("Any canyon")
  expect_back_over_canyon_5(tab)
}

test "going prospecting asks before it replaces the kept trip, and declining changes nothing" {
  tab = paused_over_canyon_5()
  tab.click("Choose a canyon")
  before = tab.stored(:local, "trip")
  tab.type("Canyon", each("7", "5"))
  if each(false, true) { tab.press_in("Canyon", "enter") } else { tab.click("Go prospecting") }
  expect tab.is_visible("Give up your trip in canyon 5?")
  if each(false, true) { tab.press("escape") } else { tab.click("Keep it") }
  expect tab.stored(:local, "trip") == before and tab.address() == "/?canyon=5"
  expect_back_over_canyon_5(tab)
}

test "accepting starts the new canyon afresh, and the old trip is gone" {
  tab = paused_over_canyon_5()
  tab.click("Choose a canyon")
  tab.type("Canyon", "7")
  tab.click("Go prospecting")
  click_after_a_second(tab, "Start a new trip")
  expect tab.has_text(css(".heading"), "Canyon 7 ·") and tab.count(css("dialog")) == 0
  expect hooks(tab) == "----" and gauge(tab, "fuel") == 250.0
  tab.reload()
  expect main_button(tab) == ["Go prospecting"]
}

test "a canyon in the logbook asks too" {
  tab = paused_over_canyon_5()
  tab.store(:local, "logbook", `{"best":[[1,{"stars":3,"pay":900}]]}`)
  tab.click("Choose a canyon")
  tab.click("Logbook")
  tab.click(role(:button, "Greenhorn Gulch"))
  tab.click("Keep it")
  tab.click("Close")
  expect_back_over_canyon_5(tab)
}

test "so does the assay, if another tab has kept a trip since" {
  set_time_limit(120s)
  var player = Player(1)
  player.fly_to(player.trip.canyon.depot)
  wait(2s)
  open_canyon(5).press("e")
  player.tab.click(each("Fly it again", "Next canyon"))
  player.tab.click("Keep it")
  player.tab.click("Choose a canyon")
  expect main_button(player.tab) == ["Carry on in canyon 5"]
}

test "starting over doesn't ask, and ends the kept trip" {
  var player = Player(1)
  tab = player.tab
  player.crash()
  button = each("Start over", "Start this canyon over")
  if button != "Start over" { tab.press("p") }
  click_after_a_second(tab, button)
  expect gauge(tab, "fuel") == 100.0 and tab.count(css("dialog")) == 0
  tab.reload()
  expect main_button(tab) == ["Go prospecting"]
}

// The page's frames then fall just as they did before.
fn reload_and_carry_on(tab: BrowserTab, canyon: Seed = 1) {
  tab.reload()
  tab.set_frame_rate(10)
  wait(300ms)
  tab.click("Carry on in canyon {canyon}")
}

test "a wreck is still a wreck, and the tow and both flights are charged for" {
  set_time_limit(120s)
  var player = Player(1)
  tab = player.tab
  player.crash()
  expect tab.has_text(css("#cause"), "You touched at 10.8 m/s")
  reload_and_carry_on(tab)
  expect tab.has_text(css("#cause"), "You touched at 10.8 m/s") and not is_paused(tab)

  click_after_a_second(tab, "Call a tow for $250")
  player.trip.tow()
  reload_and_carry_on(tab)
  player.fly_to(player.trip.canyon.depot)
  wait(2s)

  // The first flight burned 20 mL in each of 149 steps.
  liters = (2980 + 100_000 - player.trip.fuel) / 1000
  expect tab.texts(css(".ledger small"))[2..].map(text => Text(text.trim()))
    == ["{liters} L × $3", "1 × $250"]
}

test "a dropped sack lies where it fell, and getting home ends the kept trip" {
  set_time_limit(120s)
  var player = Player(1)
  tab = player.tab
  player.hang(0, :outer_left)
  player.hang(1, :outer_right)
  player.drop(:outer_left)
  reload_and_carry_on(tab)
  expect hooks(tab) == "---B" and tab.is_visible("Hook sack A") and not is_paused(tab)
  tab.press("p")
  expect kept_in(tab)?.trip()?.places().first() == some(:ground(69.0, true))
  tab.click("Carry on")

  player.swap(:outer_right, :inner_right)
  player.fly_to(player.trip.canyon.depot)
  wait(2s)
  expect tab.texts(css("#brought_home strong")) == ["B: gold"]
  expect tab.texts(css("#thrown_away strong")) == ["A: pyrite"]
  expect tab.is_visible(role(:img, "3 of 3 stars"))

  tab.reload()
  expect main_button(tab) == ["Go prospecting"]
  expect json.decode<Logbook>(tab.stored(:local, "logbook") else "").best.get(1)?.stars == 3
}

test "a trip that hasn't begun isn't kept" {
  tab = open_canyon(5)
  tab.reload()
  expect main_button(tab) == ["Go prospecting"]
  tab.click("Go prospecting")
  expect hooks(tab) == "----" and tab.count(css("dialog")) == 0
}

test "the kept trip is offered whichever canyon the address names" {
  tab = paused_over_canyon_5()
  tab.visit(each("/", "/?canyon=7"))
  expect tab.is_focused("Carry on in canyon 5")
  expect_back_over_canyon_5(tab)
}

test "a kept trip that's spoiled is passed over, and the logbook still opens" {
  tab = paused_over_canyon_5()
  tab.reload()
  text = tab.stored(:local, "trip") else panic("nothing was kept")
  spoiled = each(
    "means nothing",
    text.replace("outer_right", "outer_left"),
    text.replace(`[0,"trusted"]`, `[9,"trusted"]`),
  )
  tab.store(:local, "trip", spoiled)
  tab.store(:local, "logbook", `{"best":[[1,{"stars":3,"pay":900}]]}`)
  tab.reload()
  expect main_button(tab) == ["Go prospecting"]
  tab.click("Logbook")
  expect tab.is_visible(role(:img, "3 of 3 stars"))
  tab.click("Close")

  tab.click("Go prospecting")
  expect hooks(tab) == "----" and gauge(tab, "fuel") == 250.0
  tab.press("e")
  tab.reload()
  expect main_button(tab) == ["Carry on in canyon 5"]
}

fn is_saved(player: Player) -> Bool { kept_in(player.tab)?.trip() == player.trip }

test "it's saved at each move of a sack, mark, touchdown and tow, and on pausing" {
  set_time_limit(120s)
  var player = Player(2)
  tab = player.tab
  player.hang(0, :outer_left)
  expect is_saved(player)
  player.hang(1, :inner_right)
  player.swap(:outer_left, :inner_left)
  expect is_saved(player)
  for label in ["A: Mark", "B: Mark", "B: Gold?"] { tab.click("Hunch for sack {label}") }
  expect kept_in(tab)?.hunches().values() == some([5, 0])

  player.hold(lift, 300ms)
  player.hold(Controls {}, 200ms)
  tab.press("p")
  expect is_saved(player)
  tab.click("Carry on")

  player.fly_to(player.trip.canyon.digs[1])
  expect kept_in(tab)?.trip()?.craft == player.trip.craft and kept_in(tab)?.trip()?.last_dig == 1
  player.drop(:inner_left)
  expect is_saved(player)

  player.crash()
  expect is_saved(player)
  reload_and_carry_on(tab, canyon: 2)
  click_after_a_second(tab, "Call a tow for $250")
  player.trip.tow()
  expect is_saved(player) and player.trip.craft.position.x == player.trip.canyon.digs[1].x
}

test "it's saved from take-off, and at least every two seconds, even while time is slowed" {
  tab = open_canyon(1)
  hold_lift(tab, 100ms)
  expect kept_in(tab)?.trip()?.phase == some(:flying)
  if each(false, true) { tab.press("1") }
  for _ in 0..5 {
    before = kept_in(tab)
    wait(2s)
    expect kept_in(tab) != before
  }
}

test "with two tabs the later move wins, and a tab with no trip under way saves nothing" {
  (first, second, idle) = (open_canyon(5), open_canyon(7), open_canyon(9))
  watching = open_tab("/")
  first.press("e")
  expect main_button(watching) == ["Carry on in canyon 5"]
  second.press("e")
  expect main_button(watching) == ["Carry on in canyon 7"]
  first.press("e")
  expect main_button(watching) == ["Carry on in canyon 5"]
  second.close()
  expect main_button(watching) == ["Carry on in canyon 5"]

  idle.press("p")
  idle.reload()
  idle.close()
  expect main_button(watching) == ["Carry on in canyon 5"]
}

test "closing a tab that was left long ago doesn't bring its trip back" {
  (forgotten, current) = (open_canyon(5), open_canyon(7))
  forgotten.press("e")
  forgotten.hide()
  current.press("e")
  forgotten.close()
  expect kept_in(current)?.trip()?.seed() == 7
}

test "a glance at an old tab doesn't undo a flight in a newer one" {
  first = open_canyon(5)
  for key in ["e", "e"] { first.press(key) }
  first.hide()

  second = open_tab("/")
  second.set_frame_rate(10)
  second.click("Carry on in canyon 5")
  second.press("e")
  hold_lift(second, 1s)
  second.press("p")
  second.close()

  first.show()
  wait(1s)
  first.hide()
  first.show()
  first.reload()
  first.click("Carry on in canyon 5")
  expect hooks(first) == "AC-B" and is_paused(first) and gauge(first, "height") > 0.0
}

test "starting over asks first if it would erase a trip that another tab kept" {
  first = open_canyon(1)
  second = open_canyon(5)
  for key in ["e", "e"] { second.press(key) }
  second.close()

  first.press("p")
  click_after_a_second(first, "Start this canyon over")
  expect first.is_visible("Give up your trip in canyon 5?")
  if each(false, true) {
    click_after_a_second(first, "Start a new trip")
    expect first.count(css("dialog")) == 0 and first.address() == "/?canyon=1"
    expect kept_in(first) is none
  } else {
    first.click("Keep it")
    first.click("Choose a canyon")
    first.click("Carry on in canyon 5")
    expect hooks(first) == "A--B"
  }
}

type Stop = untouched | hooked | in_the_air | just_landed | just_carried_on | wrecked

// A hidden tab that was left at this moment. Just after a landing, its trip goes on changing by
// itself, as the engines' cut-out runs down.
fn left_at(stop: Stop) -> BrowserTab {
  tab = open_muted(1, :pure)
  if stop != :untouched { tab.press("e") }
  if stop is not :untouched | :hooked {
    lift_and_let_go(tab, if stop == :wrecked { 1s } else { 100ms })
  }

  if stop is :just_landed | :just_carried_on | :wrecked {
    expect becomes_true(10s, () => tab.count(css(".touchdown, .mishap")) == 1)
  }

  if stop == :just_carried_on { reload_and_carry_on(tab) }
  tab.hide()
  tab
}

// Another tab keeps a trip in canyon 7, or ends the kept one. A tab that's frozen isn't told.
fn play_elsewhere(tab: BrowserTab, is_ended: Bool) -> Text {
  var trip = Trip(7)
  trip.hang(0, :inner_left)
  text = json.encode(if is_ended { none } else { some(Kept(trip, Map())) })
  tab.store(:local, "trip", text, is_heard: each(true, false))
  text
}

test "looking at a tab and leaving it, in any way, never changes what another tab has kept" {
  set_time_limit(5m)
  tab = left_at(Stop.all[each(0..Stop.all.size)])
  newer = play_elsewhere(tab, is_ended: each(false, true))
  for _ in 0..2 {
    tab.show()
    wait(1s)
    if not is_paused(tab) { tab.press("p") }
    tab.hide()
    expect tab.stored(:local, "trip") == newer
  }

  tab.show()
  watching = open_blank_tab()
  match Break.all[each(0..Break.all.size)] {
    :reload => tab.reload()
    :close_tab => tab.close()
    :choose_canyon => tab.click("Choose a canyon")
  }

  expect watching.stored(:local, "trip") == newer
}

test "at any moment, starting over asks just when the kept trip is another tab's" {
  set_time_limit(5m)
  stop = Stop.all[each(0..Stop.all.size)]
  tab = left_at(stop)
  is_taken_over = each(false, true)
  if is_taken_over { _ = play_elsewhere(tab, is_ended: false) }
  tab.show()
  if stop != :wrecked and not is_paused(tab) { tab.press("p") }
  click_after_a_second(tab, if stop == :wrecked { "Start over" } else { "Start this canyon over" })
  expect tab.is_visible("Give up your trip in canyon 7?") == is_taken_over
  expect kept_in(tab)?.trip()?.seed() == if is_taken_over { some(7) } else { none }
}

test "really playing on in an old tab takes over the kept trip" {
  tab = left_at(:hooked)
  _ = play_elsewhere(tab, is_ended: each(false, true))
  tab.show()
  for key in each("e", "1 g", "1 2", "1 x", "w").split(' ') {
    tab.key_down(key)
    wait(200ms)
    tab.key_up(key)
  }

  expect kept_in(tab)?.trip()?.seed() == 1
}

test "with storage full, the player is told, and the trip still outlasts choosing a canyon" {
  tab = open_canyon(5)
  tab.set_storage_full(true)
  tab.press("e")
  expect tab.is_visible("Your changes couldn't be saved on this device.")
  if each(false, true) {
    tab.hide()
    tab.show()
  }

  tab.press("p")
  tab.click("Choose a canyon")
  tab.click("Carry on in canyon 5")
  expect hooks(tab) == "A---"
}

test "a save that failed is tried again on leaving" {
  tab = open_canyon(5)
  tab.press("e")
  tab.set_storage_full(true)
  tab.press("e")
  tab.set_storage_full(false)
  tab.reload()
  tab.click("Carry on in canyon 5")
  expect hooks(tab) == "A--B"
}

// In canyon 5 sacks A and B are pyrite and C is gold, and in canyon 7 only A is gold. In mixed ore
// they hold 3, 5 and 3 liters, and 4, 3 and 0.
test "what's stored is the same whatever is in the sacks, and names no mineral" {
  ore = each(Ore.pure, Ore.mixed)
  texts = [5, 7].map(seed => {
    tab = open_canyon(seed, ore, browser: "browser {seed}")
    for key in ["e", "e", "e", "1", "g", "x", "4", "g", "g"] { tab.press(key) }
    expect tab.stored_keys(:local) == ["trip"]
    text = tab.stored(:local, "trip") else panic("nothing was kept")
    expect ["gold", "pyrite", "kilos"].all(word => not text.contains(word))

    // The sacks at the later digs lie where each canyon's rock puts them.
    trip = kept_in(tab)?.trip() else panic("it can't be read")
    var masked = text.replace(`"seed":` + "{seed}", "")
    for spot in trip.canyon.sack_spots[3..] { masked = masked.replace("{spot}", "") }
    masked
  })

  expect texts[0] == texts[1]
}

fn paused_over_mixed_canyon_5() -> BrowserTab {
  tab = open_canyon(5, :mixed)
  tab.press("e")
  for mark in ["Mark", "5?"] { tab.click("Hunch for sack A: {mark}") }
  lift_and_let_go(tab, 1500ms)
  tab.press("p")
  tab
}

test "a mixed trip is carried on as mixed, whichever ore the address names" {
  tab = paused_over_mixed_canyon_5()
  before = tab.screen()
  if each(false, true) { tab.visit("/?canyon=5") } else { tab.reload() }
  expect main_button(tab) == ["Carry on in canyon 5, mixed ore"]
  tab.click("Carry on in canyon 5, mixed ore")
  expect tab.screen() == before and tab.address() == "/?canyon=5&ore=mixed"
  expect hooks(tab) == "A---" and tab.texts(css(".hunch")) == ["4?"]
  expect tab.texts(css("#speed, #lean, #fuel")) == ["7.7 m/s", "15° left", "298 L"]
}

test "starting the same canyon in the other ore asks first" {
  tab = paused_over_mixed_canyon_5()
  tab.reload()
  tab.click("Pure ore")
  tab.click("Go prospecting")
  expect tab.is_visible("Give up your trip in canyon 5, mixed ore?")
  click_after_a_second(tab, "Start a new trip")
  expect hooks(tab) == "----" and gauge(tab, "fuel") == 250.0
}

test "a mixed trip is passed over if its ore or a mark is spoiled" {
  tab = paused_over_mixed_canyon_5()
  tab.reload()
  text = tab.stored(:local, "trip") else panic("nothing was kept")
  tab.store(
    :local,
    "trip",
    each(
      text.replace(`"mixed"`, `"tin"`),
      text.replace(`{"guessed":4}`, `{"guessed":6}`),
      text.replace(`{"guessed":4}`, `"trusted"`),
    ),
  )
  tab.reload()
  expect main_button(tab) == ["Go prospecting"]
}

// The last version without mixed ore wrote this.
const older_trip = `{"snapshot":{"seed":5,"places":[{"hook":"outer_left"},{"hook":"outer_right"},{"ground":[83.9,false]},{"ground":[231.5,false]},{"ground":[233.7,false]},{"ground":[351.5,false]},{"ground":[353.7,false]},{"ground":[487.5,false]},{"ground":[489.7,false]}],"craft":{"position":{"x":72,"y":10.876100257265636},"velocity":{"x":0,"y":9.384100904446175},"angle":0,"spin":0},"throttle":{"left":1,"right":1},"phase":"flying","last_dig":0,"fuel":247020,"burned":2980,"tows":0},"marks":[[0,"trusted"],[1,"doubted"]]}`

test "a trip that was kept before there was mixed ore carries on as pure" {
  tab = open_tab("/?canyon=5&ore=mixed")
  tab.store(:local, "trip", older_trip)
  tab.reload()
  tab.click("Carry on in canyon 5")
  expect tab.address() == "/?canyon=5" and tab.is_visible("Canyon 5 · gold in 4 of 9 sacks")
  expect hooks(tab) == "A--B" and tab.texts(css(".hunch")) == ["Gold?", "Pyrite?"]
  expect gauge(tab, "fuel") == 248.0 and kept_in(tab)?.trip()?.tank == 250_000
}

type Break = reload | close_tab | choose_canyon
type Move = lift(Steering) | coast | hang | swap(Hook, Hook) | drop(Hook) | mark(Hook) | tow

fn any_move(edit rng: Rng) -> Move {
  (a, b) = (Hook.all[rng.below(4)], Hook.all[rng.below(4)])
  match rng.below(10) {
    0 | 1 => :lift(Steering.all[rng.below(3)])
    2 | 3 => :coast
    4 | 5 => :hang
    6 => :swap(a, b)
    7 => :drop(a)
    8 => :mark(a)
    else => :tow
  }
}

fn key_of(hook: Hook) -> Text { "{Int(hook) + 1}" }

// The tabs share a clock, so they have to move together.
fn play(tabs: [BrowserTab], move: Move) {
  if move == :tow and tabs[0].count(css(".mishap")) > 0 { wait(1s) }
  held: List<Text> = match move {
    :lift(:straight) => ["up"]
    :lift(steering) => ["up", steering.name]
    else => []
  }

  tapped: List<Text> = match move {
    :hang => ["e"]
    :swap(a, b) => [key_of(a), key_of(b)]
    :drop(hook) => [key_of(hook), "x"]
    :mark(hook) => [key_of(hook), "g"]
    else => []
  }

  for tab in tabs {
    for key in held { tab.key_down(key) }
    for key in tapped { tab.press(key) }
    if tab.count(css(".peg[aria-pressed=true]")) > 0 { tab.press("escape") }
    if move == :tow and tab.count(css(".mishap")) > 0 { tab.click("Call a tow for $250") }
  }

  wait(if move == :coast { 3s } else { 300ms })
  for tab in tabs {
    for key in held { tab.key_up(key) }
  }
}

// Goes away, and comes back by the first screen's main button.
fn interrupt(edit tab: BrowserTab, how: Break) {
  match how {
    :reload => tab.reload()
    :close_tab => {
      address = tab.address()
      tab.close()
      tab = open_tab(address)
    }
    :choose_canyon => {
      tab.press("p")
      tab.click("Choose a canyon")
    }
  }

  tab.set_frame_rate(10)
  wait(300ms)
  tab.click(css(".title .primary"))
  if is_paused(tab) { tab.click("Carry on") }
}

// Opening a tab is slow, so this has a few long runs. rules/trip.tests has many short ones.
test "whatever the player does, and wherever the breaks come, it goes as it does with none" {
  set_time_limit(120s)
  seed = each(1..=10)
  ore = if seed <= 8 { Ore.pure } else { Ore.mixed }
  var tab = open_muted(seed, ore), rng = random.new(seed)
  unbroken = open_muted(seed, ore, browser: "another")
  for _ in 0..40 {
    play([tab, unbroken], any_move(edit rng))
    if rng.chance(0.3) {
      unbroken.press("p")
      interrupt(edit tab, Break.all[rng.below(3)])
      unbroken.click("Carry on")
    }

    expect tab.screen() == unbroken.screen()
    expect tab.attribute(css(".craft"), "d") == unbroken.attribute(css(".craft"), "d")
  }
}
