// Several tabs share the one kept trip.
import json
import test_tabs { BrowserTab, becomes_true, css, open_blank_tab, open_tab, wait }
import ./playing {
  BlankEasel, Break, NoRuler, Player, SilentSpeaker, click_after_a_second, gauge, hold_lift, hooks,
  is_paused, kept_in, lift_and_let_go, main_button, open_canyon, open_muted, reload_and_carry_on,
}
import ./rules/kept { Kept }
import ./rules/trip { Trip }
import ./sight { Ruler }
import ./sound { Speaker }
import ./stage { Easel }

with test_tabs, Easel = BlankEasel {}, Ruler = NoRuler {}, Speaker = SilentSpeaker {}

test "with two tabs the later move wins, and a tab with no trip under way saves nothing" {
  (first, second, idle) = (open_canyon(5), open_canyon(7), open_canyon(9))
  watching = open_tab("/")
  first.press("e")
  expect main_button(watching) == ["Carry on in canyon 5"]
  second.press("e")
  expect main_button(watching) == ["Carry on in canyon 7"]
  first.press("e")
  expect main_button(watching) == ["Carry on in canyon 5"]
  second.close()
  expect main_button(watching) == ["Carry on in canyon 5"]

  idle.press("p")
  idle.reload()
  idle.close()
  expect main_button(watching) == ["Carry on in canyon 5"]
}

test "closing a tab that was left long ago doesn't bring its trip back" {
  (forgotten, current) = (open_canyon(5), open_canyon(7))
  forgotten.press("e")
  forgotten.hide()
  current.press("e")
  forgotten.close()
  expect kept_in(current)?.trip()?.seed() == 7
}

test "a glance at an old tab doesn't undo a flight in a newer one" {
  first = open_canyon(5)
  for key in ["e", "e"] { first.press(key) }
  first.hide()

  second = open_tab("/")
  second.set_frame_rate(10)
  second.click("Carry on in canyon 5")
  second.press("e")
  hold_lift(second, 1s)
  second.press("p")
  second.close()

  first.show()
  wait(1s)
  first.hide()
  first.show()
  first.reload()
  first.click("Carry on in canyon 5")
  expect hooks(first) == "AC-B" and is_paused(first) and gauge(first, "height") > 0.0
}

test "starting over asks first if it would erase a trip that another tab kept" {
  first = open_canyon(1)
  second = open_canyon(5)
  for key in ["e", "e"] { second.press(key) }
  second.close()

  first.press("p")
  click_after_a_second(first, "Start this canyon over")
  expect first.is_visible("Give up your trip in canyon 5?")
  if each(false, true) {
    click_after_a_second(first, "Start a new trip")
    expect first.count(css("dialog")) == 0 and first.address() == "/?canyon=1"
    expect kept_in(first) is none
  } else {
    first.click("Keep it")
    first.click("Choose a canyon")
    first.click("Carry on in canyon 5")
    expect hooks(first) == "A--B"
  }
}

test "the assay asks before it starts a trip, if another tab has kept a trip since" {
  set_time_limit(120s)
  var player = Player(1)
  player.fly_to(player.trip.canyon.depot)
  wait(2s)
  open_canyon(5).press("e")
  player.tab.click(each("Fly it again", "Next canyon"))
  player.tab.click("Keep it")
  player.tab.click("Choose a canyon")
  expect main_button(player.tab) == ["Carry on in canyon 5"]
}

type Stop = untouched | hooked | in_the_air | just_landed | just_carried_on | wrecked

// A hidden tab that was left at this moment. Just after a landing, its trip goes on changing by
// itself, as the engines' cut-out runs down.
fn left_at(stop: Stop) -> BrowserTab {
  tab = open_muted(1, :pure)
  if stop != :untouched { tab.press("e") }
  if stop is not :untouched | :hooked {
    lift_and_let_go(tab, if stop == :wrecked { 1s } else { 100ms })
  }

  if stop is :just_landed | :just_carried_on | :wrecked {
    expect becomes_true(10s, () => tab.count(css(".touchdown, .mishap")) == 1)
  }

  if stop == :just_carried_on { reload_and_carry_on(tab) }
  tab.hide()
  tab
}

// Another tab keeps a trip in canyon 7, or ends the kept one. A tab that's frozen isn't told.
fn play_elsewhere(tab: BrowserTab, is_ended: Bool) -> Text {
  var trip = Trip(7)
  trip.hang(0, :inner_left)
  text = json.encode(if is_ended { none } else { some(Kept(trip, Map())) })
  tab.store(:local, "trip", text, is_heard: each(true, false))
  text
}

test "looking at a tab and leaving it, in any way, never changes what another tab has kept" {
  set_time_limit(5m)
  tab = left_at(Stop.all[each(0..Stop.all.size)])
  newer = play_elsewhere(tab, is_ended: each(false, true))
  for _ in 0..2 {
    tab.show()
    wait(1s)
    if not is_paused(tab) { tab.press("p") }
    tab.hide()
    expect tab.stored(:local, "trip") == newer
  }

  tab.show()
  watching = open_blank_tab()
  match Break.all[each(0..Break.all.size)] {
    :reload => tab.reload()
    :close_tab => tab.close()
    :choose_canyon => tab.click("Choose a canyon")
  }

  expect watching.stored(:local, "trip") == newer
}

test "at any moment, starting over asks just when the kept trip is another tab's" {
  set_time_limit(5m)
  stop = Stop.all[each(0..Stop.all.size)]
  tab = left_at(stop)
  is_taken_over = each(false, true)
  if is_taken_over { _ = play_elsewhere(tab, is_ended: false) }
  tab.show()
  if stop != :wrecked and not is_paused(tab) { tab.press("p") }
  click_after_a_second(tab, if stop == :wrecked { "Start over" } else { "Start this canyon over" })
  expect tab.is_visible("Give up your trip in canyon 7?") == is_taken_over
  expect kept_in(tab)?.trip()?.seed() == if is_taken_over { some(7) } else { none }
}

test "really playing on in an old tab takes over the kept trip" {
  tab = left_at(:hooked)
  _ = play_elsewhere(tab, is_ended: each(false, true))
  tab.show()
  for key in each("e", "1 g", "1 2", "1 x", "w").split(' ') {
    tab.key_down(key)
    wait(200ms)
    tab.key_up(key)
  }

  expect kept_in(tab)?.trip()?.seed() == 1
}

test "choosing a canyon in an old tab offers the newer trip, unless a sack was marked there first" {
  first = open_canyon(5)
  first.press("e")
  first.hide()

  second = open_tab("/?canyon=7")
  second.click("Go prospecting")
  click_after_a_second(second, "Start a new trip")
  second.press("e")
  second.close()

  first.show()
  is_marked = each(false, true)
  if is_marked { first.click("Hunch for sack A: Mark") }
  first.press("p")
  first.click("Choose a canyon")
  expect main_button(first) == ["Carry on in canyon {if is_marked { 5 } else { 7 }}"]
}
