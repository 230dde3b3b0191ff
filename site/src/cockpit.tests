import test_tabs { BrowserTab, css, wait }
import ./playing {
  BlankEasel, NoRuler, SilentSpeaker, beside_depot, carry_on_with, expect_controls_fit, nearly_home,
  open_canyon,
}
import ./rules/landing { Contact }
import ./rules/ore { Liters, Ore }
import ./rules/trip { Trip }
import ./sight { Ruler }
import ./sound { Speaker }
import ./stage { Easel }

with test_tabs, Easel = BlankEasel {}, Ruler = NoRuler {}, Speaker = SilentSpeaker {}

// A landing at a dig shows the most: its verdict, the advice and the sacks in reach.
fn just_landed() -> BrowserTab {
  tab = open_canyon(5)
  tab.press("e")
  tab.key_down("up")
  wait(200ms)
  tab.key_up("up")
  wait(3s)
  expect tab.count(css(".touchdown, .advice, .nearby button")) == 4
  tab
}

test "a sack's Drop button is on the screen in a small laptop window" {
  tab = just_landed()
  tab.resize(900, 530)
  box = tab.bounding_box("Drop sack A")
  expect box.y + box.height <= 530.0
}

// The sizes include each side of every point at which the layout changes.
fn expect_fit_in_any_window(tab: BrowserTab) {
  for width in [320, 360, 568, 700, 701, 800, 900, 1024, 1025, 1280] {
    for height in [320, 360, 520, 521, 560, 600, 640, 641, 720] {
      if max(width, height) < 520 { continue }
      tab.resize(width, height)
      expect_controls_fit(tab, width, height)
    }
  }
}

fn expect_fit_on_phones(tab: BrowserTab) {
  for (width, height) in [(360, 640), (640, 360), (320, 568), (568, 320)] {
    tab.resize(width, height)
    expect_controls_fit(tab, width, height)
  }
}

test "after a landing, every control is on the screen in any window from a phone's up" {
  set_time_limit(120s)
  expect_fit_in_any_window(just_landed())
}

// This canyon has the longest name and seam.
fn beside_marked_sacks(ore: Ore, sacks: Int, has_touch_screen: Bool = false) -> BrowserTab {
  var snapshot = Trip(999_816, ore).snapshot(), hunches = Map<Int, Liters>()
  snapshot.last_contact = Contact { speed: 30, tilt: 10, is_feet_first: true }
  for sack in 0..sacks {
    snapshot.places[sack] = :ground(69.0, true)
    hunches[sack] = 0
  }

  tab = carry_on_with(
    Trip.restored(snapshot) else panic("it's a fair trip"),
    hunches,
    has_touch_screen,
  )
  expect tab.count(css(".nearby .mark")) == sacks
    and tab.is_visible(css(".seam")) == (ore == :mixed)
  tab
}

// Three sacks are the most that get their full labels.
test "so are the seam, and a button for every sack that has been marked and put down" {
  set_time_limit(120s)
  expect_fit_in_any_window(beside_marked_sacks(each(Ore.pure, Ore.mixed), each(3, 9)))
}

test "they fit a phone's touch screen too, where the text and the buttons are larger" {
  set_time_limit(120s)
  tab = beside_marked_sacks(each(Ore.pure, Ore.mixed), each(3, 9), has_touch_screen: true)
  expect_fit_on_phones(tab)
}

test "so does the depot's warning, on the ground or with a hook picked, beside a crowd of sacks" {
  set_time_limit(5m)
  hunches: Map<Int, Liters> = Map.of(List.filled_by(9, sack => sack), sack => (sack, Liters(0)))
  has_touch_screen = each(false, true)
  tab = carry_on_with(beside_depot(999_816, :mixed, [0]), hunches, has_touch_screen)
  if each(none, some("1"), some("2")) is some(hook) { tab.press(hook) }
  expect tab.has_text(css(".advice"), "carried in") and tab.count(css(".nearby .mark")) == 8
  if has_touch_screen { expect_fit_on_phones(tab) } else { expect_fit_in_any_window(tab) }
}

test "and so does the advice for landing at the depot" {
  set_time_limit(120s)
  var snapshot = nearly_home(999_816, :mixed, [0], on_pad: [1, 2, 3, 4, 5, 6, 7, 8]).snapshot()
  snapshot.craft.position.y += 20.0
  tab = carry_on_with(
    Trip.restored(snapshot) else panic("it's a fair trip"),
    has_touch_screen: true,
  )
  expect_fit_on_phones(tab)
  expect tab.has_text(css(".advice"), "within 15° of level. A sack dropped on the pad")
  expect tab.has_text(css(".advice"), "Sacks E, F, G, H, I would be left.")
}
