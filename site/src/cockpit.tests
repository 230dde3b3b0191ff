import test_tabs { BrowserTab, css, wait }
import ./playing {
  BlankEasel, NoRuler, SilentSpeaker, carry_on_with, expect_controls_fit, lift_and_let_go, marks_on,
  open_canyon,
}
import ./rules/ore { Ore }
import ./rules/setup { Setup, all_nine, beside_depot, nearly_home }
import ./sight { Ruler }
import ./sound { Speaker }
import ./stage { Easel }

with test_tabs, Easel = BlankEasel {}, Ruler = NoRuler {}, Speaker = SilentSpeaker {}

// A landing at a dig shows the most: its verdict, the advice and the sacks in reach.
fn just_landed() -> BrowserTab {
  tab = open_canyon(5)
  tab.press("e")
  lift_and_let_go(tab, 200ms)
  wait(3s)
  expect tab.count(css(".touchdown, .advice, .nearby button")) == 4
  tab
}

test "a sack's Drop button is on the screen in a small laptop window" {
  tab = just_landed()
  tab.resize(900, 530)
  box = tab.bounding_box("Drop sack A")
  expect box.y + box.height <= 530.0
}

// The sizes include each side of every point at which the layout changes.
fn expect_fit_in_any_window(tab: BrowserTab) {
  for width in [320, 360, 568, 700, 701, 800, 900, 1024, 1025, 1280] {
    for height in [320, 360, 520, 521, 560, 600, 640, 641, 720] {
      if max(width, height) < 520 { continue }
      tab.resize(width, height)
      expect_controls_fit(tab, width, height)
    }
  }
}

fn expect_fit_on_phones(tab: BrowserTab) {
  for (width, height) in [(360, 640), (640, 360), (320, 568), (568, 320)] {
    tab.resize(width, height)
    expect_controls_fit(tab, width, height)
  }
}

test "after a landing, every control is on the screen in any window from a phone's up" {
  set_time_limit(120s)
  expect_fit_in_any_window(just_landed())
}

// This canyon has the longest name and seam.
fn beside_marked_sacks(ore: Ore, letters: Str, has_touch_screen: Bool = false) -> BrowserTab {
  trip = Setup(999_816, ore).just_landed().dropped(letters, 69.0).trip()
  tab = carry_on_with(trip, marks_on([(letters, 0)]), has_touch_screen)
  expect tab.count(css(".nearby .mark-badge")) == letters.size
    and tab.is_visible(css(".seam")) == (ore == :mixed)
  tab
}

// Three sacks are the most that get their full labels.
test "so are the seam, and a button for every sack that has been marked and put down" {
  set_time_limit(120s)
  expect_fit_in_any_window(beside_marked_sacks(each(Ore.pure, Ore.mixed), each("ABC", all_nine)))
}

test "they fit a phone's touch screen too, where the text and the buttons are larger" {
  set_time_limit(120s)
  tab = beside_marked_sacks(
    each(Ore.pure, Ore.mixed),
    each("ABC", all_nine),
    has_touch_screen: true,
  )
  expect_fit_on_phones(tab)
}

test "so does the depot's warning, on the ground or with a hook picked, beside a crowd of sacks" {
  set_time_limit(5m)
  has_touch_screen = each(false, true)
  trip = beside_depot(999_816, :mixed).hung("A").trip()
  tab = carry_on_with(trip, marks_on([(all_nine, 0)]), has_touch_screen)
  if each(none, some("1"), some("2")) is some(hook) { tab.press(hook) }
  expect tab.has_text(css(".advice"), "carried in") and tab.count(css(".nearby .mark-badge")) == 8
  if has_touch_screen { expect_fit_on_phones(tab) } else { expect_fit_in_any_window(tab) }
}

test "and so does the advice for landing at the depot" {
  set_time_limit(120s)
  trip = nearly_home(999_816, :mixed).hung("A").on_pad("BCDEFGHI", -6.0).raised(20.0).trip()
  tab = carry_on_with(trip, has_touch_screen: true)
  expect_fit_on_phones(tab)
  expect tab.has_text(css(".advice"), "within 15° of level. A sack dropped on the pad")
  expect tab.has_text(css(".advice"), "Sacks E, F, G, H, I would be left.")
}
