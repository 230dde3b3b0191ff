import test_tabs { BrowserTab, css, wait }
import ./playing { BlankEasel, SilentSpeaker, expect_controls_fit, open_canyon }
import ./sound { Speaker }
import ./stage { Easel }

with test_tabs, Easel = BlankEasel {}, Speaker = SilentSpeaker {}

// A landing at a dig shows the most: its verdict, the advice and the sacks in reach.
fn just_landed() -> BrowserTab {
  tab = open_canyon(5)
  tab.press("e")
  tab.key_down("up")
  wait(200ms)
  tab.key_up("up")
  wait(3s)
  expect tab.count(css(".touchdown, .advice, .nearby button")) == 4
  tab
}

test "a sack's Drop button is on the screen in a small laptop window" {
  tab = just_landed()
  tab.resize(900, 530)
  box = tab.bounding_box("Drop sack A")
  expect box.y + box.height <= 530.0
}

// The sizes include each side of every point at which the layout changes.
test "after a landing, every control is on the screen in any window from a phone's up" {
  set_time_limit(120s)
  tab = just_landed()
  for width in [320, 360, 568, 700, 701, 800, 900, 1024, 1280] {
    for height in [320, 360, 520, 521, 560, 600, 640, 641, 720] {
      if max(width, height) < 520 { continue }
      tab.resize(width, height)
      expect_controls_fit(tab, width, height)
    }
  }
}
