import test_tabs { BrowserTab, css, wait }
import ./playing { BlankEasel, SilentSpeaker, open_canyon }
import ./sound { Speaker }
import ./stage { Easel }

with test_tabs, Easel = BlankEasel {}, Speaker = SilentSpeaker {}

// A landing at a dig shows the most: its verdict, the advice and the sacks in reach.
fn just_landed() -> BrowserTab {
  tab = open_canyon(5)
  tab.press("e")
  tab.key_down("up")
  wait(200ms)
  tab.key_up("up")
  wait(3s)
  expect tab.count(css(".touchdown, .advice, .nearby button")) == 4
  tab
}

test "a sack's Drop button is on the screen in a small laptop window" {
  tab = just_landed()
  tab.resize(900, 530)
  box = tab.bounding_box("Drop sack A")
  expect box.y + box.height <= 530.0
}
