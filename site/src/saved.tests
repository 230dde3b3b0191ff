// The trip that the browser keeps.
import test_tabs { BrowserTab, css, wait }
import ./playing { BlankEasel, SilentSpeaker, hooks, open_canyon }
import ./sound { Speaker }
import ./stage { Easel }

with test_tabs, Easel = BlankEasel {}, Speaker = SilentSpeaker {}

fn main_button(tab: BrowserTab) -> List<Text> { tab.texts(css(".title .primary")) }

fn is_paused(tab: BrowserTab) -> Bool { tab.count(css("dialog.pause")) == 1 }

fn paused_over_canyon_5() -> BrowserTab {
  tab = open_canyon(5)
  for key in ["e", "e"] { tab.press(key) }
  tab.click("Hunch for sack A: Mark")
  tab.key_down("up")
  wait(1500ms)
  tab.key_up("up")
  tab.press("p")
  tab
}

fn expect_back_over_canyon_5(tab: BrowserTab) {
  expect main_button(tab) == ["Carry on in canyon 5"]
  tab.click("Carry on in canyon 5")
  wait(1s)
  expect is_paused(tab) and tab.address() == "/?canyon=5"
  expect hooks(tab) == "A--B" and tab.texts(css(".hunch")) == ["Gold?", "Mark"]
  expect tab.texts(css(".gauges dd")) == ["9.4 m/s", "0°", "8 m", "248 L"]
}

test "a trip outlasts a reload" {
  tab = paused_over_canyon_5()
  tab.reload()
  expect_back_over_canyon_5(tab)
}

test "a trip outlasts choosing a canyon, and looking at others" {
  tab = paused_over_canyon_5()
  tab.click("Choose a canyon")
  tab.type("Canyon", "7")
  tab.click("Any canyon")
  expect_back_over_canyon_5(tab)
}
