// The trip that the browser keeps.
import test_tabs { BrowserTab, css, open_tab, wait }
import ./playing { BlankEasel, SilentSpeaker, hooks, open_canyon }
import ./rules/cargo { Hook }
import ./rules/craft { Steering }
import ./sound { Speaker }
import ./stage { Easel }

with test_tabs, Easel = BlankEasel {}, Speaker = SilentSpeaker {}

fn main_button(tab: BrowserTab) -> List<Text> { tab.texts(css(".title .primary")) }

fn is_paused(tab: BrowserTab) -> Bool { tab.count(css("dialog.pause")) == 1 }

// A closing tab would try to quiet the engines, and by then it can't reach the fake speaker.
fn open_muted(seed: Seed, browser: Str = "tab") -> BrowserTab {
  tab = open_canyon(seed, browser: browser)
  tab.press("m")
  tab
}

fn paused_over_canyon_5() -> BrowserTab {
  tab = open_canyon(5)
  for key in ["e", "e"] { tab.press(key) }
  tab.click("Hunch for sack A: Mark")
  tab.key_down("up")
  wait(1500ms)
  tab.key_up("up")
  tab.press("p")
  tab
}

fn expect_back_over_canyon_5(tab: BrowserTab) {
  expect main_button(tab) == ["Carry on in canyon 5"]
  tab.click("Carry on in canyon 5")
  wait(1s)
  expect is_paused(tab) and tab.address() == "/?canyon=5"
  expect hooks(tab) == "A--B" and tab.texts(css(".hunch")) == ["Gold?", "Mark"]
  expect tab.texts(css(".gauges dd")) == ["9.4 m/s", "0°", "8 m", "248 L"]
}

test "a trip outlasts a reload" {
  tab = paused_over_canyon_5()
  tab.reload()
  expect_back_over_canyon_5(tab)
}

test "a trip outlasts choosing a canyon, and looking at others" {
  tab = paused_over_canyon_5()
  tab.click("Choose a canyon")
  tab.type("Canyon", "7")
  tab.click("Any canyon")
  expect_back_over_canyon_5(tab)
}

type Break = reload | close_tab | choose_canyon
type Move = lift(Steering) | coast | hang | swap(Hook, Hook) | drop(Hook) | mark(Hook) | tow
type Turns = List<(Move, Break?)> where it.size <= 14

fn key_of(hook: Hook) -> Text { "{Int(hook) + 1}" }

// The tabs share a clock, so they have to move together.
fn play(tabs: [BrowserTab], move: Move) {
  keys: List<Text> = match move {
    :lift(:straight) => ["up"]
    :lift(steering) => ["up", steering.name]
    :hang => ["e"]
    :swap(a, b) => [key_of(a), key_of(b)]
    :drop(hook) => [key_of(hook), "x"]
    :mark(hook) => [key_of(hook), "g"]
    :coast | :tow => []
  }

  for tab in tabs {
    for key in keys { tab.key_down(key) }
    if tab.count(css(".peg[aria-pressed=true]")) > 0 { tab.press("escape") }
    if move == :tow and tab.count(css(".mishap")) > 0 { tab.click("Call a tow for $250") }
  }

  wait(if move == :coast { 3s } else { 300ms })
  for tab in tabs {
    for key in keys { tab.key_up(key) }
  }
}

// Goes away, and comes back by the first screen's main button.
fn interrupt(edit tab: BrowserTab, how: Break) {
  match how {
    :reload => tab.reload()
    :close_tab => {
      address = tab.address()
      tab.close()
      tab = open_tab(address)
    }
    :choose_canyon => {
      tab.press("p")
      tab.click("Choose a canyon")
    }
  }

  tab.set_frame_rate(10)
  wait(300ms)
  tab.click(css(".title .primary"))
  if is_paused(tab) { tab.click("Carry on") }
}

test "whatever the player does, and wherever the breaks come, it goes as it does with none" (
  seed: Seed,
  turns: Turns,
) {
  set_time_limit(120s)
  var tab = open_muted(seed)
  unbroken = open_muted(seed, browser: "another")
  for (move, how) in turns {
    play([tab, unbroken], move)
    if how is some(kind) {
      unbroken.press("p")
      interrupt(edit tab, kind)
      unbroken.click("Carry on")
    }

    expect tab.screen() == unbroken.screen()
    expect tab.attribute(css(".craft"), "d") == unbroken.attribute(css(".craft"), "d")
  }
}
