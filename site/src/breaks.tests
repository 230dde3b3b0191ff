// Random play, which has to go the same way however often the player leaves and carries on.
import random { Rng }
import test_tabs { BrowserTab, css, open_tab, wait }
import ./playing { BlankEasel, Break, NoRuler, SilentSpeaker, is_paused, open_muted }
import ./rules/cargo { Hook }
import ./rules/craft { Steering }
import ./rules/ore { Ore }
import ./sight { Ruler }
import ./sound { Speaker }
import ./stage { Easel }

with test_tabs, Easel = BlankEasel {}, Ruler = NoRuler {}, Speaker = SilentSpeaker {}

type Move = lift(Steering) | coast | hang | swap(Hook, Hook) | drop(Hook) | mark(Hook) | tow

fn any_move(edit rng: Rng) -> Move {
  (a, b) = (Hook.all[rng.below(4)], Hook.all[rng.below(4)])
  match rng.below(10) {
    0 | 1 => :lift(Steering.all[rng.below(3)])
    2 | 3 => :coast
    4 | 5 => :hang
    6 => :swap(a, b)
    7 => :drop(a)
    8 => :mark(a)
    else => :tow
  }
}

fn key_of(hook: Hook) -> Text { "{Int(hook) + 1}" }

// The tabs share a clock, so they have to move together.
fn play(tabs: [BrowserTab], move: Move) {
  if move == :tow and tabs[0].count(css(".mishap")) > 0 { wait(1s) }
  held: List<Text> = match move {
    :lift(:straight) => ["up"]
    :lift(steering) => ["up", steering.name]
    else => []
  }

  tapped: List<Text> = match move {
    :hang => ["e"]
    :swap(a, b) => [key_of(a), key_of(b)]
    :drop(hook) => [key_of(hook), "x"]
    :mark(hook) => [key_of(hook), "g"]
    else => []
  }

  for tab in tabs {
    for key in held { tab.key_down(key) }
    for key in tapped { tab.press(key) }
    if tab.count(css(".peg[aria-pressed=true]")) > 0 { tab.press("escape") }
    if move == :tow and tab.count(css(".mishap")) > 0 { tab.click("Call a tow for $250") }
  }

  wait(if move == :coast { 3s } else { 300ms })
  for tab in tabs {
    for key in held { tab.key_up(key) }
  }
}

// Goes away, and comes back by the first screen's main button.
fn interrupt(edit tab: BrowserTab, how: Break) {
  match how {
    :reload => tab.reload()
    :close_tab => {
      address = tab.address()
      tab.close()
      tab = open_tab(address)
    }
    :choose_canyon => {
      tab.press("p")
      tab.click("Choose a canyon")
    }
  }

  tab.set_frame_rate(10)
  wait(300ms)
  tab.click(css(".title .primary"))
  if is_paused(tab) { tab.click("Carry on") }
}

// Opening a tab is slow, so this has a few long runs. rules/trip.tests has many short ones.
test "whatever the player does, and wherever the breaks come, it goes as it does with none" {
  set_time_limit(120s)
  seed = each(1..=10)
  ore = if seed <= 8 { Ore.pure } else { Ore.mixed }
  var tab = open_muted(seed, ore), rng = random.new(seed)
  unbroken = open_muted(seed, ore, browser: "another")
  for _ in 0..40 {
    play([tab, unbroken], any_move(edit rng))
    if rng.chance(0.3) {
      unbroken.press("p")
      interrupt(edit tab, Break.all[rng.below(3)])
      unbroken.click("Carry on")
    }

    expect tab.screen() == unbroken.screen()
    expect tab.attribute(css(".craft"), "d") == unbroken.attribute(css(".craft"), "d")
  }
}
