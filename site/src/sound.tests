import test_tabs
import ./playing {
  BlankEasel, NoRuler, SilentSpeaker, click_after_a_second, hold_lift, open_canyon,
}
import ./sight { Ruler }
import ./stage { Easel }

with test_tabs, Easel = BlankEasel {}, Ruler = NoRuler {}, Speaker = SilentSpeaker {}

fn last_roar() -> (F64, F64) {
  call = Speaker.roar.calls.last() else panic("the engines were never heard")
  (call.args.left, call.args.right)
}

test "the engine on the heavy side is the louder, and a pause silences both" {
  tab = open_canyon(1)
  tab.click("Hook sack B")
  hold_lift(tab, 2s)
  expect last_roar().0 == 1.0 and last_roar().1 < 0.8
  tab.press("p")
  expect last_roar() == (0.0, 0.0)
}

test "the sound stays off once it has been turned off" {
  tab = open_canyon(1)
  tab.press("e")
  tab.press("m")
  tab.reload()
  tab.click("Go prospecting")
  click_after_a_second(tab, "Start a new trip")
  tab.press("e")
  hold_lift(tab, 500ms)
  expect tab.attribute("Sound", "aria-pressed") == "false" and Speaker.roar.calls.is_empty()

  tab.click("Sound")
  tab.click("Drop sack A")
  expect Speaker.play.calls.map(call => call.args.cue) == [:hook, :drop]
}
