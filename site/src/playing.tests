// Helpers for the page tests.
import test_tabs { BrowserTab, css, open_tab, wait }
import ./rules/cargo { Hook }
import ./stage { Easel }

pub data BlankEasel {}

pub BlankEasel is Easel {
  fn paint(self, _time: F64) {}
}

// Few frames make for quick tests.
pub fn open_canyon(seed: Int) -> BrowserTab {
  tab = open_tab("/?canyon={seed}")
  tab.set_frame_rate(10)
  wait(300ms)
  tab
}

// The number that a gauge's text begins with.
pub fn gauge(tab: BrowserTab, id: Str) -> F64 {
  text = tab.texts(css("#{id}"))[0].replace("°", " ")
  text.cut(' ').0.to_float() else panic("the gauge reads {text}")
}

// The letters on the hooks from left to right, with a dash for an empty one.
pub fn hooks(tab: BrowserTab) -> Text {
  Hook.all
    .map(hook => {
      label =
        tab.attribute(css("#hook-{hook.name}"), "aria-label") else panic("a hook has no label")
      Text(label.cut_text("sack ").1 else "-")
    })
    .join("")
}
