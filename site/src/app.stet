import widgets/dialog
import ./clock
import ./cockpit { Cockpit }
import ./keys
import ./rules/cargo { Cargo }
import ./rules/trip { Trip }
import ./screens
import ./sight { PageRuler, Ruler }
import ./sound { Speaker }
import ./stage { CanvasEasel, Easel, Stage }
import ./synth { Synth }
import ./taps { ignore_late_taps }
import ./title { Title }

with Easel = CanvasEasel {}, Ruler = PageRuler {}, Speaker = Synth {}

// Sealed sacks look alike. Whatever the page does, draws or saves, only the assay opens a sack, and
// only the lander's own flight weighs one, or hands it to the depot's crew.
claim never uses Cargo.open except [Trip.assay]
claim never uses Cargo.load except [Trip.step]
claim never uses Cargo.deliver except [Trip.step]
claim never uses Trip.step except [clock.advance]

view Page() {
  fn listen() {
    ignore_late_taps()
    keys.follow_held_keys()
  }

  <main class="game dark" on.mount={listen()} on.keydown={keys.press(event)}>
    <Stage/>
    if screens.current == :title { <Title/> } else { <Cockpit/> }
    <dialog.ConfirmDialog/>
  </main>
}
