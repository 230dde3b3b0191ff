import widgets/dialog
import ./cockpit { Cockpit }
import ./controls
import ./game
import ./keys
import ./sound { Speaker }
import ./stage { CanvasEasel, Easel, Stage }
import ./synth { Synth }
import ./title { Title }

with Easel = CanvasEasel {}, Speaker = Synth {}

view Page() {
  <main class="game dark" on.keydown={keys.press(event)} on.keyup={controls.release(event.code)}>
    <Stage/>
    if game.screen == :title { <Title/> } else { <Cockpit/> }
    <dialog.ConfirmDialog/>
  </main>
}
