import ./cockpit { Cockpit }
import ./controls
import ./game
import ./keys
import ./stage { CanvasEasel, Easel, Stage }
import ./title { Title }

with Easel = CanvasEasel {}

view Page() {
  <main class="game dark" on.keydown={keys.press(event)} on.keyup={controls.release(event.code)}>
    <Stage/>
    if game.screen == :title { <Title/> } else { <Cockpit/> }
  </main>
}
