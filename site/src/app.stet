import ./controls
import ./game
import ./gauges { Gauges, RouteMap }
import ./rules/survey { canyon_name, survey }
import ./stage { CanvasEasel, Easel, Stage }

with Easel = CanvasEasel {}

fn press(event: KeyEvent) {
  if event.ctrl or event.meta or event.alt { return }
  if controls.lever_for(event.code) is some(lever) {
    event.prevent_default()
    controls.hold(event.code, lever)
  }
}

view Page() {
  <main class="game dark" on.keydown={press(event)} on.keyup={controls.release(event.code)}>
    <Stage/>
    <div class="cockpit">
      <Heading/>
      <RouteMap/>
      <Gauges/>
    </div>
  </main>
}

view Heading() {
  live seed = game.trip.seed()
  live plan = survey(@seed)

  <hgroup class="heading">
    <h1>{canyon_name(@seed)}</h1>
    <p>"Canyon {@seed} · gold in {@plan.gold} of {@plan.sacks()} sacks"</p>
  </hgroup>
}
