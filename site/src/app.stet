import ./assay_sheet { AssaySheet }
import ./coach { Coach }
import ./controls
import ./game
import ./gauges { Gauges, RouteMap }
import ./keys
import ./levers { Levers }
import ./rig { Rig }
import ./rules/survey { canyon_name, survey }
import ./stage { CanvasEasel, Easel, Stage }

with Easel = CanvasEasel {}

view Page() {
  <main class="game dark" on.keydown={keys.press(event)} on.keyup={controls.release(event.code)}>
    <Stage/>
    <div class="cockpit">
      <Heading/>
      <RouteMap/>
      <Gauges/>
      <Coach/>
      if game.trip.phase != :wrecked { <Rig/> }
      <Levers/>
    </div>
    if game.trip.assay() is some(assay) { <AssaySheet assay={assay}/> }
  </main>
}

view Heading() {
  live seed = game.trip.seed()
  live plan = survey(@seed)

  <hgroup class="heading">
    <h1>{canyon_name(@seed)}</h1>
    <p>"Canyon {@seed} · gold in {@plan.gold} of {@plan.sacks()} sacks"</p>
  </hgroup>
}
