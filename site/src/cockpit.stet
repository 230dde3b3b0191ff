// Everything that lies over the canvas during a trip.
import browser
import icons { Icon }
import ./assay_sheet { AssaySheet }
import ./coach { Coach }
import ./game
import ./gauges { Gauges, RouteMap }
import ./levers { Levers }
import ./pause { PauseMenu }
import ./rig { Rig }
import ./rules/survey { canyon_name, survey }
import ./saved
import ./screens
import ./sight
import ./sound
import ./taps { click_on_tap }

pub view Cockpit() {
  <div class="cockpit" on.mount={click_on_tap(element)}>
    <Heading/>
    <RouteMap/>
    <div class="tools">
      <button
        class="icon panel"
        aria-label="Sound"
        aria-pressed={not saved.is_muted}
        on.click={sound.toggle()}
      >
        <Icon name={if saved.is_muted { icons.volume_x } else { icons.volume_2 }}/>
      </button>
      <button class="icon panel" aria-label="Pause and help" on.click={screens.pause()}>
        <Icon name={icons.pause}/>
      </button>
    </div>
    <Gauges/>
    <Coach/>
    if game.trip.phase != :wrecked { <Rig/> }
    <Levers/>
  </div>
  if screens.current == :paused { <PauseMenu/> }
  if game.trip.assay() is some(assay) { <AssaySheet assay={assay}/> }
}

view Heading() {
  live seed = game.trip.seed()
  live plan = survey(@seed)

  <hgroup class="heading" data-border={sight.Border.heading.name}>
    <h1>{canyon_name(@seed)}</h1>
    if game.trip.ore() == :mixed {
      <p>"Canyon {@seed} · mixed ore"</p>
    } else {
      <p>"Canyon {@seed} · gold in {@plan.gold} of {@plan.sacks()} sacks"</p>
    }
  </hgroup>
}
