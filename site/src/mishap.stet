// What went wrong, and the two ways to carry on.
import ./game
import ./rules/assay { tow_fee }
import ./rules/landing { Contact, fastest_landing, speed_text, steepest_landing }
import ./screens

pub view Mishap() {
  live wreck = if game.trip.phase == :wrecked { game.trip.last_contact } else { none }

  <section class="mishap panel" role="alert">
    if @wreck is some(touch) {
      <h2>"Wrecked"</h2>
      <p id="cause">{cause_of(touch)}</p>
    } else {
      <h2>"Out of fuel"</h2>
    }
    <p class="muted">
      "A tow takes you back to dig {game.trip.last_dig + 1}, with the sacks on your hooks and a full tank."
    </p>
    <div class="row">
      <button class="primary costly" autofocus on.click={screens.call_tow()}>
        "Call a tow for ${tow_fee}"
      </button>
      <button class="costly" on.click={screens.start_same_canyon_over()}>"Start over"</button>
    </div>
  </section>
}

fn cause_of(touch: Contact) -> Text {
  match touch.verdict() {
    :too_fast => "You touched at {speed_text(touch.speed)}, and the legs can take {speed_text(fastest_landing)}."
    :too_tilted =>
      "You touched at {touch.tilt}° to the ground, and the legs can take {steepest_landing}°."
    :struck_rock => "The hull struck rock. Only the feet may touch."
    :gentle => panic("a gentle landing is no wreck")
  }
}

expect cause_of(Contact { speed: 20, tilt: 22, is_feet_first: true })
  == "You touched at 22° to the ground, and the legs can take 15°."
