// The line of advice above the hooks, and what can be done about it.
import ./clock
import ./game
import ./mishap { Mishap }
import ./moves
import ./rig { NearbySacks }
import ./rules/advice { advice_for, pad_warning, words_for }
import ./rules/landing { speed_text }
import ./sight

pub view Coach() {
  live advice = advice_for(game.trip, moves.picked)
  live touchdown = if game.trip.phase is :landed(_) | :home { game.trip.last_contact } else { none }
  live is_holding_sack = moves.picked is some(hook) and game.trip.sack_on(hook) is not none

  <div class="coach">
    // The camera goes by this box, so it's drawn even with nothing to say.
    <div class="notices" data-border={sight.Border.notices.name} role="status">
      if @touchdown is some(touch) {
        <p class="touchdown panel">"Gentle landing: {speed_text(touch.speed)} at {touch.tilt}°"</p>
      }
      if @advice is some(advice) {
        <p class="advice panel">
          if clock.is_slowed { <strong>"Time is slowed. "</strong> }
          {words_for(advice, game.trip.ore())}
          if pad_warning(game.trip) is some(warning) { " {warning}" }
          if @is_holding_sack {
            <span class="for-keys">" " <kbd>"X"</kbd> " drops " <kbd>"G"</kbd> " marks"</span>
          }
        </p>
      }
    </div>
    <NearbySacks/>
    if game.trip.needs_tow() { <Mishap/> }
  </div>
}
