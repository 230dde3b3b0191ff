// The pause menu, which also explains the game.
import widgets/dialog
import widgets/shortcuts
import ./game
import ./keys
import ./rules/assay { dollars, gold_liter_price, gold_sack_price, fuel_liter_price, pyrite_fee }
import ./rules/crew { mixed_rule }
import ./rules/landing { fastest_landing, speed_text, steepest_landing }
import ./rules/ore { all_gold, all_pyrite, kilos_of, sack_liters }
import ./screens

pub view PauseMenu() {
  live is_mixed = game.trip.ore() == :mixed

  // A key that's pressed in a dialog doesn't reach the page's own handler.
  <dialog.Dialog
    class="pause"
    aria-label="Paused"
    on.close={screens.resume()}
    on.keydown={keys.press(event)}
  >
    <h2>"Paused"</h2>
    <div class="row">
      <button class="primary" autofocus on.click={screens.resume()}>"Carry on"</button>
      <button class="costly" on.click={screens.start_same_canyon_over()}>
        "Start this canyon over"
      </button>
      <button on.click={screens.show_title()}>"Choose a canyon"</button>
    </div>
    <div class="help">
      <div>
        <h3>"Fly"</h3>
        <p>
          <kbd>"↑"</kbd>
          " or "
          <kbd>"W"</kbd>
          " fires both engines. "
          <kbd>"←"</kbd> " "
          <kbd>"→"</kbd>
          " or "
          <kbd>"A"</kbd> " "
          <kbd>"D"</kbd>
          " lean the lander, so that its lift pushes it sideways."
        </p>
        <h3>"Weigh"</h3>
        if @is_mixed { <Weights/> }
        <p>
          if not @is_mixed {
            "A sack of gold weighs {kilos_of(all_gold)} kg, and one of pyrite {kilos_of(all_pyrite)} kg. "
          }
          "Under lift, the lander leans toward its heavy side. An outer hook has twice the leverage of an inner one. "
          "Pick two hooks to swap their sacks, even in flight."
        </p>
        <h3>"Land"</h3>
        <p>
          "The first touch counts: {speed_text(fastest_landing)} at most, and within {steepest_landing}° of the ground. "
          if @is_mixed {
            "The depot pays {dollars(gold_liter_price)} for each liter of gold, and charges {dollars(pyrite_fee)} for a sack with none and {dollars(fuel_liter_price)} for a liter of fuel."
          } else {
            "The depot pays {dollars(gold_sack_price)} for each sack of gold, and charges {dollars(pyrite_fee)} for one of pyrite and {dollars(fuel_liter_price)} for a liter of fuel."
          }
          " A sack dropped on the depot's pad is carried in, even if it's pyrite."
          if @is_mixed { " {mixed_rule}" }
        </p>
      </div>
      <div class="for-keys">
        <h3>"Keys"</h3>
        <shortcuts.Sheet commands={keys.commands}/>
        <p class="muted">
          "Letter and digit keys go by their places on a US keyboard, whatever they type on yours."
        </p>
      </div>
    </div>
  </dialog.Dialog>
}

view Weights() {
  <p>"A sack holds 0 to {sack_liters} liters of gold, and pyrite for the rest."</p>
  <ul class="weights">
    for gold in 0..=sack_liters { <li><strong>"{gold} L"</strong>" {kilos_of(gold)} kg"</li> }
  </ul>
}
