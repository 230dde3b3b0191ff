// What's known of a mixed canyon's sacks, for the first screen and the cockpit.
import ./rules/ore { Seam }

pub view SeamNote(seam: Seam) {
  <p class="seam">
    <strong>"{seam.title} seam:"</strong>
    " "
    <span>"{seam.sacks.map(gold => "{gold}").join(", ")} L."</span>
    " "
    <span>"Best haul {seam.best_haul} L."</span>
  </p>
}
