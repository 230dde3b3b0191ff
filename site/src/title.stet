// The first screen, where a canyon is chosen.
import icons { Icon }
import ./game
import ./keeper
import ./logbook_sheet { LogbookSheet }
import ./rules/ore { Ore, first_mixed_canyon, ore_in, seam_of }
import ./rules/survey { Seed, canyon_name, max_seed, survey }
import ./screens
import ./seam_note { SeamNote }

pub view Title() {
  var seed: Seed? = game.trip.seed()
  var shows_logbook = false

  // The choice outlasts a canyon that's pure only, since typing 12 passes through canyon 1.
  var wanted_ore = game.trip.ore()
  live ore = if @seed is some(chosen) { ore_in(chosen, @wanted_ore) } else { @wanted_ore }
  live is_pure_only = @seed is some(chosen) and ore_in(chosen, :mixed) == :pure
  live is_fresh = keeper.kept_canyon is none

  task show_canyon {
    restart on @seed, @ore

    if @seed is some(chosen) { screens.preview_canyon(chosen, @ore) }
  }

  <div class="title">
    <hgroup>
      <h1>"Fool's Gold " <span>"Lander"</span></h1>
      <p>
        "Some sacks hold gold, and some only glitter. You have no scales, so hang them on your lander and feel which way it leans."
      </p>
    </hgroup>
    <form
      class="panel"
      on.submit={if @seed is some(chosen) { screens.start_asking_first(chosen, @ore) }}
    >
      if keeper.kept_canyon is some(kept) {
        <button type="button" class="primary" autofocus on.click={screens.carry_on_kept_trip()}>
          "Carry on in {kept}"
        </button>
      }
      <div class="choice">
        <label>"Canyon" <input inputmode="numeric" value={edit @seed}/></label>
        <p id="survey" role="status">
          if @seed is some(chosen) {
            <strong>{canyon_name(chosen)}</strong>
            match @ore {
              :pure => <small>
                "Gold in {survey(chosen).gold} of {survey(chosen).sacks()} sacks"
              </small>
              :mixed => <small>"More gold than you can carry"</small>
            }
          } else {
            <small>"Choose a canyon from 1 to {max_seed}."</small>
          }
        </p>
      </div>
      <div class="ore">
        <div class="segmented" role="group" aria-label="Ore">
          for choice in Ore.all {
            <button
              type="button"
              aria-pressed={choice == @ore}
              disabled={choice == :mixed and @is_pure_only}
              on.click={@wanted_ore = choice}
            >
              {choice.label}
            </button>
          }
        </div>
        <div class="ore-note" role="status">
          if @is_pure_only { "Canyons 1 to {first_mixed_canyon - 1} are pure only." }
          if @seed is some(chosen) and seam_of(chosen, @ore) is some(seam) {
            <SeamNote seam={seam}/>
          }
        </div>
      </div>
      <button class.primary={@is_fresh} autofocus={@is_fresh} disabled={@seed is none}>
        "Go prospecting"
      </button>
      <div class="extras">
        <button type="button" class="ghost" on.click={@seed = Seed.of(1 + Random.below(max_seed))}>
          <Icon name={icons.dices}/>
          "Any canyon"
        </button>
        <button type="button" class="ghost" on.click={@shows_logbook = true}>
          <Icon name={icons.book_open}/>
          "Logbook"
        </button>
      </div>
    </form>
    if @shows_logbook { <LogbookSheet on.close={@shows_logbook = false}/> }
  </div>
}
