// The first screen, where a canyon is chosen.
import icons { Icon }
import ./game
import ./logbook_sheet { LogbookSheet }
import ./rules/survey { Seed, canyon_name, max_seed, survey }
import ./saved

pub view Title() {
  var seed: Seed? = game.trip.seed()
  var shows_logbook = false
  live is_fresh = saved.kept_canyon is none

  task show_canyon {
    restart on @seed

    if @seed is some(chosen) { game.load(chosen) }
  }

  <div class="title">
    <hgroup>
      <h1>"Fool's Gold " <span>"Lander"</span></h1>
      <p>
        "Some sacks hold gold, and some only glitter. You have no scales, so hang them on your lander and feel which way it leans."
      </p>
    </hgroup>
    <form class="panel" on.submit={if @seed is some(chosen) { game.start(chosen) }}>
      if saved.kept_canyon is some(kept) {
        <button type="button" class="primary" autofocus on.click={game.carry_on()}>
          "Carry on in canyon {kept}"
        </button>
      }
      <div class="choice">
        <label>"Canyon" <input inputmode="numeric" value={edit @seed}/></label>
        <p id="survey" role="status">
          if @seed is some(chosen) {
            <strong>{canyon_name(chosen)}</strong>
            <small>"Gold in {survey(chosen).gold} of {survey(chosen).sacks()} sacks"</small>
          } else {
            <small>"Choose a canyon from 1 to {max_seed}."</small>
          }
        </p>
      </div>
      <button class.primary={@is_fresh} autofocus={@is_fresh} disabled={@seed is none}>
        "Go prospecting"
      </button>
      <div class="extras">
        <button type="button" class="ghost" on.click={@seed = Seed.of(1 + Random.below(max_seed))}>
          <Icon name={icons.dices}/>
          "Any canyon"
        </button>
        <button type="button" class="ghost" on.click={@shows_logbook = true}>
          <Icon name={icons.book_open}/>
          "Logbook"
        </button>
      </div>
    </form>
    if @shows_logbook { <LogbookSheet on.close={@shows_logbook = false}/> }
  </div>
}
