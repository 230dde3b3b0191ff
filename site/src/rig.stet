// The panel for hooking, swapping, marking and dropping sacks.
import icons { Icon }
import ./game
import ./moves
import ./rules/cargo { Hook, letter_of }
import ./sight

pub view Rig() {
  <section class="rig panel" aria-label="Hooks">
    <div class="hooks">
      for hook in Hook.all { <HookControls hook={hook}/> }
    </div>
  </section>
}

pub view NearbySacks() {
  live sacks = game.trip.sacks_in_reach()
  live next = game.trip.next_sack()

  // The camera goes by this box, so it's drawn even with no sack in reach.
  <div class="nearby" data-border={sight.Border.nearby.name} class.crowded={@sacks.size > 3}>
    for sack in @sacks {
      is_marked = game.marks.has(sack)
      <button
        class="primary"
        aria-label="Hook sack {letter_of(sack)}"
        aria-describedby={if is_marked { some("mark-{sack}") } else { none }}
        aria-disabled={moves.free_hook is none}
        on.click={moves.hang(sack)}
      >
        <span><span class="verb">"Hook sack "</span>{letter_of(sack)}</span>
        if is_marked {
          <span class="mark-badge" id="mark-{sack}">{mark_label(sack)}</span>
        }
        if sack == @next { <kbd class="for-keys">"E"</kbd> }
      </button>
    }
  </div>
}

view HookControls(hook: Hook) {
  live sack = game.trip.sack_on(hook)
  live holding = if @sack is some(sack) { "sack {letter_of(sack)}" } else { "empty" }

  <div class="hook">
    <button
      class="plain peg"
      id="hook-{hook.name}"
      aria-label="Hook {Int(hook) + 1}, {hook.label}: {@holding}"
      aria-pressed={moves.picked == hook}
      on.click={moves.pick(hook)}
    >
      <kbd>"{Int(hook) + 1}"</kbd>
      if @sack is some(sack) {
        <Sack sack={sack}/>
      } else {
        <Icon name={icons.fishing_hook} class="bare"/>
      }
    </button>
    if @sack is some(sack) {
      // Only the label says "hunch", so that a bare sack's isn't "Mark for sack A: Mark".
      <button
        class="plain mark-button"
        data-mark={game.marks.get(sack)}
        aria-label="Hunch for sack {letter_of(sack)}: {mark_label(sack)}"
        on.click={moves.change_mark(hook)}
      >
        {mark_label(sack)}
      </button>
      <button
        class="plain drop"
        aria-label="Drop sack {letter_of(sack)}"
        on.click={moves.drop(hook)}
      >
        "Drop"
      </button>
    } else {
      <span class="name" aria-hidden="true">{hook.label}</span>
    }
  </div>
}

fn mark_label(sack: Int) -> Text {
  gold = game.marks.get(sack) else return "Mark"
  if game.trip.ore() == :mixed { return "{gold}?" }
  if gold > 0 { "Gold?" } else { "Pyrite?" }
}

pub view Sack(sack: Int) {
  <svg class="sack" viewBox="-20 0 40 46" aria-hidden="true">
    <path
      d="M-4 9C-18 19-23 45-10 45H10C23 45 18 19 4 9L8 1H-8Z"
      fill="#d2ab74"
      stroke="#4a2c1e"
      stroke-width="1.5"
    />
    <path d="M-5 9H5" stroke="#b3372f" stroke-width="3.5" stroke-linecap="round"/>
    <text y="38" text-anchor="middle">{letter_of(sack)}</text>
  </svg>
}
