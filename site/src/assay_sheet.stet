// The assay, which opens every sack once the lander is home.
import icons { Icon }
import widgets/dialog
import ./game
import ./rules/assay { Assay, Fate, Finding, Stars, dollars, good_haul }
import ./rules/cargo { letter_of }
import ./rules/crew { mixed_rule }
import ./rules/ore { GoldLiters, Ore, Seam, kilos_of, sack_liters }
import ./rules/survey { Seed, canyon_name }
import ./screens

table headline(stars: Stars, seam: Seam?) -> Str {
  0 | _       => "Not a speck of gold"
  1 | _       => "Some gold got away"
  2 | none    => "All the gold is home"
  2 | some(_) => "A handsome haul"
  3 | _       => "A true prospector"
}

table next_star(stars: Stars, seam: Seam?) -> Text {
  0 | _           => "Bring home any gold for a star."
  1 | none        => "Bring home all the gold for a second star."
  1 | some(mined) => "Bring home {good_haul(mined)} L or more for a second star."
  2 | none        => "Do it with no pyrite and no tow for a third star."
  2 | some(mined) => "Bring home {mined.best_haul} L with no tow for a third star."
  3 | none        => "All the gold, no pyrite and no tow."
  3 | some(_)     => "The best haul, and no tow."
}

pub view AssaySheet(assay: Assay) {
  var is_open = false
  live seed = game.trip.seed()
  live ore = game.trip.ore()
  live turned_away = game.trip.sacks_turned_away().map(letter_of)

  // The landing gets a moment to itself.
  task open_soon {
    await sleep(1200ms)
    @is_open = true
  }

  if @is_open {
    <dialog.AlertDialog class="assay" aria-label="Assay" on.close={screens.show_title()}>
      <header>
        <hgroup>
          <p>"Assay · {canyon_name(@seed)}"</p>
          // The focus starts here, so that a small screen shows the top of the sheet first.
          <h2 tabindex="-1" autofocus>{headline(assay.stars(), assay.seam)}</h2>
          <p>{next_star(assay.stars(), assay.seam)}</p>
        </hgroup>
        <StarRow stars={assay.stars()}/>
      </header>
      if assay.seam is some(seam) {
        <p class="haul">"{assay.haul()} L of a possible {seam.best_haul} L"</p>
        <p class="excess">
          {mixed_rule}
          if not @turned_away.is_empty() { " The crew left {@turned_away.join(", ")} on the pad." }
        </p>
      }
      <div class="fates">
        for fate in Fate.all {
          <Findings fate={fate} findings={assay.with_fate(fate)} ore={@ore}/>
        }
      </div>
      <Ledger assay={assay}/>
      <footer>
        <button on.click={screens.show_title()}>"Choose a canyon"</button>
        <button on.click={screens.start_asking_first(@seed, @ore)}>"Fly it again"</button>
        <button
          class="primary"
          on.click={screens.start_asking_first(Seed.of(@seed + 1) else 1, @ore)}
        >
          "Next canyon"
        </button>
      </footer>
    </dialog.AlertDialog>
  }
}

pub view StarRow(stars: Stars) {
  <span class="stars" role="img" aria-label="{stars} of 3 stars">
    for n in 1..=3 {
      <span class.won={n <= stars}><Icon name={icons.star}/></span>
    }
  </span>
}

view Findings(fate: Fate, findings: List<Finding>, ore: Ore) {
  // What was never touched is only worth a heading if there was some.
  if fate == :left_behind and findings.is_empty() { return }

  <section id={fate.name}>
    <h3>{fate.title}</h3>
    if findings.is_empty() { <p class="nothing">"Nothing"</p> }
    <ul>
      for finding in findings {
        <li class.has-gold={finding.gold > 0} style.animation-delay="{finding.sack * 140}ms">
          <OpenSack sack={finding.sack} gold={finding.gold} ore={ore}/>
          <strong>
            <span class="sr-only">"{letter_of(finding.sack)}: "</span>
            if ore == :mixed {
              "{finding.gold} L"
            } else if finding.gold > 0 {
              "gold"
            } else {
              "pyrite"
            }
          </strong>
          <small>"{kilos_of(finding.gold)} kg"</small>
          if game.marks.get(finding.sack) is some(mark) {
            <em class.wrong={mark != finding.gold}>
              if mark == finding.gold { "Called it" } else { "Fooled" }
            </em>
          }
        </li>
      }
    </ul>
  </section>
}

// Where each liter of a mixed sack lies in its heap.
const heap: [(Int, Int); sack_liters] = [(-11, 20), (0, 20), (11, 20), (-6, 11), (6, 11)]

// Gold comes in soft nuggets, and pyrite in sharp cubes.
view OpenSack(sack: Int, gold: GoldLiters, ore: Ore) {
  <svg viewBox="-24 0 48 48" aria-hidden="true">
    if ore == :mixed {
      for liter, (x, y) in heap key liter {
        <g transform="translate({x} {y})">
          if liter < gold {
            <path
              class="nugget"
              d="M-5 0c-3-5 0-8 2-8 2-3 7-2 7 1 3 1 3 5 1 7z"
              fill="#ffc93c"
              stroke="#c98a12"
            />
          } else {
            <path d="M-5 0v-7l2-2h8v7l-2 2z" fill="#73765e"/>
            <path d="M-5 0v-7h8v7z" fill="#b5b48c"/>
          }
        </g>
      }
    } else if gold > 0 {
      <path d="M-16 21c-2-8 4-12 9-9 0-9 12-11 14-2 7-3 12 4 9 11z" fill="#ffc93c"/>
      <path d="M-7 12c3 2 3 5 2 9M7 10c-2 3-2 7 0 11" fill="none" stroke="#c98a12"/>
      <path d="M13 0l1.2 3.8L18 5l-3.8 1.2L13 10l-1.2-3.8L8 5l3.8-1.2z" fill="white"/>
    } else {
      <path d="M-16 21l-1-8 9-1 1 9zM6 21l3-10 8 3-2 7z" fill="#8d9073"/>
      <path d="M-8 21L-7 7l12 1 1 13z" fill="#b5b48c"/>
      <path d="M-7 7l4-3 11 1-3 3z" fill="#d7d5ae"/>
      <path d="M5 8l3-3 1 13-3 3z" fill="#73765e"/>
    }
    <path d="M-16 22C-22 32-22 47-11 47H11C22 47 22 32 16 22Z" fill="#d2ab74"/>
    <rect x="-19" y="19" width="38" height="6" rx="3" fill="#b08752"/>
    <text y="42" text-anchor="middle">{letter_of(sack)}</text>
  </svg>
}

view Ledger(assay: Assay) {
  <dl class="ledger">
    for charge in assay.ledger() {
      <div>
        <dt>{charge.label}<small>" {charge.detail}"</small></dt><dd>{dollars(charge.dollars)}</dd>
      </div>
    }
    <div class="total"><dt>"Your pay"</dt><dd>{dollars(assay.pay())}</dd></div>
  </dl>
}
