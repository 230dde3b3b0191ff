// The table of best trips.
import fields
import extra/data_table
import widgets/dialog
import ./assay_sheet { StarRow }
import ./rules/assay { Stars, dollars }
import ./rules/ore { Ore }
import ./rules/survey { Seed, canyon_name }
import ./saved
import ./screens

pub data Entry { seed: Seed, ore: Ore, name: Text, stars: Stars, pay: Int }
pub Entry is fields.Fields

pub view LogbookSheet(on.close) {
  live entries = Ore.all.flat_map(ore => saved.logbook.best_in(ore).map((seed, score) => {
    Entry { seed, ore, name: canyon_name(seed) + ore.suffix, stars: score.stars, pay: score.pay }
  }))

  live columns = [
    data_table.column("seed", "No.", width: 66),
    data_table.column("name", "Canyon"),
    data_table.column("stars", "Stars", width: 62),
    data_table.column("pay", "Pay", width: 76, numeric: true),
  ]
  live table = data_table.table(
    @entries,
    entry => "{entry.seed} {entry.ore.name}",
    @columns,
    default_sort: "seed",
    is_paged: false,
  )

  <dialog.Dialog class="logbook" aria-label="Logbook" on.close={on.close()}>
    <h2>"Logbook"</h2>
    <data_table.Table
      table={@table}
      label="Best trips"
      empty="Land at a depot, and your best trip will be kept here."
      cards={false}
      style.max-height="55vh"
    >
      view cell(entry, field) {
        match field {
          "seed" => "{entry.seed}"
          "name" => <button
            class="link"
            on.click={screens.start_asking_first(entry.seed, entry.ore)}
          >
            {entry.name}
          </button>
          "stars" => <StarRow stars={entry.stars}/>
          else => "{dollars(entry.pay)}"
        }
      }
    </data_table.Table>
    <button on.click={on.close()}>"Close"</button>
  </dialog.Dialog>
}
