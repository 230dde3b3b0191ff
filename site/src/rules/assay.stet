// The reckoning at the depot: what was in each sack, where it ended up, and what the trip paid.
import ./cargo { Place }
import ./ore { GoldLiters, Seam, all_gold, all_pyrite, sack_liters }

// These are in dollars.
pub const gold_liter_price = 200
pub const gold_sack_price = sack_liters * gold_liter_price
pub const pyrite_fee = 200
pub const fuel_liter_price = 3
pub const tow_fee = 250

// Any dropped sack that isn't delivered is thrown away, even one that the depot turned away on its
// own pad. Only a sack that was never hooked is left behind.
pub table Fate | title: Str {
  brought_home | "Brought home"
  thrown_away  | "Thrown away"
  left_behind  | "Left behind"
}

pub fn fate_of(place: Place) -> Fate {
  claim (result == :brought_home) == (place == :delivered)
  claim (result == :thrown_away) == (place is :ground(_, true))

  match place {
    :delivered => :brought_home
    :ground(_, true) => :thrown_away
    else => :left_behind
  }
}

pub data Finding { key sack: Int, gold: GoldLiters, fate: Fate }

// Pure ore has no seam.
pub data Assay { findings: List<Finding>, fuel_liters: Int, tows: Int, seam: Seam? }

pub fn Assay.with_fate(self, fate: Fate) -> List<Finding> {
  claim result.size == @findings.count(finding => finding.fate == fate)
  claim every finding in @findings { result.has(finding) == (finding.fate == fate) }

  @findings.filter(finding => finding.fate == fate)
}

// How many of the sacks that were brought home hold just this much gold. For how much gold came
// home in all, see `haul`.
fn Assay.sacks_home_holding(self, gold: GoldLiters) -> Int {
  claim result
    == @findings.sum(finding => Int((finding.gold, finding.fate) == (gold, :brought_home)))

  @findings.count(finding => finding.fate == :brought_home and finding.gold == gold)
}

// The liters of gold that were brought home.
pub fn Assay.haul(self) -> Int {
  claim result == @findings.filter(sack => sack.fate == :brought_home).sum(sack => sack.gold)

  @findings.sum(finding => if finding.fate == :brought_home { finding.gold } else { 0 })
}

// Four sacks never beat the best haul, which is four of its poorest sack, and all that any sack
// holds beyond that one.
pub proof fn no_haul_beats_the_best(assay: Assay) {
  spec contents = assay.findings.map(finding => finding.gold)
  spec carried = assay.findings.count(finding => finding.fate == :brought_home)
  claim if assay.seam is some(seam) and is_permutation(contents, seam.sacks) and carried <= 4 {
    assay.haul() <= seam.best_haul
  }

  seam = assay.seam else return
  poorest = seam.sacks[3]
  prove assay.haul() <= poorest * carried + contents.sum(gold => max(gold - poorest, 0))
  permutation_sum(contents, seam.sacks, gold => max(gold - poorest, 0))
  prove 4 * poorest + seam.sacks.sum(gold => max(gold - poorest, 0)) == seam.best_haul
  prove carried > 4 or poorest * carried <= 4 * poorest
}

pub fn Assay.gold_missed(self) -> Int {
  @findings.count(finding => finding.fate != :brought_home and finding.gold > 0)
}

pub data Charge { key label: Text, detail: Text, dollars: Int }

pub fn Assay.ledger(self) -> List<Charge> {
  pyrite = @sacks_home_holding(all_pyrite)
  [
    Charge {
      label: "Gold",
      detail: if @seam is none {
        "{@sacks_home_holding(all_gold)} × ${gold_sack_price.with_commas()}"
      } else {
        "{@haul()} L × ${gold_liter_price}"
      },
      dollars: @haul() * gold_liter_price,
    },
    Charge {
      label: "Fool's fee",
      detail: "{pyrite} × ${pyrite_fee}",
      dollars: -pyrite * pyrite_fee,
    },
    Charge {
      label: "Fuel",
      detail: "{@fuel_liters} L × ${fuel_liter_price}",
      dollars: -@fuel_liters * fuel_liter_price,
    },
    Charge { label: "Tows", detail: "{@tows} × ${tow_fee}", dollars: -@tows * tow_fee },
  ]
}

pub spec fn Assay.has_pure_sacks(self) -> Bool {
  every finding in @findings { finding.gold == 0 or finding.gold == 5 }
}

pub fn Assay.pay(self) -> Int {
  spec fees = 200 * @sacks_home_holding(all_pyrite) + 3 * @fuel_liters + 250 * @tows
  claim result == 200 * @haul() - fees
  claim if @has_pure_sacks() { result == 1000 * @sacks_home_holding(all_gold) - fees }

  // Nobody is paid for pyrite, or for gold that's still in the canyon.
  claim if @fuel_liters >= 0 and @tows >= 0 and result > 0 {
    any finding in @findings { finding.gold > 0 and finding.fate == :brought_home }
  }

  @ledger().sum(charge => charge.dollars)
}

pub type Stars = Int where 0 <= it <= 3

// The least haul that's three quarters of the best.
pub fn good_haul(seam: Seam) -> Int { (3 * seam.best_haul).ceil_div(4) }

// One star is for any gold. In pure ore, two are for all of it, and three are for that with no
// pyrite or tow. In mixed ore, two are for a good haul, and three are for the best with no tow.
pub fn Assay.stars(self) -> Stars {
  spec has_gold = any sack in @findings { sack.gold > 0 and sack.fate == :brought_home }
  spec has_all_gold = every sack in @findings { sack.gold == 0 or sack.fate == :brought_home }
  spec has_pyrite = any sack in @findings { sack.gold == 0 and sack.fate == :brought_home }
  claim (result >= 1) == has_gold
  claim (result >= 2) == match @seam {
    none => has_gold and has_all_gold
    some(seam) => 4 * @haul() >= 3 * seam.best_haul
  }

  claim (result == 3) == match @seam {
    none => has_gold and has_all_gold and not has_pyrite and @tows <= 0
    some(seam) => @haul() >= seam.best_haul and @tows <= 0
  }

  if @haul() == 0 { return 0 }
  if @seam is some(seam) {
    if @haul() < good_haul(seam) { return 1 }
    return if @haul() < seam.best_haul or @tows > 0 { 2 } else { 3 }
  }

  if @gold_missed() > 0 { return 1 }
  if @sacks_home_holding(all_pyrite) > 0 or @tows > 0 { 2 } else { 3 }
}

// Equal hauls earn the same too, whichever sacks they came in.
pub proof fn more_gold_never_earns_fewer_stars(less: Assay, more: Assay) {
  require less.seam is not none and less.seam == more.seam and less.tows == more.tows
  claim if less.haul() <= more.haul() { less.stars() <= more.stars() }
}

pub fn dollars(amount: Int) -> Text {
  "{if amount < 0 { "−" } else { "" }}${amount.abs().with_commas()}"
}
