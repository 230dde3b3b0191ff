import test_tabs { BrowserTab, css, role, wait }
import ./playing {
  BlankEasel, NoRuler, Player, SilentSpeaker, carry_on_with, gauge, hooks, marks_on, open_with_kept,
}
import ./rules/craft { Controls }
import ./rules/setup { nearly_home }
import ./sight { Ruler }
import ./sound { Speaker }
import ./stage { Easel }

with test_tabs, Easel = BlankEasel {}, Ruler = NoRuler {}, Speaker = SilentSpeaker {}

// In canyon 1, sack A is pyrite and sack B is gold.
test "a prospector who drops the pyrite and lands the gold gets three stars" {
  set_time_limit(120s)
  var player = Player(1)
  tab = player.tab
  player.hang(0, :outer_left)
  player.hang(1, :outer_right)
  player.drop(:outer_left)
  player.swap(:outer_right, :inner_right)
  player.fly_to(player.trip.canyon.depot)
  fuel_liters = 100 - gauge(tab, "fuel").to_int_clamped()
  wait(2s)

  expect tab.is_visible("A true prospector") and tab.is_visible(role(:img, "3 of 3 stars"))
  expect tab.texts(css("#brought_home strong")) == ["B: gold"]
  expect tab.texts(css("#thrown_away strong")) == ["A: pyrite"]
  expect tab.texts(css(".fates small")) == ["96 kg", "25 kg"]
  expect tab.texts(css(".ledger dd"))
    == ["$1,000", "$0", "−${fuel_liters * 3}", "$0", "${1000 - fuel_liters * 3}"]

  expect tab.is_focused(css(".assay h2"))

  tab.click("Next canyon")
  expect tab.texts(css("h1")) == ["Two-Bit Draw"] and gauge(tab, "fuel") == 150.0
}

test "a fool who brings home the pyrite pays for it, and sees the gold that was left" {
  set_time_limit(120s)
  var player = Player(1)
  tab = player.tab
  player.hang(0, :inner_left)
  tab.click("Hunch for sack A: Mark")
  player.fly_to(player.trip.canyon.depot)
  fuel_liters = 100 - gauge(tab, "fuel").to_int_clamped()
  wait(2s)

  expect tab.is_visible("Not a speck of gold") and tab.texts(css(".fates em")) == ["Fooled"]
  expect tab.texts(css("#left_behind strong")) == ["B: gold"]
  expect tab.texts(css("#thrown_away p")) == ["Nothing"]
  expect tab.texts(css(".ledger small")).map(text => Text(text.trim()))
    == ["0 × $1,000", "1 × $200", "{fuel_liters} L × $3", "0 × $250"]
  expect tab.texts(css(".total dd")) == ["−${200 + fuel_liters * 3}"]

  tab.click("Fly it again")
  tab.click("Hook sack A")
  expect hooks(tab) == "A---" and tab.texts(css(".mark-button")) == ["Mark"]
}

// In mixed canyon 5, sacks A to I hold 3, 5, 3, 0, 2, 4, 4, 5 and 1 liters.
test "a mixed assay shows each sack's gold and weight, and only an exact mark is called" {
  marks = marks_on([("B", 5), ("D", 0), ("F", 5), ("H", 4)])
  tab = carry_on_with(nearly_home(5, :mixed).hung("BHFD").trip(), marks)
  expect tab.texts(css("#brought_home strong")) == ["B: 5 L", "D: 0 L", "F: 4 L", "H: 5 L"]
  expect tab.texts(css("#brought_home small")) == ["96 kg", "25 kg", "82 kg", "96 kg"]
  expect tab.texts(css(".fates em")) == ["Called it", "Called it", "Fooled", "Fooled"]
  expect tab.texts(css("#left_behind strong")) == ["A: 3 L", "C: 3 L", "E: 2 L", "G: 4 L", "I: 1 L"]
  expect tab.texts(css("#left_behind small")) == ["68 kg", "68 kg", "53 kg", "82 kg", "39 kg"]
  expect nuggets(tab, :brought_home) == [5, 0, 4, 5]
    and nuggets(tab, :left_behind) == [3, 3, 2, 4, 1]

  expect tab.texts(css(".ledger small")).map(text => Text(text.trim()))
    == ["14 L × $200", "1 × $200", "200 L × $3", "0 × $250"]
  expect tab.texts(css(".ledger dd")) == ["$2,800", "−$200", "−$600", "$0", "$2,000"]
}

// How many are drawn in each sack.
fn nuggets(tab: BrowserTab, fate: Fate) -> List<Int> {
  sacks = "#{fate.name} li"
  List.filled_by(tab.count(css(sacks)), i => tab.count(css("{sacks}:nth-child({i + 1}) .nugget")))
}

fn verdict_on(hung: Str, tows: Int) -> Text {
  tab = carry_on_with(nearly_home(5, :mixed).hung(hung).towed(tows).trip())
  tab.texts(css(".assay h2, .assay h2 + p, .haul")).join(" | ")
}

test verdict_on {
  "BHFG", 0 => "A true prospector | The best haul, and no tow. | 18 L of a possible 18 L"
  "BHFG", 1 => "A handsome haul | Bring home 18 L with no tow for a third star. | 18 L of a possible 18 L"
  "BHFD", 0 => "A handsome haul | Bring home 18 L with no tow for a third star. | 14 L of a possible 18 L"
  "BFAI", 0 => "Some gold got away | Bring home 14 L or more for a second star. | 13 L of a possible 18 L"
  "D", 0    => "Not a speck of gold | Bring home any gold for a star. | 0 L of a possible 18 L"
}

fn address_after(seed: Seed, button: Str) -> Text {
  tab = carry_on_with(nearly_home(seed, :mixed).hung("A").trip())
  tab.click(button)
  tab.address()
}

test address_after {
  5, "Fly it again"      => "/?canyon=5&ore=mixed"
  5, "Next canyon"       => "/?canyon=6&ore=mixed"
  999_999, "Next canyon" => "/?canyon=1"
}

fn fates(tab: BrowserTab) -> List<Text> {
  Fate.all.map(fate => tab.texts(css("#{fate.name} strong")).join(", "))
}

test "gold that lies on the depot's pad is brought home, paid for and logged" {
  set_time_limit(120s)
  tab = carry_on_with(nearly_home(1, :pure).on_pad("B", -6.0).burned(40).trip())
  expect fates(tab) == ["B: gold", "", "A: pyrite"]
  expect tab.texts(css(".ledger dd")) == ["$1,000", "$0", "−$120", "$0", "$880"]

  tab.click("Choose a canyon")
  tab.click("Logbook")
  expect tab.is_visible("$880") and tab.is_visible(role(:img, "3 of 3 stars"))
}

test "so is gold that's cut loose at the last moment, even across a reload" {
  set_time_limit(120s)
  var player = Player(1)
  tab = player.tab
  player.hang(1, :inner_left)
  player.approach_depot(height: 0.3)
  player.drop(:inner_left)
  if each(false, true) {
    tab.press("p")
    tab.reload()
    tab.click("Carry on in canyon 1")
    tab.click("Carry on")
  }

  wait(2s)
  fuel_liters = 100 - gauge(tab, "fuel").to_int_clamped()
  expect fates(tab) == ["B: gold", "", "A: pyrite"] and tab.is_visible(role(:img, "3 of 3 stars"))
  expect tab.texts(css(".total dd")) == ["${1000 - fuel_liters * 3}"]
}

test "after a wreck on the pad there's no assay, and the sack waits there for the next landing" {
  set_time_limit(120s)
  var player = Player(1)
  tab = player.tab
  player.hang(1, :inner_left)
  player.approach_depot(height: 5.0)
  player.drop(:inner_left)
  player.hold(Controls {}, 5s)
  expect tab.is_visible("Wrecked") and tab.count(css(".assay")) == 0

  tab.click("Call a tow for $250")
  player.trip.tow()
  player.fly_to(player.trip.canyon.depot)
  wait(2s)
  expect fates(tab) == ["B: gold", "", "A: pyrite"] and tab.is_visible(role(:img, "2 of 3 stars"))
  expect tab.texts(css(".total dd")) == ["${750 - player.trip.burned / 1000 * 3}"]
}

const rule = "The depot takes four sacks at most: those on hooks first, and then those on the pad by lowest letter, whatever they hold. The rest are thrown away."

fn mixed_sheet(hung: Str, on_pad: Str) -> Text {
  trip = nearly_home(5, :mixed).hung(hung).on_pad(on_pad, -6.0).trip()
  tab = carry_on_with(trip, marks_on([("G", 4)]))
  tab.texts(css(".haul, .excess, #brought_home em, #thrown_away strong, .total dd")).join(" | ")
}

test mixed_sheet {
  "BH", "FG"   => "18 L of a possible 18 L | {rule} | Called it | $3,000"
  "BH", "FD"   => "14 L of a possible 18 L | {rule} | $2,000"
  "ABFH", "CG" => "17 L of a possible 18 L | {rule} The crew left C, G on the pad. | C: 3 L | G: 4 L | $2,800"
  "", "ABCDH"  => "11 L of a possible 18 L | {rule} The crew left H on the pad. | H: 5 L | $1,400"
}

// In canyon 2, sacks A and D are pyrite, and B and C are gold.
test "a mark is judged wherever its sack ends up, and only whole liters of fuel are charged for" {
  trip = nearly_home(2, :pure).hung("BC").dropped("A", 69.0).burned(60.999).trip()
  tab = carry_on_with(trip, marks_on([("AB", 0), ("C", 5)]))
  expect Fate.all.map(fate => tab.texts(css("#{fate.name} :is(strong, em)")).join(", "))
    == ["B: gold, Fooled, C: gold, Called it", "A: pyrite, Called it", "D: pyrite"]
  expect tab.texts(css(".ledger small")).map(text => Text(text.trim()))
    == ["2 × $1,000", "0 × $200", "60 L × $3", "0 × $250"]
  expect tab.texts(css(".total dd")) == ["$1,820"] and tab.is_visible(role(:img, "3 of 3 stars"))
}

// In mixed canyon 7, sacks A to I hold 4, 3, 0, 1, 0, 1, 0, 2 and 0 liters. This is what the advice
// and then the assay say, with A and B on hooks, D and H on the pad, and C this far from its
// middle.
fn with_c_at(offset: F64, tows: Int) -> Text {
  setup = nearly_home(7, :mixed).hung("AB").on_pad("DH").on_pad("C", offset).towed(tows)
  tab = open_with_kept(setup.trip())
  tab.click("Carry on in canyon 7, mixed ore")
  advice = tab.texts(css(".advice"))[0].cut_text("in all.").1 else panic("there's no warning")
  tab.click("Carry on")
  wait(2s)
  sheet = tab.texts(css(".haul, .excess, .ledger div:nth-child(2) dd, .total dd"))
  "{advice.trim()} | {sheet.join(" | ")} | {tab.count(css(".assay .won"))} stars"
}

test with_c_at {
  0.0, 0  => "Sack H would be left. | 8 L of a possible 10 L | {rule} The crew left H on the pad. | −$200 | $800 | 2 stars"
  16.1, 0 => " | 10 L of a possible 10 L | {rule} | $0 | $1,400 | 3 stars"
  16.1, 1 => " | 10 L of a possible 10 L | {rule} | $0 | $1,150 | 2 stars"
}
