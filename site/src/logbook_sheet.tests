import test_tabs { css, open_blank_tab, open_tab, role }
import ./playing { BlankEasel, NoRuler, Player, SilentSpeaker, carry_on_with, gauge }
import ./rules/setup { nearly_home }
import ./sight { Ruler }
import ./sound { Speaker }
import ./stage { Easel }

with test_tabs, Easel = BlankEasel {}, Ruler = NoRuler {}, Speaker = SilentSpeaker {}

test "a trip is logged as it lands, beside what another tab saved meanwhile" {
  set_time_limit(120s)
  var player = Player(1)
  tab = player.tab
  player.hang(1, :inner_left)
  tab.store(:local, "logbook", `{"best":[[14,{"stars":1,"pay":-35}]]}`)
  player.fly_to(player.trip.canyon.depot)
  pay = 1000 - 3 * (100 - gauge(tab, "fuel").to_int_clamped())

  expect tab.stored(:local, "logbook")
    == `{"best":[[14,{"stars":1,"pay":-35}],[1,{"stars":3,"pay":PAY}]],"best_mixed":[]}`.replace(
      "PAY",
      "{pay}",
    )

  tab.visit("/")
  expect tab.value("Canyon") == "2"
}

test "the logbook lists the best trips by number, and flies one again" {
  tab = open_tab("/")
  tab.store(:local, "logbook", `{"best":[[14,{"stars":1,"pay":-35}],[2,{"stars":3,"pay":1820}]]}`)
  tab.click("Logbook")
  expect tab.texts(css("td")).filter(text => not text.is_blank())
    == ["2", "Two-Bit Draw", "$1,820", "14", "Greenhorn Throat", "−$35"]
  expect tab.is_visible(role(:img, "3 of 3 stars")) and tab.is_visible(role(:img, "1 of 3 stars"))

  tab.click(role(:button, "Greenhorn Throat"))
  expect tab.address() == "/?canyon=14"
}

test "a logbook that's missing or unreadable is empty" {
  tab = open_tab("/")
  tab.store(:local, "logbook", each(none, some(`{"best":[[1,{"stars":9,"pay":0}]]}`)))
  tab.reload()
  tab.click("Logbook")
  expect tab.is_visible("Land at a depot, and your best trip will be kept here.")
  tab.click("Close")
  expect tab.count(css("dialog")) == 0
}

test "a mixed trip gets an entry beside the pure one, and each starts its own ore" {
  set_time_limit(120s)
  open_tab("/")
    .store(:local, "logbook", `{"best":[[6,{"stars":2,"pay":9}],[5,{"stars":3,"pay":3500}]]}`)

  // Sack B holds 5 liters.
  tab = carry_on_with(nearly_home(5, :mixed).hung("B").trip())
  tab.click("Choose a canyon")
  tab.click("Logbook")
  expect tab.texts(css("td")).filter(text => not text.is_blank()).join(" | ")
    == "5 | Motherlode Gorge | $3,500 | 5 | Motherlode Gorge, mixed ore | $400 | 6 | Tin Cup Rille | $9"
  expect [1, 2, 3].map(row => tab.count(css("tr:nth-child({row} of :has(.stars)) .won")))
    == [3, 1, 2]

  (name, address) = each(
    ("Motherlode Gorge", "/?canyon=5"),
    ("Motherlode Gorge, mixed ore", "/?canyon=5&ore=mixed"),
  )
  tab.click(role(:button, name))
  expect tab.address() == address
}

test "on a phone, every sum shows whole, with no scrolling sideways" {
  set_time_limit(120s)
  tab = open_blank_tab()
  if each(false, true) { tab.add_touch_screen() }
  (pay, shown) = each((-400, "−$400"), (-10_400, "−$10,400"))
  logbook = `{"best":[[5,{"stars":3,"pay":3400}]],"best_mixed":[[999999,{"stars":1,"pay":PAY}]]}`
  tab.store(:local, "logbook", logbook.replace("PAY", "{pay}"))
  tab.visit("/")
  tab.resize(each(360, 320), 740)
  tab.click("Logbook")
  expect not tab.overflows_horizontally(css(".data-table"))
  frame = tab.bounding_box(css(".data-table"))
  for text in ["$3,400", shown, "999999"] {
    cell = css("td", text: text)
    box = tab.bounding_box(cell)
    expect box.x >= frame.x and box.x + box.width <= frame.x + frame.width
    expect not tab.overflows_horizontally(cell)
  }
}

// In mixed canyon 7, sacks A to D hold 4, 3, 0 and 1 liters, and H holds 2.
test "a trip replaces its own entry only for more stars, or for more pay with as many" {
  logbook = `{"best":[[7,{"stars":1,"pay":400}]],"best_mixed":[[7,{"stars":2,"pay":900}]]}`
  open_tab("/").store(:local, "logbook", logbook)
  start = nearly_home(7, :mixed).hung("AB")
  (setup, stars, pay, logged) = each(
    (start.on_pad("CDH"), 2, "$800", "900"),
    (start.burned(100), 1, "$1,100", "900"),
    (start.on_pad("DH").on_pad("C", 16.1).towed(1), 2, "$1,150", "1150"),
  )

  tab = carry_on_with(setup.trip())
  expect tab.count(css(".assay .won")) == stars and tab.texts(css(".total dd")) == [pay]
  expect tab.stored(:local, "logbook") == logbook.replace("900", logged)
}
