// site/test/keyboards.py tries other keyboards on the page itself.

// This checks `commands`, so it lists the keys again on purpose.
table order_at(place: Str) -> Order? {
  "KeyE"                => Order.hang
  "Digit1" or "Numpad1" => Order.pick(:outer_left)
  "Digit2" or "Numpad2" => Order.pick(:inner_left)
  "Digit3" or "Numpad3" => Order.pick(:inner_right)
  "Digit4" or "Numpad4" => Order.pick(:outer_right)
  "KeyX"                => Order.drop
  "KeyG"                => Order.mark
  "KeyP"                => Order.pause
  "KeyM"                => Order.mute
  else                  => none
}

const letters = "A B C D E F G H I J K L M N O P Q R S T U V W X Y Z"
const digits = "0 1 2 3 4 5 6 7 8 9"
const other_places = "Backquote Minus Equal BracketLeft BracketRight Backslash IntlBackslash Semicolon Quote Comma Period Slash NumpadAdd"

test "what a key does depends on its place alone, whatever it types, with or without Shift" {
  places = letters.split(' ').list().map(letter => "Key{letter}")
    + digits.split(' ').list().flat_map(digit => ["Digit{digit}", "Numpad{digit}"])
    + other_places.split(' ').list().map(place => Text(place))
  typed = "{letters} {letters.lower_ascii()} {digits} . , ; & ' ! é у ч Dead"
  shift = each(false, true)
  for code in places {
    for key in typed.split(' ') {
      expect (code, key, order_for(KeyEvent { code, key, shift })) == (code, key, order_at(code))
    }
  }
}

// Many people make Caps Lock their Escape.
test "Escape goes by its name" {
  expect order_for(KeyEvent { code: each("Escape", "CapsLock"), key: "Escape" }) == some(Order.back)
}

expect order_for(KeyEvent { code: "", key: "e" }) == some(Order.hang)
