// The claims take `key` as the definition of the same name.
test "only capitals, spacing and how an accent is typed are ignored" {
  expect key("Café 2") == key(each("CAFÉ 2", " café \t 2 ", "Cafe\u{301} 2"))
  expect key("Café 2") != key(each("Cafe 2", "Café2", "Café 3", "Café 2.", "Café", ""))
}

test "a space that's pasted from a web page is spacing too" {
  expect key("Room 2") == key(each("Room\u{a0}2", "Room\u{202f}2", "Room \u{3000}2"))
}
