test "a line reads back, however its words were spaced" {
  expect Record.parse(" 0012345678905\t7  B2\r").line() == "0012345678905 7 B2"
  expect Record.parse("42 Tiefkühl oben").line() == "42 Tiefkühl oben"
}

test "the longest fields fit, and one more byte is refused" {
  (barcode, label) = ("9".repeat(48), "x".repeat(16))
  expect Record(barcode, label, label).line() == "{barcode} {label} {label}"
  expect Record(barcode + "9", label, label) fails :barcode
  expect Record(barcode, label + "x", label) fails :aisle
  expect Record(barcode, label, label + "x") fails :shelf
}

test "a field is one word that's safe to print" {
  expect parse_barcode(each("", "a b", "a\n", "a\u{0}", "\u{1b}[2J")) fails :barcode
  expect parse_barcode([0xff]) fails :barcode
  expect Record.parse(each("", "1 2", "1 2 3 4")) fails :line
}

test "leading zeros and case tell barcodes apart" {
  expect parse_barcode("012") != parse_barcode("12")
  expect parse_barcode("a") != parse_barcode("A")
}

test "a slot gives back its record" (record: Record) {
  var slot = [u8(0); slot_bytes]
  record.write_slot(edit slot)
  expect Record.from_slot(slot) == record
}
