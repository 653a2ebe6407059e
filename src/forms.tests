import ./record { parse_barcode }

fn long_text(barcode: Str) -> Text { record.text(long_form(parse_barcode(barcode))) }

test "twelve digits gain a zero, whatever they begin with and whatever their check digit" {
  short = each("012345678905", "012345678900", "725272730706", "000000000000", "999999999999")
  expect long_text(short) == "0{short}" and long_text("0{short}") == "0{short}"
  expect short_form(parse_barcode(each(short, "0{short}"))) == parse_barcode(short)
}

test "any other barcode has one form" {
  barcode = each(
    "0",
    "01234565",
    "12345678905",
    "01234567890",
    "1234567890128",
    "00012345678905",
    "01234567890X",
    "001234567890X",
    "012345678905X",
    "+12345678905",
    "/12345678905",
    "01234567890:",
    "0123456789٣",   // 12 bytes
    "01234567890٣",  // 12 digits, if any script's counted
    "0".repeat(48),
  )
  expect long_text(barcode) == barcode and short_form(parse_barcode(barcode)) is none
}
