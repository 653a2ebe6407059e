// A barcode of 12 digits (UPC-A) is the short form of the same digits after a 0 (EAN-13).
import ./record { Barcode, Record }

const short_digits = 12

pub fn is_short_form(barcode: Barcode) -> Bool {
  barcode[..short_digits].all(byte => byte.is_digit())
    and barcode[short_digits..].all(byte => byte == 0)
}

// The one barcode that stands for an item, whichever form it's given in.
pub fn long_form(barcode: Barcode) -> Barcode {
  if not is_short_form(barcode) { return barcode }
  var long = barcode
  long[0] = '0'
  long[1..=short_digits].copy_from(barcode[..short_digits])
  long
}

pub fn in_long_form(record: Record) -> Record {
  Record { ..record, barcode: long_form(record.barcode) }
}

pub fn has_two_forms(barcode: Barcode) -> Bool {
  long = long_form(barcode)
  long[0] == '0'
    and long[1..=short_digits].all(byte => byte.is_digit())
    and long[short_digits + 1..].all(byte => byte == 0)
}

// An older table has one item in both forms, and in different places. It doesn't say which was
// saved last, so the long form's record is the one that's kept.
pub data Clash { kept: Record, dropped: Record }
