// A barcode of 12 digits (UPC-A) is the short form of the same digits after a 0 (EAN-13).
import ./forms_model { are_forms, is_same_item }
import ./record { Barcode, Record }

const short_digits = 12

pub fn is_short_form(barcode: Barcode) -> Bool {
  barcode[..short_digits].all(byte => byte.is_digit())
    and barcode[short_digits..].all(byte => byte == 0)
}

// The one barcode that stands for an item, whichever form it's given in.
pub fn long_form(barcode: Barcode) -> Barcode {
  claim if is_short_form(barcode) { are_forms(barcode, result) } else { result == barcode }
  claim not is_short_form(result)

  if not is_short_form(barcode) { return barcode }
  var long = barcode
  long[0] = '0'
  long[1..=short_digits].copy_from(barcode[..short_digits])
  long
}

// The two forms of an item are joined, and no other two barcodes are.
pub proof fn only_forms_are_joined(a: Barcode, b: Barcode) {
  claim (long_form(a) == long_form(b)) == is_same_item(a, b)
}

pub fn in_long_form(record: Record) -> Record {
  Record { ..record, barcode: long_form(record.barcode) }
}

// The item's form of 12 digits. It's none if the item has only one form.
pub fn short_form(barcode: Barcode) -> Barcode? {
  claim every other: Barcode {
    is_same_item(barcode, other) == (other == long_form(barcode) or result == other)
  }

  claim every other: Barcode {
    if result is none and is_same_item(barcode, other) { other == barcode }
  }

  long = long_form(barcode)
  is_zero_and_12_digits = long[0] == '0'
    and long[1..=short_digits].all(byte => byte.is_digit())
    and long[short_digits + 1..].all(byte => byte == 0)
  if not is_zero_and_12_digits { return none }

  var short = long
  short[..short_digits].copy_from(long[1..=short_digits])
  short[short_digits] = 0
  short
}

// An older table has one item in both forms, and in different places. It doesn't say which was
// saved last, so the long form's record is the one that's kept.
pub data Clash { kept: Record, dropped: Record }
