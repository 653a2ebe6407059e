// What the table keeps: a barcode, and the aisle and shelf where it belongs.

const barcode_bytes = 48
const label_bytes = 16
pub const slot_bytes = barcode_bytes + 2 * label_bytes

// Each field is a word that's padded with zeros, so a record needs no memory of its own, and any
// record fits the slot that another has left.
pub type Barcode = [u8; barcode_bytes]
pub type Label = [u8; label_bytes]
pub data Record { barcode: Barcode, aisle: Label, shelf: Label }

pub table Invalid | message: LogLine {
  barcode         | "a barcode must be 1 to 48 bytes of text, with no spaces or control characters"
  byte_order_mark | "a barcode can't begin with a byte-order mark"
  aisle           | "an aisle must be 1 to 16 bytes of text, with no spaces or control characters"
  shelf           | "a shelf must be 1 to 16 bytes of text, with no spaces or control characters"
  line            | "expected a barcode, an aisle and a shelf"
}

fn padded<n>(word: [u8]) -> [u8; n]? {
  text = try word.utf8()
  if not (1 <= word.size <= n) { return none }
  for c in text.chars {
    if c.is_space() or c.is_unsafe_to_print() { return none }
  }

  var field = [u8(0); n]
  field[..word.size].copy_from(word)
  field
}

// The word in a field, without its padding.
pub fn word(field: [u8]) -> [u8] { field[..field.find_or_end(0)] }

pub fn text(field: [u8]) -> Text { word(field).utf8_lossy() }

// Any barcode that a table may hold. One from an earlier version may begin with a byte-order mark.
pub fn parse_stored_barcode(barcode: [u8]) -> Barcode {
  padded<barcode_bytes>(barcode) else fail Invalid.barcode
}

pub fn parse_barcode(barcode: [u8]) -> Barcode {
  // The mark is invisible, and is dropped from the start of the input but not from a later line.
  if barcode.starts_with("\u{feff}") { fail Invalid.byte_order_mark }
  parse_stored_barcode(barcode)
}

pub fn parse_aisle(aisle: [u8]) -> Label { padded<label_bytes>(aisle) else fail Invalid.aisle }

pub fn parse_shelf(shelf: [u8]) -> Label { padded<label_bytes>(shelf) else fail Invalid.shelf }

pub fn Record.new(barcode: [u8], aisle: [u8], shelf: [u8]) -> Record {
  Record { barcode: parse_barcode(barcode), aisle: parse_aisle(aisle), shelf: parse_shelf(shelf) }
}

// Reads what `line` writes. Any run of spaces or tabs may separate the words.
pub fn Record.parse(line: [u8]) -> Record {
  [barcode, aisle, shelf] = line.words().list() else fail Invalid.line
  Record.new(barcode, aisle, shelf)
}

pub fn Record.is_well_formed(self) -> Bool {
  padded<barcode_bytes>(word(@barcode)) == @barcode
    and padded<label_bytes>(word(@aisle)) == @aisle
    and padded<label_bytes>(word(@shelf)) == @shelf
}

pub fn Record.line(self) -> Text { "{text(@barcode)} {text(@aisle)} {text(@shelf)}" }

// The record's fields lie one after another in these bytes, from `start` on.
pub spec fn Record.is_at(self, bytes: [u8], start: Int) -> Bool {
  0 <= start <= bytes.size - slot_bytes
    and (every i in 0..barcode_bytes { @barcode[i] == bytes[start + i] })
    and (every i in 0..label_bytes { @aisle[i] == bytes[start + barcode_bytes + i] })
    and every i in 0..label_bytes { @shelf[i] == bytes[start + barcode_bytes + label_bytes + i] }
}

pub fn Record.write_slot(self, edit slot: [u8]) {
  require slot.size == slot_bytes
  claim @is_at(slot, 0)

  slot[..barcode_bytes].copy_from(@barcode)
  slot[barcode_bytes..][..label_bytes].copy_from(@aisle)
  slot[barcode_bytes + label_bytes..].copy_from(@shelf)
}

fn field_at<n>(slot: [u8], start: Size) -> [u8; n] {
  var field = [u8(0); n]
  field.copy_from(slot[start..][..n])
  field
}

pub fn Record.from_slot(slot: [u8]) -> Record {
  require slot.size == slot_bytes
  claim result.is_at(slot, 0)

  Record {
    barcode: field_at<barcode_bytes>(slot, 0),
    aisle: field_at<label_bytes>(slot, barcode_bytes),
    shelf: field_at<label_bytes>(slot, barcode_bytes + label_bytes),
  }
}
