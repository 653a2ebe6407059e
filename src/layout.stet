// The shape of a table, and the two pages on which a barcode may live.
//
// Page 0 is the reserve. The bucket pages follow in two halves, and a barcode has one home in each,
// so its homes are never the same page.
import siphash
import ./forms { long_form }
import ./forms_model { is_same_item }
import ./record { Barcode }

pub const reserve = 0
pub const max_slots = 51      // As many as fit on a page of 4,096 bytes.
pub const max_half = 1 << 30  // The 32 bits that choose a home still spread evenly over this many.

pub type Half = Int where 1 <= it <= max_half
pub type Slots = Int where 1 <= it <= max_slots

pub data Layout {
  half: Half,            // The number of bucket pages in each half.
  slots: Slots,          // The most records on a bucket page.
  reserve_slots: Slots,  // The most records in the reserve.
  max_moves: u8,         // The search limit.
  seed: u64,             // Keys the hash, so that nobody can print barcodes that collide.

  // An older table has each barcode in the form that was saved. A newer one has only long forms.
  has_short_forms: Bool = false,
}

// Any table's pages fit this layout, though their records' homes are elsewhere.
pub const widest = Layout {
  half: max_half,
  slots: max_slots,
  reserve_slots: max_slots,
  max_moves: 0,
  seed: 0,
}

pub fn Layout.bucket_pages(self) -> Size { 2 * @half }

pub fn Layout.capacity(self, number: Int) -> Slots {
  if number == reserve { @reserve_slots } else { @slots }
}

// The form in which a lookup searches for a barcode. In an older table, the other form has two
// pages of its own, which a lookup can't afford to read.
pub fn Layout.key(self, barcode: Barcode) -> Barcode {
  if @has_short_forms { barcode } else { long_form(barcode) }
}

// A lookup searches for what a writer saved under either form, and never for another item.
pub proof fn a_key_names_one_item(layout: Layout, asked: Barcode, saved: Barcode) {
  claim is_same_item(asked, layout.key(asked))
  claim if layout.has_short_forms { layout.key(asked) == asked }
  claim if not layout.has_short_forms {
    (layout.key(asked) == long_form(saved)) == is_same_item(asked, saved)
  }
}

fn hash(seed: u64, barcode: Barcode) -> u64 {
  var key = [u8(0); 16]
  key.store_le64(0, seed)
  siphash.siphash(key, barcode)
}

// Scales 32 random bits to a position in a half.
fn position(bits: u32, half: Half) -> Size {
  claim result < half

  (Int(bits) * half) >> 32
}

pub fn Layout.homes(self, barcode: Barcode) -> (Size, Size) {
  claim reserve < result.0 <= @half < result.1 <= @bucket_pages()

  bits = hash(@seed, barcode)
  (1 + position(u32.wrap(bits), @half), 1 + @half + position(u32(bits >> 32), @half))
}

pub fn Layout.is_home(self, barcode: Barcode, number: Int) -> Bool {
  (first, second) = @homes(barcode)
  number == first or number == second
}

// Where a record moves to from bucket page `number`.
pub fn Layout.other_home(self, barcode: Barcode, number: Int) -> Size {
  (first, second) = @homes(barcode)
  if number == first { second } else { first }
}

// In the doubled table, page n has become pages 2n - 1 and 2n.
pub fn Layout.doubled(self) -> Layout? { Layout { ..self, half: try Half.of(2 * @half) } }

pub proof fn doubling_splits_homes(layout: Layout, larger: Layout, barcode: Barcode, number: Size) {
  require layout.doubled() == larger, layout.is_home(barcode, number)
  claim larger.is_home(barcode, 2 * number - 1) or larger.is_home(barcode, 2 * number)

  bits = hash(layout.seed, barcode)
  position_doubles(u32.wrap(bits), layout.half, larger.half)
  position_doubles(u32(bits >> 32), layout.half, larger.half)
}

proof fn position_doubles(bits: u32, half: Half, twice: Half) {
  require twice == 2 * half
  claim position(bits, twice) / 2 == position(bits, half)
}
