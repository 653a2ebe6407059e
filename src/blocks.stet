// The bytes of a table's header and of its pages. Each takes one block, which begins with the
// CRC-32C of the rest. Numbers are little-endian, and what isn't used is zero.
import crc
import ./layout { Half, Layout, Slots }
import ./pages { Page }
import ./record { Record, slot_bytes }

pub const block_bytes = 4096
pub type Block = [u8; block_bytes]

fn seal(edit block: Block) {
  claim is_sealed(block) and block[4..] == (old block)[4..]

  block.store_le32(0, crc.crc32c(0, block[4..]))
}

fn is_sealed(block: [u8]) -> Bool {
  block.size == block_bytes and block.load_le32(0) == crc.crc32c(0, block[4..])
}

const magic = "cuckoo file"

// The versions have the same pages. But a program that only knows the first has to refuse the
// second, or it would add short forms that no lookup finds.
const version_with_short_forms: u8 = 1
const version_with_long_forms: u8 = 2

// After the checksum come the magic word, the version, the seed, the half's size and the three
// small settings.
pub fn encode_header(layout: Layout) -> Block {
  var block = [u8(0); block_bytes]
  block[4..15].copy_from(magic)
  block[15] = if layout.has_short_forms {
    version_with_short_forms
  } else {
    version_with_long_forms
  }

  block.store_le64(16, layout.seed)
  block.store_le32(24, u32(layout.half))
  block[28] = u8(layout.slots)
  block[29] = u8(layout.reserve_slots)
  block[30] = layout.max_moves
  seal(edit block)
  block
}

pub fn decode_header(block: [u8]) -> Layout? {
  if not is_sealed(block) or block[4..15] != magic.bytes { return none }
  version = block[15]
  if version != version_with_short_forms and version != version_with_long_forms { return none }
  Layout {
    seed: block.load_le64(16),
    half: try Half.of(block.load_le32(24)),
    slots: try Slots.of(block[28]),
    reserve_slots: try Slots.of(block[29]),
    max_moves: block[30],
    has_short_forms: version == version_with_short_forms,
  }
}

pub proof fn a_header_reads_back(layout: Layout) {
  claim decode_header(encode_header(layout)) == layout
}

fn slot_start(index: Size) -> Int { 16 + index * slot_bytes }

spec fn has_records(block: [u8], page: [Record]) -> Bool {
  every index, record in page { record.is_at(block, 16 + index * slot_bytes) }
}

spec fn has_page(block: [u8], number: Int, page: [Record]) -> Bool {
  block.size == block_bytes
    and block.load_le32(4) == page.size
    and block.load_le64(8) == number
    and has_records(block, page)
}

// After the checksum come the count of records, the page's number and the slots. The number tells
// which page a spare copy is of, and exposes a block that has landed in the wrong place.
pub fn encode_page(number: Size, page: [Record]) -> Block {
  claim is_sealed(result) and has_page(result, number, page)

  var block = [u8(0); block_bytes]
  block.store_le32(4, u32(page.size))
  block.store_le64(8, u64(number))
  for index, record in page {
    invariant has_records(block, page[..index])
    invariant block.load_le32(4) == page.size and block.load_le64(8) == number

    record.write_slot(edit block[slot_start(index)..][..slot_bytes])
  }

  seal(edit block)
  block
}

// Returns the page and its number, or none if the block isn't a whole page of such a table.
pub fn decode_page(layout: Layout, block: [u8]) -> (Size, Page)? {
  claim never panics
  claim if result is some((number, page)) { is_sealed(block) and has_page(block, number, page) }
  claim if is_sealed(block) and result is none {
    number = block.load_le64(8)
    number > layout.bucket_pages() or block.load_le32(4) > layout.capacity(Int(number))
  }

  if not is_sealed(block) { return none }
  count = Int(block.load_le32(4))
  number = try Size.of(block.load_le64(8))
  if number > layout.bucket_pages() or count > layout.capacity(number) { return none }
  page = List.filled_by(count, index => Record.from_slot(block[slot_start(index)..][..slot_bytes]))
  (number, page)
}

pub proof fn a_page_reads_back(layout: Layout, number: Size, page: [Record]) {
  require number <= layout.bucket_pages(), page.size <= layout.capacity(number)
  claim if encode_page(number, page) returns block {
    decode_page(layout, block) is some((found, records)) and found == number and records == page
  }
}
