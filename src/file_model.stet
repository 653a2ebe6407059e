// The terms in which claims about a table's file are stated. They say where each block is for
// themselves, so that a slip in table_file's offsets breaks a proof.
import io
import ./blocks { block_bytes, decode_page }
import ./layout { Layout, reserve }
import ./record { Barcode }
import ./table_file { TableFile }

pub const header_start = 0
pub const spare_start = block_bytes

pub spec fn page_start(number: Int) -> Int { (2 + number) * block_bytes }

// A lookup of the barcode may read the block at this offset, given what it has read so far.
pub spec fn is_lookup_read(barcode: Barcode, offset: Int) -> Bool {
  if offset == header_start {
    io.File.read_exact never called
  } else {
    any TableFile.open returned table {
      if offset == spare_start {
        was_last_page_broken(table.layout)
      } else {
        is_searched(table.layout, barcode, offset) and io.File.read_exact(at: offset) never called
      }
    }
  }
}

spec fn is_searched(layout: Layout, barcode: Barcode, offset: Int) -> Bool {
  (first, second) = layout.homes(barcode)
  offset == page_start(first) or offset == page_start(second) or offset == page_start(reserve)
}

spec fn was_last_page_broken(layout: Layout) -> Bool {
  last io.File.read_exact(_, offset, _) returned some(block)
    and offset > spare_start
    and not (decode_page(layout, block) is some((number, _)) and page_start(number) == offset)
}
