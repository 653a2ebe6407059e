// The terms in which claims about a table's file are stated. They say where each block is for
// themselves, so that a slip in table_file's offsets breaks a proof.
import io
import ./blocks { block_bytes, decode_header, decode_page }
import ./layout { Layout, reserve }
import ./model { is_sound, page_of }
import ./pages { Page }
import ./record { Barcode }
import ./table_file { TableFile }

pub const header_start = 0
pub const spare_start = block_bytes

pub spec fn page_start(number: Int) -> Int { (2 + number) * block_bytes }

spec fn block_at(contents: [u8], offset: Int) -> [u8] {
  if 0 <= offset <= contents.size - block_bytes {
    contents[offset..offset + block_bytes]
  } else {
    []
  }
}

// The whole copy of page `number` that's at this offset, if there is one.
spec fn copy_at(layout: Layout, contents: [u8], offset: Int, number: Int) -> Page? {
  (found, page) = try decode_page(layout, block_at(contents, offset))
  if found == number { page } else { none }
}

pub spec fn spare_copy(layout: Layout, contents: [u8], number: Int) -> Page? {
  copy_at(layout, contents, spare_start, number)
}

// The page in its place, or else its spare copy. It's none if the page is lost to damage.
pub spec fn page_in(layout: Layout, contents: [u8], number: Int) -> Page? {
  copy_at(layout, contents, page_start(number), number) else spare_copy(layout, contents, number)
}

// A table, and the bytes of a file.
pub data Saved { layout: Layout, table: List<Page>, contents: List<u8> }

// The table is sound and the file holds it, though any of its blocks may be lost to damage.
pub spec fn Saved.is_valid(self) -> Bool {
  is_sound(@layout, @table)
    and (if decode_header(block_at(@contents, header_start)) is some(found) { found == @layout })
    and every number in 0..=@layout.bucket_pages() {
      if page_in(@layout, @contents, number) is some(page) { page == page_of(@table, number) }
    }
}

// The spare is taken to be right about a page that couldn't be read, as about one that isn't whole.
pub spec fn Saved.has_right_spare(self) -> Bool {
  every number in 0..=@layout.bucket_pages() {
    if io.File.read_exact(at: page_start(number)) failed _
        and spare_copy(@layout, @contents, number) is some(page) {
      page == page_of(@table, number)
    }
  }
}

// The file has its header and its full size, and each page is whole in its place or in the spare.
pub spec fn Saved.is_whole(self) -> Bool {
  decode_header(block_at(@contents, header_start)) == @layout
    and @contents.size == page_start(@layout.bucket_pages() + 1)
    and every number in 0..=@layout.bucket_pages() {
      page_in(@layout, @contents, number) is not none
    }
}

// A lookup of the barcode may read the block at this offset, given what it has read so far.
pub spec fn is_lookup_read(barcode: Barcode, offset: Int) -> Bool {
  if offset == header_start {
    io.File.read_exact never called
  } else {
    any TableFile.open returned table {
      if offset == spare_start {
        was_last_page_broken(table.layout) or was_last_page_unreadable()
      } else {
        is_searched(table.layout, barcode, offset) and io.File.read_exact(at: offset) never called
      }
    }
  }
}

spec fn is_searched(layout: Layout, barcode: Barcode, offset: Int) -> Bool {
  (first, second) = layout.homes(layout.key(barcode))
  offset == page_start(first) or offset == page_start(second) or offset == page_start(reserve)
}

spec fn was_last_page_broken(layout: Layout) -> Bool {
  last io.File.read_exact(_, offset, _) returned some(block)
    and offset > spare_start
    and not (decode_page(layout, block) is some((number, _)) and page_start(number) == offset)
}

spec fn was_last_page_unreadable() -> Bool {
  io.File.read_exact(at: spare_start) never failed
    and after io.File.read_exact returned _ { io.File.read_exact failed _ }
}

pub spec fn are_writes_synced() -> Bool {
  after io.File.write_at returned _ { io.File.sync returned _ }
}

pub spec fn was_spare_just_written(block: [u8]) -> Bool {
  last io.File.write_at(_, offset, written) returned _
    and offset == spare_start
    and written == block
}

// The latest lock was an exclusive one on the table's file, and hasn't been released.
pub spec fn are_readers_locked_out(table: TableFile) -> Bool {
  (last io.File.lock(file, _, is_shared) returned _
      and file.name == table.file.name
      and not is_shared)
    and after io.File.unlock returned _ { io.File.lock returned _ }
}
