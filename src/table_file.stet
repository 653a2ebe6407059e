// A table in a file: a header block, a spare block, and then a block for each page.
//
// A page is written to the spare block and synced before it's written in place. So a page that's
// torn always has a whole copy there, and since there's one spare, pages are written one at a time.
part table_file/remains, table_file/strict

import io
import ./blocks { block_bytes, decode_header, decode_page, encode_header, encode_page }
import ./file_model {
  are_writes_synced, page_in, page_start, spare_copy, spare_start, was_spare_just_written,
}
import ./layout { Layout, widest }
import ./pages { Damage, Page, Pages, Step }

const header_offset = 0
const spare_offset = block_bytes
const blank_block = [u8(0); block_bytes]

fn page_offset(number: Size) -> Int { (2 + number) * block_bytes }

pub fn file_size(layout: Layout) -> Int { page_offset(layout.bucket_pages()) + block_bytes }

pub type TableFile { pub readonly file: io.File, pub readonly layout: Layout }

pub fn read_header(file: io.File) -> Layout {
  header = file.read_exact(header_offset, block_bytes) else fail Damage.header
  decode_header(header) else fail Damage.header
}

pub fn TableFile.open(take file: io.File) -> TableFile {
  layout = read_header(file)
  if file.size() != file_size(layout) { fail Damage.size }
  TableFile { file, layout }
}

// Begins a table in an empty file. The caller has to write each of its pages.
pub fn TableFile.begin(take file: io.File, layout: Layout) -> TableFile {
  file.write_at(header_offset, encode_header(layout))
  file.write_at(spare_offset, blank_block)
  TableFile { file, layout }
}

// Whichever page is whole at this offset, with its number. A read error makes it fail.
fn TableFile.read_any_page(self, offset: Int) -> (Size, Page)? {
  block = @file.read_exact(offset, block_bytes) else fail Damage.size
  decode_page(@layout, block)
}

// The copy of page `number` at this offset, if there's a whole one. A read error makes it fail.
fn TableFile.read_page_at(self, offset: Int, number: Size) -> Page? {
  (found, page) = try @read_any_page(offset)
  if found == number { page } else { none }
}

// The page in its own place, or the spare's copy if that's damaged or can't be read.
pub fn TableFile.page_or_spare(self, number: Size) -> Page {
  claim every contents: List<u8> {
    if succeeds and io.holds(@file.name, contents) {
      if io.File.read_exact failed _ {
        spare_copy(@layout, contents, number) == result
      } else {
        page_in(@layout, contents, number) == result
      }
    }
  }

  claim every contents: List<u8> {
    if fails Damage(_) and io.holds(@file.name, contents) {
      contents.size < page_start(number + 1) or page_in(@layout, contents, number) is none
    }
  }

  // However it fails, a page is only given up if the spare has no copy or can't be read itself.
  claim every contents: List<u8> {
    if fails and io.holds(@file.name, contents) and contents.size >= page_start(number + 1) {
      spare_copy(@layout, contents, number) is none or io.File.read_exact(at: spare_start) failed _
    }
  }

  // A half-written sector may give a read error instead of a bad checksum.
  in_place = @read_page_at(page_offset(number), number) catch io.Error(error) {
    return @read_page_at(spare_offset, number) else fail error
  }

  in_place else @read_page_at(spare_offset, number) else fail Damage.page(number)
}

// It's none if the page is damaged or can't be read, whatever the spare has.
fn TableFile.page_in_place_if_readable(self, number: Size) -> Page? {
  @read_page_at(page_offset(number), number) catch io.Error(_) { none }
}

pub TableFile is Pages {
  fn read(self, number: Size) -> Page { @page_or_spare(number) }
}

// Settles the last page write of an earlier run, so that the spare on the disk is blank or the same
// as its page. A writer has to call this first, since its own first write gives up the spare copy.
pub fn TableFile.recover(self) {
  // A spare that reads as blank is cleared again, since the last try may not have reached the disk.
  (number, spare) = @read_any_page(spare_offset) else return @clear_spare()

  match @page_in_place_if_readable(number) {
    // The write in place never began, so the spare may not be durable, and can't protect one now.
    // If it were left, damage to the page would later bring out a change that was never made.
    some(page) => if page != spare { return @clear_spare() }

    // A page that couldn't be read may yet be whole, so the spare has to protect its repair.
    none => @file.sync()
  }

  // A page that reads back whole is written again too. If its sync failed, it's only in the
  // system's cache, and another sync alone wouldn't save it.
  @write_synced(page_offset(number), encode_page(number, spare))
}

fn TableFile.clear_spare(self) { @write_synced(spare_offset, blank_block) }

// Makes each step durable before the next begins.
pub fn TableFile.run(self, steps: [Step]) {
  // One write is unsynced at a time, and a page is only overwritten once the spare has its block.
  claim never uses files except [files.read, io.File.write_at, io.File.sync]
  claim before io.File.write_at(_, offset, block) {
    are_writes_synced() and (offset == spare_start or was_spare_just_written(block))
  }

  claim if succeeds { are_writes_synced() and io.File.write_at never failed }

  for step in steps {
    before = @page_or_spare(step.number)
    after = step.applied_to(before)

    // `recover` takes a spare that equals its page as proof that the spare was synced.
    if after == before { continue }

    block = encode_page(step.number, after)
    @write_synced(spare_offset, block)
    @write_synced(page_offset(step.number), block)
  }
}

fn TableFile.write_synced(self, offset: Int, block: [u8]) {
  @file.write_at(offset, block)
  @file.sync()
}

// Only for a file that nobody will read until it's complete and synced.
pub fn TableFile.write_unprotected(self, number: Size, page: Page) {
  @file.write_at(page_offset(number), encode_page(number, page))
}
