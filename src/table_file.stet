// A table in a file: a header block, a spare block, and then a block for each page.
//
// A page is written to the spare block and synced before it's written in place. So a page that's
// torn always has a whole copy there, and since there's one spare, pages are written one at a time.
import io
import ./blocks { block_bytes, decode_header, decode_page, encode_header, encode_page }
import ./file_model {
  are_writes_synced, page_in, page_start, spare_copy, spare_start, was_spare_just_written,
}
import ./layout { Layout, widest }
import ./pages { Damage, Page, Pages, Step }

const header_offset = 0
const spare_offset = block_bytes
const blank_block = [u8(0); block_bytes]

fn page_offset(number: Size) -> Int { (2 + number) * block_bytes }

pub fn file_size(layout: Layout) -> Int { page_offset(layout.bucket_pages()) + block_bytes }

pub type TableFile { pub readonly file: io.File, pub readonly layout: Layout }

pub fn read_header(file: io.File) -> Layout {
  header = file.read_exact(header_offset, block_bytes) else fail Damage.header
  decode_header(header) else fail Damage.header
}

pub fn TableFile.open(take file: io.File) -> TableFile {
  layout = read_header(file)
  if file.size() != file_size(layout) { fail Damage.size }
  TableFile { file, layout }
}

// Begins a table in an empty file. The caller has to write each of its pages.
pub fn TableFile.begin(take file: io.File, layout: Layout) -> TableFile {
  file.write_at(header_offset, encode_header(layout))
  file.write_at(spare_offset, blank_block)
  TableFile { file, layout }
}

fn TableFile.page_at(self, offset: Int) -> (Size, Page)? {
  block = @file.read_exact(offset, block_bytes) else fail Damage.size
  decode_page(@layout, block)
}

// The copy of page `number` at this offset, if there's a whole one.
fn TableFile.copy_at(self, offset: Int, number: Size) -> Page? {
  (found, page) = try @page_at(offset)
  if found == number { page } else { none }
}

pub fn TableFile.page(self, number: Size) -> Page {
  claim every contents: List<u8> {
    if succeeds and io.holds(@file.name, contents) {
      if io.File.read_exact failed _ {
        spare_copy(@layout, contents, number) == result
      } else {
        page_in(@layout, contents, number) == result
      }
    }
  }

  claim every contents: List<u8> {
    if fails Damage(_) and io.holds(@file.name, contents) {
      contents.size < page_start(number + 1) or page_in(@layout, contents, number) is none
    }
  }

  // However it fails, a page is only given up if the spare has no copy or can't be read itself.
  claim every contents: List<u8> {
    if fails and io.holds(@file.name, contents) and contents.size >= page_start(number + 1) {
      spare_copy(@layout, contents, number) is none or io.File.read_exact(at: spare_start) failed _
    }
  }

  // A half-written sector may give a read error instead of a bad checksum.
  in_place = @copy_at(page_offset(number), number) catch io.Error(error) {
    return @copy_at(spare_offset, number) else fail error
  }

  in_place else @copy_at(spare_offset, number) else fail Damage.page(number)
}

// The spare's page as it is in its own place. It's none if that's damaged or can't be read.
fn TableFile.original(self, number: Size) -> Page? {
  @copy_at(page_offset(number), number) catch io.Error(_) { none }
}

// The page that the spare is standing in for, if there is one.
pub fn TableFile.repairable_page(self) -> Size? {
  (number, _) = try @page_at(spare_offset)
  if @original(number) is none { number } else { none }
}

pub TableFile is Pages {
  fn read(self, number: Size) -> Page { @page(number) }
}

// A table in which the spare stands in for just one known page, so that it hides no other fault,
// such as a read error that comes and goes.
pub data Strict { table: read TableFile, repairable: Size? }

pub Strict is Pages {
  fn read(self, number: Size) -> Page {
    offset = if @repairable == number { spare_offset } else { page_offset(number) }
    @table.copy_at(offset, number) else fail Damage.page(number)
  }
}

// What's left of a file that may have lost or gained blocks, or have lost its header and so its
// layout. Each page still has its own number and checksum. `moved` has the offset of each page
// that's only whole somewhere other than its own place.
pub type Remains { table: TableFile, moved: Map<Size, Int> }

pub fn Remains.open(take file: io.File, layout: Layout?) -> Remains {
  table = TableFile { file, layout: layout else widest }

  // If the last page is in its place, nothing has shifted. A page that's out of its place is then a
  // stray, and may be an old one.
  is_aligned = layout is some(known)
    and table.number_at(page_offset(known.bucket_pages())) == known.bucket_pages()
  moved = if is_aligned { Map<Size, Int>() } else { table.find_moved() }
  Remains { table, moved }
}

// The number of the page that's whole at this offset. A failure is left for `read` to report, as
// the loss of a page.
fn TableFile.number_at(self, offset: Int) -> Size? {
  (number, _) = try (@page_at(offset) catch _ { none })
  number
}

// Of a page's copies, it takes the nearest to its own place. So the page comes before its spare.
fn TableFile.find_moved(self) -> Map<Size, Int> {
  var offsets = Map<Size, Int>()
  for offset in 0..@file.size() by block_bytes {
    number = @number_at(offset) else continue
    edit nearest = offsets.get_or_insert(number, offset)
    if (offset - page_offset(number)).abs() <= (nearest - page_offset(number)).abs() {
      nearest = offset
    }
  }

  offsets.retain((number, offset) => offset != page_offset(number))
  offsets
}

pub fn Remains.has_shifted(self) -> Bool { @moved.any((_, offset) => offset != spare_offset) }

// The pages that the file is long enough for, and any later ones that it has.
pub fn Remains.page_numbers(self) -> List<Size> {
  room = (@table.file.size() - page_offset(0)) / block_bytes
  count: Size = room.clamp(0, @table.layout.bucket_pages() + 1)
  List.filled_by(count, number => number) + @moved.keys().filter(number => number >= count)
}

pub Remains is Pages {
  fn read(self, number: Size) -> Page {
    offset = @moved.get(number) else return @table.page(number)
    @table.copy_at(offset, number) else fail Damage.page(number)
  }
}

// Settles the last page write of an earlier run, so that the spare on the disk is blank or the same
// as its page. A writer has to call this first, since its own first write gives up the spare copy.
pub fn TableFile.recover(self) {
  // A spare that reads as blank is cleared again, since the last try may not have reached the disk.
  (number, spare) = @page_at(spare_offset) else return @clear_spare()

  match @original(number) {
    // The write in place never began, so the spare may not be durable, and can't protect one now.
    // If it were left, damage to the page would later bring out a change that was never made.
    some(page) => if page != spare { return @clear_spare() }

    // A page that couldn't be read may yet be whole, so the spare has to protect its repair.
    none => @file.sync()
  }

  // A page that reads back whole is written again too. If its sync failed, it's only in the
  // system's cache, and another sync alone wouldn't save it.
  @write_synced(page_offset(number), encode_page(number, spare))
}

fn TableFile.clear_spare(self) { @write_synced(spare_offset, blank_block) }

// Makes each step durable before the next begins.
pub fn TableFile.run(self, steps: [Step]) {
  // One write is unsynced at a time, and a page is only overwritten once the spare has its block.
  claim never uses files except [files.read, io.File.write_at, io.File.sync]
  claim before io.File.write_at(_, offset, block) {
    are_writes_synced() and (offset == spare_start or was_spare_just_written(block))
  }

  claim if succeeds { are_writes_synced() and io.File.write_at never failed }

  for step in steps {
    before = @page(step.number)
    after = step.applied_to(before)

    // `recover` takes a spare that equals its page as proof that the spare was synced.
    if after == before { continue }

    block = encode_page(step.number, after)
    @write_synced(spare_offset, block)
    @write_synced(page_offset(step.number), block)
  }
}

fn TableFile.write_synced(self, offset: Int, block: [u8]) {
  @file.write_at(offset, block)
  @file.sync()
}

// Only for a file that nobody will read until it's complete and synced.
pub fn TableFile.write_unprotected(self, number: Size, page: Page) {
  @file.write_at(page_offset(number), encode_page(number, page))
}
