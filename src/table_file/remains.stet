// How `list` reads a table, so that it finds every page that's still whole.
part of table_file

// What's left of a file that may have lost or gained blocks, or have lost its header and so its
// layout. Each page still has its own number and checksum. `moved` has the offset of each page
// that's only whole somewhere other than its own place.
pub type Remains { table: TableFile, moved: Map<Size, Int> }

pub fn Remains.open(take file: io.File, layout: Layout?) -> Remains {
  table = TableFile { file, layout: layout else widest }

  // If the last page is in its place, nothing has shifted. A page that's out of its place is then a
  // stray, and may be an old one.
  is_aligned = layout is some(known)
    and table.page_number_if_readable(page_offset(known.bucket_pages())) == known.bucket_pages()
  moved = if is_aligned { Map<Size, Int>() } else { table.find_moved() }
  Remains { table, moved }
}

// The number of the page that's whole at this offset. A failure gives none too, and is left
// for `read` to report, as the loss of a page.
fn TableFile.page_number_if_readable(self, offset: Int) -> Size? {
  (number, _) = try (@read_any_page(offset) catch _ { none })
  number
}

// Of a page's copies, it takes the nearest to its own place. So the page comes before its spare.
fn TableFile.find_moved(self) -> Map<Size, Int> {
  var offsets = Map<Size, Int>()
  for offset in 0..@file.size() by block_bytes {
    number = @page_number_if_readable(offset) else continue
    edit nearest = offsets.get_or_insert(number, offset)
    if (offset - page_offset(number)).abs() <= (nearest - page_offset(number)).abs() {
      nearest = offset
    }
  }

  offsets.retain((number, offset) => offset != page_offset(number))
  offsets
}

pub fn Remains.has_shifted(self) -> Bool { @moved.any((_, offset) => offset != spare_offset) }

// The pages that the file is long enough for, and any later ones that it has.
pub fn Remains.page_numbers(self) -> List<Size> {
  room = (@table.file.size() - page_offset(0)) / block_bytes
  count: Size = room.clamp(0, @table.layout.bucket_pages() + 1)
  List.filled_by(count, number => number) + @moved.keys().filter(number => number >= count)
}

pub Remains is Pages {
  fn read(self, number: Size) -> Page {
    offset = @moved.get(number) else return @table.page_or_spare(number)
    @table.read_page_at(offset, number) else fail Damage.page(number)
  }
}
