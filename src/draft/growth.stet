// Fills a draft with the records of a table, on twice as many pages.
part of draft

// It holds one page in memory at a time. The records that were waiting in the reserve are placed
// afresh.
pub fn Draft.doubled(folder: io.Folder, source: TableFile) -> Draft {
  claim never uses files except [begin, source_page, Draft.page, Draft.write]
  claim before source_page(from, _) { from.file.name == source.file.name }
  claim if succeeds {
    result.table.layout == Layout { ..source.layout, half: 2 * source.layout.half }
  }

  claim if succeeds { source_page never failed }
  claim every table: List<Page> {
    if succeeds and source_holds(table) and drafts_read_back() and is_sound(source.layout, table) {
      result.is_sound()
        and has_same_records(source.layout, table, result.table.layout, result.pages)
    }
  }

  // It never takes a sound table for a damaged one, and never runs out of room.
  claim every table: List<Page> {
    if source_holds(table) and is_sound(source.layout, table) { cuckoo.split never failed }
  }

  claim before out_of_room() {
    every table: List<Page> {
      not (source_holds(table) and drafts_read_back() and is_sound(source.layout, table))
    }
  }

  larger = source.layout.doubled() else fail source.file.error(:too_large)
  var draft = begin(folder, larger)
  draft.write_split(source)
  draft.place_afresh(source_page(source, reserve))
  draft
}

// Writes an empty reserve, and two pages for each bucket page of the source.
fn Draft.write_split(edit self, source: TableFile) {
  proved require source.layout.doubled() == @table.layout and @pages.size == 0
  claim @table.layout == old @table.layout
  claim every table: List<Page> {
    if succeeds and source_holds(table) and is_sound(source.layout, table) {
      @is_sound() and page_of(@pages, reserve).size == 0 and every record: Record {
        stores(@table.layout, @pages, record) == is_in_bucket(source.layout, table, record)
      }
    }
  }

  claim every table: List<Page> {
    if source_holds(table) and is_sound(source.layout, table) { cuckoo.split never failed }
  }

  @write(reserve, [])
  for number in 1..source.layout.bucket_pages() + 1 {
    invariant @table.layout == old @table.layout and @pages.size == 2 * number - 1
    invariant page_of(@pages, reserve).size == 0
    invariant every table: List<Page> {
      if source_holds(table) { are_split(@table.layout, table, @pages, number - 1) }
    }

    proof halves_are_homes(source.layout, @table.layout, number)
    (low, high) = cuckoo.split(@table.layout, number, source_page(source, number))
    @write(2 * number - 1, low)
    @write(2 * number, high)
  }

  prove every table: List<Page> {
    if source_holds(table) and is_sound(source.layout, table) {
      @is_sound() and every record: Record {
        stores(@table.layout, @pages, record) == is_in_bucket(source.layout, table, record)
      }
    }
  } by {
    splitting_keeps_records(source.layout, table, @table.layout, @pages)
  }
}

fn Draft.place_afresh(edit self, waiting: [Record]) {
  claim @table.layout == old @table.layout
  claim if succeeds and drafts_read_back() and can_add(@table.layout, old @pages, waiting) {
    @is_sound() and every record: Record {
      stores(@table.layout, @pages, record)
        == (stores(@table.layout, old @pages, record) or waiting.has(record))
    }
  }

  claim before out_of_room() {
    not (drafts_read_back() and can_add((old @table).layout, old @pages, waiting))
  }

  for done, record in waiting {
    invariant @table.layout == old @table.layout
    invariant if drafts_read_back() and can_add(@table.layout, old @pages, waiting) {
      @is_sound()
        and page_of(@pages, reserve).size <= page_of(old @pages, reserve).size + done
        and every other: Record {
          stores(@table.layout, @pages, other)
            == (stores(@table.layout, old @pages, other) or waiting[..done].has(other))
        }
    }

    if not @try_put(record) { out_of_room() }
  }
}

fn out_of_room() -> never { panic("the new reserve has room for all of the old one") }
