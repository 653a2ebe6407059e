// Fills a draft with a copy of a table, for a load or a reset to change.
part of draft

// Reads of the table that a draft is made from go through this, so that claims can tell them apart.
fn source_page(source: TableFile, number: Size) -> Page { source.page_or_spare(number) }

// Every page that has been read from the source was this table's.
spec fn source_holds(table: [Page]) -> Bool {
  every source_page(_, number) returned page { page == page_of(table, number) }
}

pub fn Draft.copy_of(folder: io.Folder, source: TableFile) -> Draft {
  claim if succeeds { result.has_short_forms() == source.layout.has_short_forms }
  claim never uses files except [begin, source_page, Draft.write]
  claim before source_page(from, _) { from.file.name == source.file.name }
  claim every table: List<Page> {
    if succeeds and source_holds(table) and is_sound(source.layout, table) {
      result.table.layout == source.layout and result.pages == table
    }
  }

  claim if succeeds { source_page never failed }

  var draft = begin(folder, source.layout)
  for number in 0..=source.layout.bucket_pages() {
    invariant draft.table.layout == source.layout and draft.pages.size == number
    invariant every table: List<Page> {
      if source_holds(table) {
        every done, page in draft.pages { page == page_of(table, done) }
      }
    }

    draft.write(number, source_page(source, number))
  }

  draft
}
