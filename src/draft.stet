// A whole new table that's built beside the real one, and then takes its name. Nobody reads a
// draft, so its page writes need no protection.
import io
import ./cuckoo
import ./layout { Layout, reserve }
import ./model { has_same_records, is_safe_plan, is_sound, is_update, page_of, was_read_from }
import ./pages { Page, Pages, Step, read_page }
import ./record { Record }
import ./table_file { TableFile }

pub fn table_path(folder: Path) -> Path { "{folder}/table" }
fn draft_path(folder: Path) -> Path { "{folder}/table.draft" }

// `pages` is what has been written to the file, which only claims use.
pub type Draft { folder: Path, table: TableFile, pages: ProofOnly<List<Page>> = proof_only([]) }

spec fn Draft.is_sound(self) -> Bool { is_sound(@table.layout, @pages) }

// Each read of a draft has given the page that was last written there.
spec fn drafts_read_back() -> Bool {
  every Draft.page(draft, number) returned page { page == page_of(draft.pages, number) }
}

fn Draft.page(self, number: Size) -> Page { @table.page(number) }

Draft is Pages {
  fn read(self, number: Size) -> Page { @page(number) }
}

// Replaces a page, or adds the next one.
fn Draft.write(edit self, number: Size, page: Page) {
  claim TableFile.write_unprotected.calls.size == 1
  claim if succeeds { TableFile.write_unprotected(_, number, page) returned _ }

  @table.write_unprotected(number, page)
  @pages = proof_only(with_page(@pages, number, page))
}

spec fn with_page(table: [Page], number: Int, page: [Record]) -> [Page] {
  if 0 <= number < table.size { return table.with_item_at(number, page) }
  if number == table.size { table + [page] } else { table }
}

pub fn discard(folder: Path) { io.remove(draft_path(folder), durable: false) }

// An earlier draft loses its name, though whoever has it open can still read it.
fn begin(folder: Path, layout: Layout) -> Draft {
  discard(folder)
  file = io.create_new(draft_path(folder), replacing: table_path(folder))
  Draft { folder, table: TableFile.begin(file, layout) }
}

pub fn Draft.empty(folder: Path, layout: Layout) -> Draft {
  claim if succeeds {
    result.is_sound() and every page in result.pages { page.size == 0 }
  }

  var draft = begin(folder, layout)
  for number in 0..=layout.bucket_pages() {
    invariant draft.table.layout == layout and draft.pages.size == number
    invariant every page in draft.pages { page.size == 0 }

    draft.write(number, [])
  }

  draft
}

pub fn Draft.copy_of(folder: Path, source: TableFile) -> Draft {
  var draft = begin(folder, source.layout)
  for number in 0..=source.layout.bucket_pages() { draft.write(number, source.page(number)) }
  draft
}

// A table with the records of `source` on twice as many pages. It holds one page in memory at a
// time. The records that were waiting in the reserve are placed afresh.
pub fn Draft.doubled(folder: Path, source: TableFile) -> Draft {
  larger = source.layout.doubled() else fail source.file.error(:too_large)
  var draft = begin(folder, larger)
  draft.write(reserve, [])
  for number in 1..=source.layout.bucket_pages() {
    (low, high) = cuckoo.split(larger, number, source.page(number))
    draft.write(2 * number - 1, low)
    draft.write(2 * number, high)
  }

  for record in source.page(reserve) {
    if not draft.try_put(record) { panic("the new reserve has room for all of the old one") }
  }

  draft
}

fn Draft.plan_put(self, record: Record) -> List<Step>? {
  // If drafts read back, the plan was made from the pages that have been written.
  claim every read_page(number) returned page {
    page == page_of(@pages, number) or not drafts_read_back()
  }

  with Pages = self { cuckoo.plan_put(@table.layout, record) }
}

// Returns false if there's no room until the table grows.
fn Draft.try_put(edit self, record: Record) -> Bool {
  claim never uses files except [Draft.page, Draft.write]
  claim @table.layout == old @table.layout
  claim if succeeds and drafts_read_back() and (old self).is_sound() and result {
    is_update(@table.layout, old @pages, @pages, record.barcode, record)
  }

  steps = @plan_put(record) else return false
  spec start = @pages
  for done, step in steps {
    invariant @table.layout == old @table.layout
    invariant if drafts_read_back() and is_sound(@table.layout, start) {
      is_sound(@table.layout, @pages)
        and if done == steps.size and done > 0 {
          is_update(@table.layout, start, @pages, record.barcode, record)
        } else {
          has_same_records(@table.layout, start, @table.layout, @pages)
            and is_safe_plan(@table.layout, @pages, steps[done..], record.barcode, record)
        }
    }

    @write(step.number, step.applied_to(@page(step.number)))
  }

  true
}

pub fn Draft.put(edit self, record: Record) {
  while not @try_put(record) { self = Draft.doubled(@folder, @table) }
}

// A crash leaves the old table or the whole of this one.
pub fn Draft.publish(take self) -> TableFile {
  @table.file.sync()
  io.rename(draft_path(@folder), table_path(@folder))
  take @table
}
