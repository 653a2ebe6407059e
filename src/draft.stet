// A whole new table that's built beside the real one, and then takes its name. Nobody reads a
// draft, so its page writes need no protection.
//
// The code here looks after the draft's file, from its beginning to its rename. The parts fill it.
part draft/changes, draft/conversion, draft/copying, draft/growth, draft/records

import io
import ./cuckoo
import ./forms { Clash, in_long_form, is_short_form, long_form }
import ./layout { Layout, reserve }
import ./model {
  after_step, has_same_records, is_in_bucket, is_safe_plan, is_sound, is_update, page_of, stores,
}
import ./pages { Page, Pages, Step, read_page }
import ./proofs/growth { are_split, can_add, halves_are_homes, splitting_keeps_records }
import ./record { Barcode, Record }
import ./reset_model { has_each_item_once }
import ./table_file { TableFile }
import ./work_list { Change }

pub const table_name = "table"
const draft_name = "table.draft"

// `pages` is what has been written to the file, which only claims use.
pub type Draft { table: TableFile, pages: ProofOnly<List<Page>> = proof_only([]) }

pub fn discard(folder: io.Folder) { folder.remove(draft_name, durable: false) }

// An earlier draft loses its name, though whoever has it open can still read it.
fn begin(folder: io.Folder, layout: Layout) -> Draft {
  discard(folder)
  file = folder.create_new(draft_name, replacing: table_name)
  Draft { table: TableFile.begin(file, layout) }
}

// Does all of publishing that can fail before the rename. `replacing` is how the old table looked
// before the draft was begun. If another program has changed it since, as by restoring a backup,
// this fails and leaves it alone.
pub fn Draft.prepare(self, folder: io.Folder, replacing: io.Stat?) {
  @table.file.sync()
  if folder.stat(table_name) != replacing { fail folder.error(table_name, :changed) }
}

// A crash leaves the old table or the whole of this one.
pub fn Draft.publish(take self, folder: io.Folder, replacing: io.Stat?) -> TableFile {
  @prepare(folder, replacing)
  folder.rename(draft_name, table_name)
  take @table
}

pub fn Draft.empty(folder: io.Folder, layout: Layout) -> Draft {
  claim if succeeds {
    result.is_sound() and every page in result.pages { page.size == 0 }
  }

  var draft = begin(folder, layout)
  for number in 0..=layout.bucket_pages() {
    invariant draft.table.layout == layout and draft.pages.size == number
    invariant every page in draft.pages { page.size == 0 }

    draft.write(number, [])
  }

  draft
}

spec fn Draft.is_sound(self) -> Bool { is_sound(@table.layout, @pages) }

spec fn Draft.has(self, record: Record) -> Bool { stores(@table.layout, @pages, record) }

pub spec fn Draft.has_short_forms(self) -> Bool { @table.layout.has_short_forms }

// Each read of a draft has given the page that was last written there.
spec fn drafts_read_back() -> Bool {
  every Draft.page(draft, number) returned page { page == page_of(draft.pages, number) }
}

fn Draft.page(self, number: Size) -> Page { @table.page_or_spare(number) }

Draft is Pages {
  fn read(self, number: Size) -> Page { @page(number) }
}

// Replaces a page, or adds the next one.
fn Draft.write(edit self, number: Size, page: Page) {
  claim TableFile.write_unprotected.calls.size == 1
  claim if succeeds { TableFile.write_unprotected(_, number, page) returned _ }

  @table.write_unprotected(number, page)
  @pages = proof_only(with_page(@pages, number, page))
}

spec fn with_page(table: [Page], number: Int, page: [Record]) -> [Page] {
  if 0 <= number < table.size { return table.with_item_at(number, page) }
  if number == table.size { table + [page] } else { table }
}
