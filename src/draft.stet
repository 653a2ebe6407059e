// A whole new table that's built beside the real one, and then takes its name. Nobody reads a
// draft, so its page writes need no protection.
import io
import ./cuckoo
import ./layout { Layout, reserve }
import ./pages { Pages }
import ./record { Record }
import ./table_file { TableFile }

pub fn table_path(folder: Path) -> Path { "{folder}/table" }
fn draft_path(folder: Path) -> Path { "{folder}/table.draft" }

pub type Draft { folder: Path, table: TableFile }

pub fn discard(folder: Path) { io.remove(draft_path(folder), durable: false) }

// An earlier draft loses its name, though whoever has it open can still read it.
fn begin(folder: Path, layout: Layout) -> Draft {
  discard(folder)
  file = io.create_new(draft_path(folder), replacing: table_path(folder))
  Draft { folder, table: TableFile.begin(file, layout) }
}

pub fn Draft.empty(folder: Path, layout: Layout) -> Draft {
  draft = begin(folder, layout)
  for number in 0..=layout.bucket_pages() { draft.table.write_unprotected(number, []) }
  draft
}

pub fn Draft.copy_of(folder: Path, source: TableFile) -> Draft {
  draft = begin(folder, source.layout)
  for number in 0..=source.layout.bucket_pages() {
    draft.table.write_unprotected(number, source.page(number))
  }

  draft
}

// A table with the records of `source` on twice as many pages. It holds one page in memory at a
// time. The records that were waiting in the reserve are placed afresh.
pub fn Draft.doubled(folder: Path, source: TableFile) -> Draft {
  larger = source.layout.doubled() else fail source.file.error(:too_large)
  draft = begin(folder, larger)
  draft.table.write_unprotected(reserve, [])
  for number in 1..=source.layout.bucket_pages() {
    (low, high) = cuckoo.split(larger, number, source.page(number))
    draft.table.write_unprotected(2 * number - 1, low)
    draft.table.write_unprotected(2 * number, high)
  }

  for record in source.page(reserve) {
    if not draft.try_put(record) { panic("the new reserve has room for all of the old one") }
  }

  draft
}

// Returns false if there's no room until the table grows.
fn Draft.try_put(self, record: Record) -> Bool {
  plan = with Pages = @table { cuckoo.plan_put(@table.layout, record) }
  steps = plan else return false
  for step in steps {
    @table.write_unprotected(step.number, step.applied_to(@table.page(step.number)))
  }

  true
}

pub fn Draft.put(edit self, record: Record) {
  while not @try_put(record) { self = Draft.doubled(@folder, @table) }
}

// A crash leaves the old table or the whole of this one.
pub fn Draft.publish(take self) -> TableFile {
  @table.file.sync()
  io.rename(draft_path(@folder), table_path(@folder))
  take @table
}
