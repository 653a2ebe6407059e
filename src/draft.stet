// A whole new table that's built beside the real one, and then takes its name. Nobody reads a
// draft, so its page writes need no protection.
import io
import ./cuckoo
import ./layout { Layout, reserve }
import ./pages { Pages }
import ./record { Record }
import ./table_file { TableFile }

pub type Draft { path: Path, table: TableFile }

// `like` is the table whose permissions the draft gets.
fn begin(path: Path, layout: Layout, like: Path?) -> Draft {
  Draft { path, table: TableFile.begin(io.create_new(path, replacing: like), layout) }
}

pub fn Draft.empty(path: Path, layout: Layout) -> Draft {
  draft = begin(path, layout, none)
  for number in 0..=layout.bucket_pages() { draft.table.write_unprotected(number, []) }
  draft
}

// A table with the records of `source` on twice as many pages. It holds one page in memory at a
// time. The records that were waiting in the reserve are placed afresh.
pub fn Draft.doubled(path: Path, source: TableFile, like: Path) -> Draft {
  larger = source.layout.doubled() else fail source.file.error(:too_large)
  draft = begin(path, larger, like)
  draft.table.write_unprotected(reserve, [])
  for number in 1..=source.layout.bucket_pages() {
    (low, high) = cuckoo.split(larger, number, source.page(number))
    draft.table.write_unprotected(2 * number - 1, low)
    draft.table.write_unprotected(2 * number, high)
  }

  for record in source.page(reserve) {
    if not draft.try_put(record) { panic("the new reserve has room for all of the old one") }
  }

  draft
}

// Returns false if there's no room until the table grows.
fn Draft.try_put(self, record: Record) -> Bool {
  plan = with Pages = @table { cuckoo.plan_put(@table.layout, record) }
  steps = plan else return false
  for step in steps {
    @table.write_unprotected(step.number, step.applied_to(@table.page(step.number)))
  }

  true
}

// A crash leaves the old table at `path` or the whole of this one.
pub fn Draft.publish(take self, path: Path) -> TableFile {
  @table.file.sync()
  io.rename(@path, path)
  take @table
}
