// A whole new table that's built beside the real one, and then takes its name. Nobody reads a
// draft, so its page writes need no protection.
import io
import ./layout { Layout }
import ./table_file { TableFile }

pub type Draft { path: Path, table: TableFile }

// `like` is the table whose permissions the draft gets.
fn begin(path: Path, layout: Layout, like: Path?) -> Draft {
  Draft { path, table: TableFile.begin(io.create_new(path, replacing: like), layout) }
}

pub fn Draft.empty(path: Path, layout: Layout) -> Draft {
  draft = begin(path, layout, none)
  for number in 0..=layout.bucket_pages() { draft.table.write_unprotected(number, []) }
  draft
}

// A crash leaves the old table at `path` or the whole of this one.
pub fn Draft.publish(take self, path: Path) -> TableFile {
  @table.file.sync()
  io.rename(@path, path)
  take @table
}
