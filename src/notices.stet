// What a user is told about an older table. It goes to standard error, but none of it is an error.
import io
import ./forms { Clash }

// A conversion was given up, since it couldn't name a place that it would have dropped.
pub data UnreportedClash {}

// Returns whether all of them were written.
pub fn report_clashes(clashes: [Clash]) -> Bool {
  for clash in clashes.sorted_by(each => each.kept.barcode) {
    line = "cuckoo: one item, two places: {clash.kept.line()} wins over {clash.dropped.line()}\n"
    if Stderr.write(line) is not :done { return false }
  }

  true
}

pub fn report_older_table() {
  io.print_error(
    "cuckoo: this older table finds a barcode only in the form that was saved,"
      + " until any write converts it, such as an empty load"
  )
}
