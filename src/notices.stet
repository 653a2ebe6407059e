// What a user is told about an older table. None of it is an error, so it changes no exit code.
import io
import ./forms { Clash }

pub fn report_clashes(clashes: [Clash]) {
  for clash in clashes.sorted_by(each => each.kept.barcode) {
    io.print_error(
      "cuckoo: one item, two places: {clash.kept.line()} wins over {clash.dropped.line()}"
    )
  }
}

pub fn report_older_table() {
  io.print_error(
    "cuckoo: this older table finds a barcode only in the form that was saved,"
      + " until any write converts it, such as an empty load"
  )
}
