import system { FakeDisk }
import ./fixtures { Memory, small_layout }
import ./survey { survey }

with Fs, Disk, FileInfo, FileControl = FakeDisk.new()

data Conversion { layout: Layout, lines: List<Text>, clashes: List<Clash> }

fn convert(older: Memory) -> Conversion {
  folder = io.Folder.open_or_create("db")
  folder.save(table_name, older.file())
  var clashes = Set<Clash>()
  draft = Draft.converted(folder, TableFile.open(folder.open(table_name)), edit clashes)
  found = with Pages = draft { survey(draft.table.layout) }
  expect found.damage.is_empty()  // A short form that was left would be damage.
  Conversion {
    layout: draft.table.layout,
    lines: found.records.map(record => record.line()),
    clashes: clashes.keys(),
  }
}

test "converting lengthens the short forms, and keeps the other records and the settings" {
  layout = small_layout(4, 3, 2, 1)
  older = Memory.older(layout, "725272730706 5 D\n0036000291452 3 C\n12345678905 9 Z\n")
  expect convert(older) == Conversion {
    layout,
    lines: ["0036000291452 3 C", "0725272730706 5 D", "12345678905 9 Z"],
    clashes: [],
  }
}

test "an item in both forms keeps its long form's place, and clashes if the other differs" {
  (short, long) = ("012345678905 {each("7 B", "7 A", "1 B")}", "0012345678905 7 B")
  done = convert(Memory.older(small_layout(2, 1, 2, 1), each("{short}\n{long}", "{long}\n{short}")))
  expect done.lines == [long]
  expect done.clashes.map(clash => (clash.kept.line(), clash.dropped.line()))
    == if short.ends_with("7 B") { [] } else { [(long, short)] }
}

test "a short form's duplicate is converted once, and clashes once" {
  var older = Memory.older(small_layout(1, 3, 2, 1), "0012345678905 7 B")
  for number in 1..=2 {
    older.pages[number].extend([Record.parse("012345678905 1 A"), Record.parse("725272730706 5 D")])
  }

  done = convert(older)
  expect done.lines == ["0012345678905 7 B", "0725272730706 5 D"] and done.clashes.size == 1
}

test "a table grows if its long forms don't fit where the short ones did" {
  // Two pages and the reserve hold only four of these five.
  layout = small_layout(2, 1, 4, 1)
  records = List.filled_by(100, n => Record.parse("{100_000_000_000 + n} 1 A"))
  crowd = records.filter(record => layout.homes(in_long_form(record).barcode) == (1, 3))
  lines = crowd[..5].map(record => record.line())
  done = convert(Memory.older(layout, lines.join("\n")))
  expect done.lines == lines.map(line => "0{line}") and done.layout.half > layout.half
}
