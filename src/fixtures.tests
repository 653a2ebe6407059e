// Helpers for the tests of several modules.
import server/scenarios { read_file_bytes, write_file }
import ./blocks { block_bytes, encode_header, encode_page }
import ./cuckoo
import ./layout { Half, Layout, Slots }
import ./pages { Page, Pages, Step }
import ./record { Record }
import ./reset_plan { ResetPlan }

pub fn item(n: Int, shelf: Int = 0) -> Record {
  Record("{n}", "A", "{shelf}") catch _ { panic("a number is a valid word") }
}

pub fn small_layout(half: Half, slots: Slots, max_moves: u8, seed: u64) -> Layout {
  Layout { half, slots, reserve_slots: 2, max_moves, seed }
}

pub fn plan_of(text: Str) -> ResetPlan {
  var lines = text.bytes.split('\n')
  ResetPlan.read(() => lines.next())
}

// A table in memory.
pub data Memory { layout: Layout, pages: List<Page> }

pub Memory is Pages {
  fn read(self, number: Size) -> Page { copy @pages[number] }
}

pub fn Memory.new(layout: Layout) -> Memory {
  Memory { layout, pages: List.filled(layout.bucket_pages() + 1, Page()) }
}

pub fn Memory.run(edit self, steps: [Step]) {
  for step in steps {
    @pages[step.number] = step.applied_to(@pages[step.number])
    expect @pages[step.number].size <= @layout.capacity(step.number)
  }
}

// A table as the program made it before it joined a barcode's two forms.
pub fn Memory.older(layout: Layout, lines: Str) -> Memory {
  var table = Memory(Layout { ..layout, has_short_forms: true })
  for line in lines.lines() {
    steps = with Pages = table { cuckoo.plan_put(table.layout, Record.parse(line)) }
    table.run(steps else panic("there's room"))
  }

  table
}

pub fn Memory.file(self) -> List<u8> {
  var file = concat([encode_header(@layout), [u8(0); block_bytes]])
  for number, page in @pages { file.extend(encode_page(number, page)) }
  file
}

// Damages the table in the folder db of a simulated machine, or undoes that.
pub fn flip_byte(at: Int) {
  var bytes = read_file_bytes("db/table") else panic("there's a table")
  bytes[at] ^= 1
  write_file("db/table", bytes)
}
