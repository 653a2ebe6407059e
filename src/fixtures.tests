// Helpers for the tests of several modules.
import ./blocks { block_bytes, encode_header, encode_page }
import ./cuckoo
import ./layout { Half, Layout, Slots }
import ./pages { Page, Pages, Step }
import ./record { Record }
import ./reset_plan { ResetPlan }

pub fn item(n: Int, shelf: Int = 0) -> Record {
  Record("{n}", "A", "{shelf}") catch _ { panic("a number is a valid word") }
}

pub fn small_layout(half: Half, slots: Slots, max_moves: u8, seed: u64) -> Layout {
  Layout { half, slots, reserve_slots: 2, max_moves, seed }
}

pub fn plan_of(text: Str) -> ResetPlan {
  var lines = text.bytes.split('\n')
  ResetPlan.read(() => lines.next())
}

// A table in memory.
pub data Memory { layout: Layout, pages: List<Page> }

pub Memory is Pages {
  fn read(self, number: Size) -> Page { copy @pages[number] }
}

pub fn Memory.new(layout: Layout) -> Memory {
  Memory { layout, pages: List.filled(layout.bucket_pages() + 1, Page()) }
}

pub fn Memory.run(edit self, steps: [Step]) {
  for step in steps {
    @pages[step.number] = step.applied_to(@pages[step.number])
    expect @pages[step.number].size <= @layout.capacity(step.number)
  }
}

// A table as the program made it before it joined a barcode's two forms.
pub fn Memory.older(layout: Layout, lines: Str) -> Memory {
  var table = Memory(Layout { ..layout, has_short_forms: true })
  for line in lines.lines() {
    steps = with Pages = table { cuckoo.plan_put(table.layout, Record.parse(line)) }
    table.run(steps else panic("there's room"))
  }

  table
}

pub fn Memory.file(self) -> List<u8> {
  var file = concat([encode_header(@layout), [u8(0); block_bytes]])
  for number, page in @pages { file.extend(encode_page(number, page)) }
  file
}

// Where things are in a table's file. The tests say so for themselves, and don't ask the code.
pub const block_size = 4096
pub const header_block = 0
pub const spare_block = 1
pub const reserve_block = 2

pub fn page_block(number: Int) -> Int { reserve_block + number }

pub fn block_in(file: [u8], block: Int) -> [u8] { file[block * block_size..][..block_size] }

pub fn overwrite_block(edit file: [u8], block: Int, bytes: [u8]) {
  file[block * block_size..][..bytes.size].copy_from(bytes)
}
