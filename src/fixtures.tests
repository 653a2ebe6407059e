// Helpers for the tests of several modules.
import ./layout { Half, Layout, Slots }
import ./pages { Page, Pages, Step }
import ./record { Record }

pub fn item(n: Int, shelf: Int = 0) -> Record {
  Record("{n}", "A", "{shelf}") catch _ { panic("a number is a valid word") }
}

pub fn small_layout(half: Half, slots: Slots, max_moves: u8, seed: u64) -> Layout {
  Layout { half, slots, reserve_slots: 2, max_moves, seed }
}

// A table in memory.
pub data Memory { layout: Layout, pages: List<Page> }

pub Memory is Pages {
  fn read(self, number: Size) -> Page { copy @pages[number] }
}

pub fn Memory.new(layout: Layout) -> Memory {
  Memory { layout, pages: List.filled(layout.bucket_pages() + 1, Page()) }
}

pub fn Memory.run(edit self, steps: [Step]) {
  for step in steps {
    @pages[step.number] = step.applied_to(@pages[step.number])
    expect @pages[step.number].size <= @layout.capacity(step.number)
  }
}
