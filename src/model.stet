// The terms in which the engine's claims are stated. A table here is the list of all its pages.
import ./layout { Layout, reserve }
import ./pages { Page, Step, read_page }
import ./record { Barcode, Record }

// Every page that has been read was this table's. The store's locks see to it that there is one.
pub spec fn was_read_from(table: [Page]) -> Bool {
  every read_page(number) returned page { page == page_of(table, number) }
}

pub spec fn page_of(table: [Page], number: Int) -> [Record] {
  if 0 <= number < table.size { table[number] } else { [] }
}

pub spec fn stores(layout: Layout, table: [Page], record: Record) -> Bool {
  is_in_bucket(layout, table, record) or page_of(table, reserve).has(record)
}

pub spec fn is_in_bucket(layout: Layout, table: [Page], record: Record) -> Bool {
  (first, second) = layout.homes(record.barcode)
  page_of(table, first).has(record) or page_of(table, second).has(record)
}

// What holds between any two page writes. It allows a duplicate, but never a stale one.
pub spec fn is_sound(layout: Layout, table: [Page]) -> Bool {
  table.size == layout.bucket_pages() + 1
    and (every number in 0..table.size { fits_page(layout, number, page_of(table, number)) })
    and copies_agree(layout, table)
    and every record in page_of(table, reserve) { not is_in_bucket(layout, table, record) }
}

pub proof fn an_empty_table_is_sound(layout: Layout, table: [Page]) {
  require table.size == layout.bucket_pages() + 1, every page in table { page.size == 0 }
  claim is_sound(layout, table)
}

pub spec fn fits_page(layout: Layout, number: Int, page: [Record]) -> Bool {
  0 <= number <= layout.bucket_pages()
    and page.size <= layout.capacity(number)
    and (number == reserve or every record in page { layout.is_home(record.barcode, number) })
}

pub spec fn copies_agree(layout: Layout, table: [Page]) -> Bool {
  every a: Record {
    every b: Record {
      if a.barcode == b.barcode and stores(layout, table, a) and stores(layout, table, b) { a == b }
    }
  }
}

// The table's only record for this barcode is `entry`, or it has none if that's none.
pub spec fn says(layout: Layout, table: [Page], barcode: Barcode, entry: Record?) -> Bool {
  every record: Record {
    (record.barcode == barcode and stores(layout, table, record)) == (entry == record)
  }
}

pub spec fn after_step(table: [Page], step: Step) -> [Page] {
  if step.number >= table.size { return table }
  table.with_item_at(step.number, step.outcome(table[step.number]))
}

// The steps set the barcode's entry and touch no other. Wherever a kill stops them, the table is
// sound, and until the last of them it has exactly the records that it began with.
pub spec fn is_safe_plan(
  layout: Layout,
  table: [Page],
  steps: [Step],
  barcode: Barcode,
  entry: Record?,
) -> Bool {
  if steps.size == 0 { return says(layout, table, barcode, entry) }
  if steps.size == 1 { return commits(layout, table, steps[0], barcode, entry) }
  is_invisible(layout, table, steps[0])
    and is_safe_plan(layout, after_step(table, steps[0]), steps[1..], barcode, entry)
}

pub spec fn is_invisible(layout: Layout, table: [Page], step: Step) -> Bool {
  next = after_step(table, step)
  step.number < table.size and is_sound(layout, next) and every record: Record {
    stores(layout, next, record) == stores(layout, table, record)
  }
}

pub spec fn commits(
  layout: Layout,
  table: [Page],
  step: Step,
  barcode: Barcode,
  entry: Record?,
) -> Bool {
  step.number < table.size and is_update(layout, table, after_step(table, step), barcode, entry)
}

pub spec fn has_same_records(
  layout: Layout,
  table: [Page],
  other_layout: Layout,
  other: [Page],
) -> Bool {
  every record: Record {
    stores(other_layout, other, record) == stores(layout, table, record)
  }
}

// `next` is sound, and differs from `table` only in that the barcode has this entry.
pub spec fn is_update(
  layout: Layout,
  table: [Page],
  next: [Page],
  barcode: Barcode,
  entry: Record?,
) -> Bool {
  is_sound(layout, next) and says(layout, next, barcode, entry) and every record: Record {
    record.barcode == barcode or stores(layout, next, record) == stores(layout, table, record)
  }
}

// The table is sound, and doesn't have the record's barcode yet.
pub spec fn is_new(layout: Layout, table: [Page], record: Record) -> Bool {
  is_sound(layout, table) and says(layout, table, record.barcode, none)
}

// Some chain of at most this many moves makes room for the record on one of its pages.
pub spec fn has_chain(layout: Layout, table: [Page], record: Record, moves: Int) -> Bool {
  (first, second) = layout.homes(record.barcode)
  fits_within(layout, table, record, first, moves)
    or fits_within(layout, table, record, second, moves)
}

// The page has a free slot or a copy of the record, or one of its records can go to its other page.
pub spec fn fits_within(
  layout: Layout,
  table: [Page],
  record: Record,
  number: Int,
  moves: Int,
) -> Bool {
  decreases max(moves, 0)

  if moves < 0 { return false }
  page = page_of(table, number)
  page.size < layout.slots
    or (any twin in page { twin.barcode == record.barcode })
    or (moves > 0 and any leaving in page {
      fits_within(layout, table, leaving, layout.other_home(leaving.barcode, number), moves - 1)
    })
}

// Each move ends with an erasure.
pub spec fn moves_in(steps: [Step]) -> Int { steps.count(step => step.erase is not none) }

pub spec fn is_shortest(layout: Layout, table: [Page], record: Record, steps: [Step]) -> Bool {
  moves_in(steps) <= layout.max_moves and not has_chain(layout, table, record, moves_in(steps) - 1)
}

pub spec fn avoids_reserve(steps: [Step]) -> Bool {
  every step in steps { step.number != reserve }
}

// Page `number` has become `low` and `high` in the larger table. No record is lost or made up, and
// each is where a lookup will search for it.
pub spec fn is_split(
  larger: Layout,
  number: Int,
  page: [Record],
  low: [Record],
  high: [Record],
) -> Bool {
  low.size + high.size == page.size
    and (every record: Record { page.has(record) == (low.has(record) or high.has(record)) })
    and (every record in low { larger.is_home(record.barcode, 2 * number - 1) })
    and every record in high { larger.is_home(record.barcode, 2 * number) }
}
