import random
import ./fixtures { Memory, item, small_layout }
import ./pages { Pages }

fn chain(table: Memory, record: Record) -> List<Step>? {
  with Pages = table { find_chain(table.layout, record) }
}

// The next record after `previous` that may live on these two pages.
fn item_between(layout: Layout, first: Size, second: Size, edit previous: Int) -> Record {
  loop {
    previous += 1
    if layout.homes(item(previous).barcode) == (first, second) { return item(previous) }
  }
}

// Pages 1, 3 and 2 are full, in that order along the only way to the empty page 4.
fn corridor(max_moves: u8) -> (Memory, Record) {
  layout = small_layout(2, 1, max_moves, 0)
  var n = 0
  on_1 = item_between(layout, 1, 3, edit n)
  on_2 = item_between(layout, 2, 4, edit n)
  on_3 = item_between(layout, 2, 3, edit n)
  (Memory { layout, pages: [[], [on_1], [on_2], [on_3], []] }, item_between(layout, 1, 3, edit n))
}

test "the last move comes first, and each record is copied before it's erased" {
  (table, record) = corridor(2)
  (on_2, on_3) = (table.pages[2][0], table.pages[3][0])
  expect chain(table, record) is some(steps)
    and steps == [
      Step { number: 4, add: on_2 },
      Step { number: 2, erase: on_2.barcode, add: on_3 },
      Step { number: 3, erase: on_3.barcode, add: record },
    ]
}

test "a chain that's longer than the limit isn't chosen" {
  (table, record) = corridor(each(0, 1))
  expect chain(table, record) is none
}

test "a chain that was cut short is taken up where it stopped" {
  (start, record) = corridor(2)
  steps = chain(start, record) else panic("there's a chain")
  done = each(1, 2)
  var table = copy start
  table.run(steps[..done])
  expect chain(table, record) is some(rest) and rest == steps[done..]
}

// Tries every sequence of moves, with no memory of where it has been.
fn fits(table: Memory, record: Record, number: Size, moves: Int) -> Bool {
  page = table.pages[number]
  if page.size < table.layout.slots or page.has(record) { return true }
  moves > 0 and page.any(leaving => {
    (first, second) = table.layout.homes(leaving.barcode)
    fits(table, leaving, first + second - number, moves - 1)
  })
}

fn fewest_moves(table: Memory, record: Record) -> Int? {
  (first, second) = table.layout.homes(record.barcode)
  for moves in 0..=Int(table.layout.max_moves) {
    if fits(table, record, first, moves) or fits(table, record, second, moves) { return moves }
  }

  none
}

test "the chain is as short as an exhaustive search finds, with duplicates about" (seed: u64) {
  var rng = random.new(seed)
  layout = small_layout(rng.between(1, 12), rng.between(1, 3), u8(rng.below(6)), seed)
  var table = Memory(layout)
  for n in 0..layout.bucket_pages() * layout.slots * 3 / 2 {
    steps = chain(table, item(n))
    expect steps.map(found => found.count(step => step.erase is not none))
      == fewest_moves(table, item(n))
    if steps is some(found) { table.run(found[..found.size - Int(rng.below(4) == 0)]) }
  }
}

fn most_reads_of_a_page(table: Memory, record: Record) -> Int {
  var reads = List.filled(table.pages.size, 0)
  with Pages = table {
    earlier = Pages.read.calls.size
    _ = find_chain(table.layout, record)
    for call in Pages.read.calls[earlier..] { reads[call.args.number] += 1 }
  }

  reads.max() else panic("a table has pages")
}

// Every bucket page is full.
fn full_table(layout: Layout) -> Memory {
  var table = Memory(layout), room = layout.bucket_pages() * layout.slots, n = 0
  while room > 0 {
    n += 1
    (first, second) = layout.homes(item(n).barcode)
    number = if table.pages[first].size < layout.slots { first } else { second }
    if table.pages[number].size < layout.slots {
      table.pages[number].push(item(n))
      room -= 1
    }
  }

  table
}

test "a wide search of a full table reads no page more than twice" {
  table = full_table(small_layout(32, 51, 4, 1))
  expect chain(table, item(0)) is none
  expect most_reads_of_a_page(table, item(0)) <= 2
}

// The first way to fit the record in, trying each page's records in order.
fn first_chain(table: Memory, record: Record, number: Size, moves: Int) -> List<Step>? {
  page = table.pages[number]
  if page.has(record) { return [] }
  if page.size < table.layout.slots { return [Step { number, add: record }] }
  if moves == 0 { return none }
  for leaving in page {
    (first, second) = table.layout.homes(leaving.barcode)
    steps = first_chain(table, leaving, first + second - number, moves - 1) else continue
    return steps + [Step { number, erase: leaving.barcode, add: record }]
  }

  none
}

test "any search gives the first of the shortest chains, and reads no page thrice" (seed: u64) {
  var rng = random.new(seed)
  layout = small_layout(rng.between(1, 24), rng.between(1, 5), u8(rng.below(6)), seed)
  full = full_table(layout)
  for n in 1..=8 {
    // A few slots are freed, and some of those are given a duplicate.
    var table = copy full
    for _ in 0..rng.below(4) {
      from = rng.between(1, layout.bucket_pages())
      record = rng.choice(table.pages[from]) else continue
      to = layout.other_home(record.barcode, from)
      if table.pages[to].is_empty() or table.pages[to].has(record) { continue }
      _ = table.pages[to].remove(rng.below(table.pages[to].size))
      if rng.below(2) == 0 { table.pages[to].push(record) }
    }

    new = item(-n)
    (first, second) = layout.homes(new.barcode)
    expected = if fewest_moves(table, new) is some(moves) {
      first_chain(table, new, first, moves) else first_chain(table, new, second, moves)
    } else {
      none
    }

    expect chain(table, new) == expected
    expect most_reads_of_a_page(table, new) <= 2
  }
}
