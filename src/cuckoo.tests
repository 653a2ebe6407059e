import random
import ./fixtures { Memory, item, small_layout }

fn get(table: Memory, n: Int) -> Record? {
  with Pages = table { lookup(table.layout, item(n).barcode) }
}

fn put_steps(table: Memory, record: Record) -> List<Step>? {
  with Pages = table { plan_put(table.layout, record) }
}

fn delete_steps(table: Memory, n: Int) -> List<Step> {
  with Pages = table { plan_delete(table.layout, item(n).barcode) }
}

fn put(edit table: Memory, record: Record) {
  table.run(put_steps(table, record) else panic("there's room"))
}

test "records fill both pages, then the reserve, and then the table has to grow" {
  var table = Memory(small_layout(1, 1, 2, 0))
  for n in 0..4 { put(edit table, item(n)) }
  expect table.pages == [[item(2), item(3)], [item(0)], [item(1)]]
  expect put_steps(table, item(4)) is none

  // A full table still takes a new shelf for a barcode that it has.
  n = each(0..4)
  put(edit table, item(n, 9))
  expect get(table, n) == item(n, 9)
}

test "a lookup reads the barcode's two pages and the reserve" {
  layout = small_layout(50, 1, 2, 0)
  with Pages = Memory(layout) {
    expect lookup(layout, item(1).barcode) is none
    (first, second) = layout.homes(item(1).barcode)
    expect Pages.read.calls.map(call => call.args.number) == [first, second, 0]
  }
}

fn with_duplicate() -> Memory {
  Memory { layout: small_layout(1, 1, 2, 0), pages: [[], [item(1)], [item(1)]] }
}

test "a duplicate doesn't bring back an old shelf" {
  var table = with_duplicate()
  put(edit table, item(1, 9))
  expect table.pages == [[], [item(1, 9)], []]
}

test "a duplicate doesn't bring back a deleted barcode" {
  var table = with_duplicate()
  table.run(delete_steps(table, 1))
  expect table.pages == [[], [], []]
}

test "a table agrees with a map, though a third of its plans are cut short" (seed: u64) {
  var rng = random.new(seed), model = Map<Int, Record>()
  var table = Memory(small_layout(rng.between(1, 5), rng.between(1, 3), 4, seed))
  barcodes = table.layout.bucket_pages() * table.layout.slots + 4
  for shelf in 0..80 {
    n = rng.below(barcodes)
    is_delete = rng.below(4) == 0
    steps = if is_delete {
      delete_steps(table, n)
    } else {
      put_steps(table, item(n, shelf)) else continue
    }

    done = if steps.size > 0 and rng.below(3) == 0 { rng.below(steps.size) } else { steps.size }
    table.run(steps[..done])
    if done == steps.size {
      if is_delete { _ = model.swap_remove(n) } else { model[n] = item(n, shelf) }
    }

    for other in 0..barcodes { expect get(table, other) == model.get(other) }
    for page in table.pages {
      expect page.all(record => model.any((_, latest) => latest == record))
    }
  }
}

test "a record that's on neither of its pages stops a split" {
  larger = small_layout(50, 1, 2, 0)
  (first, _) = larger.homes(item(1).barcode)
  number = (first + 1) / 2
  expect split(larger, number, [item(1)]) succeeds
  expect split(larger, number % 25 + 1, [item(1)]) fails Damage.page(_)
}
