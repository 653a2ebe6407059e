import random
import system { FakeDisk }
import ./fixtures {
  block_size, header_block, item, page_block, reserve_block, small_layout, spare_block,
}

with Fs, Disk, FileInfo, FileControl = FakeDisk.new()

// Looks item `n` up, and returns the numbers of the blocks that the disk was asked for.
fn blocks_read(n: Int, expected: Record?) -> List<Int> {
  earlier = Disk.read_at.calls.size
  expect get("db", item(n).barcode).found == expected
  reads = Disk.read_at.calls[earlier..]
  expect reads.all(call => call.args.at % block_size == 0 and call.result == :ok(block_size))
  reads.map(call => call.args.at / block_size)
}

test "a lookup reads the header and three pages of the disk, and the spare for one that's torn" {
  layout = small_layout(50, 1, 2, 0)
  create("db", layout)
  (first, second) = layout.homes(item(1).barcode)
  expect blocks_read(1, none)
    == [header_block, page_block(first), page_block(second), reserve_block]

  _ = put("db", item(1))
  expect blocks_read(1, item(1)) == [header_block, page_block(first)]

  io.open_to_write("db/table").write_at(page_block(first) * block_size, "torn")
  expect blocks_read(1, item(1)) == [header_block, page_block(first), spare_block]
}

test "check never passes over a read error, even one that the spare makes up for" {
  create("db", small_layout(1, 1, 2, 0))
  _ = put("db", item(1))
  earlier = Disk.read_at.calls.size
  Fs.failing_calls = [each(0..20)]
  (_, found) = survey_strictly("db") catch _ { return }
  has_failed = Disk.read_at.calls[earlier..].any(call => call.result is some(:failed(_)))
  expect found.damage.size + found.read_errors.size == Int(has_failed)
}

test "growth and load keep every record of a full reserve" {
  create("db", Layout { half: 1, slots: 1, reserve_slots: 51, max_moves: 3, seed: 1 })
  for n in 0..53 { _ = put("db", item(n)) }
  (layout, before) = survey_strictly("db")
  expect before.waiting == 51

  if each(true, false) {
    grow("db")
    expect survey_strictly("db").0 == Layout { ..layout, half: 2 }
  } else {
    load("db", () => none)
  }

  expect survey_strictly("db").1.records == before.records
  for n in 0..53 { expect get("db", item(n).barcode).found == item(n) }
}

const barcodes = 16

test "a store agrees with a map through puts, deletes, loads, growth and power cuts" (seed: u64) {
  var rng = random.new(seed), model = Map<Int, Record>()
  create("db", small_layout(1, rng.between(1, 2), u8(rng.below(3)), seed))
  for shelf in 0..20 {
    n = rng.below(barcodes)
    match rng.below(10) {
      0 => grow("db")
      1 | 2 => expect delete("db", item(n).barcode) == (model.swap_remove(n) is not none)
      3 | 4 => {
        var lines = 0
        load("db", () => {
          lines += 1
          if lines > 4 { return none }
          next = rng.below(barcodes)
          model[next] = item(next, 100 * lines + shelf)
          some(model[next])
        })
      }
      else => {
        model[n] = item(n, shelf)
        _ = put("db", model[n])
      }
    }

    Disk.restart(0)
    (_, found) = survey_strictly("db")
    expect found.damage.is_empty() and found.duplicates == 0
    expect found.records == model.values().sorted_by(record => record.barcode[..])
  }

  for n in 0..barcodes { expect get("db", item(n).barcode).found == model.get(n) }
}
