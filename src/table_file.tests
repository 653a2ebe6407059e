import system { FakeDisk }
import ./fixtures { item, small_layout }

with Fs, Disk, FileInfo, FileControl = FakeDisk.new()

// Enough records to span several sectors, so that a write of them can be torn.
fn crowd() -> Page { List.filled_by(40, n => item(n)) }

fn new_table() -> TableFile {
  table = TableFile.begin(io.open_to_write("table"), small_layout(1, 51, 2, 0))
  for number in 0..3 {
    table.write_unprotected(number, if number == 1 { crowd() } else { [] })
  }

  table.file.sync()
  table
}

fn reopen() -> TableFile { TableFile.open(io.open_to_write("table")) }

const erase_first: List<Step> = [Step { number: 1, erase: item(0).barcode }]
const add_elsewhere: List<Step> = [Step { number: 2, add: item(99) }]

test "a page write is whole or absent after a power cut, and after another during recovery" {
  Disk.garbles_torn_writes = true
  table = new_table()
  Disk.power_loss_after = each(0..5)
  is_saved = {
    table.run(erase_first)
    true
  } catch _ {
    false
  }

  Disk.restart(each(0..12))
  seen = reopen().page_or_spare(1)
  expect seen == crowd()[1..] or (seen == crowd() and not is_saved)

  Disk.power_loss_after = each(0..7)
  {
    next = reopen()
    next.recover()
    next.run(add_elsewhere)
  } catch _ {}

  Disk.restart(each(1..4))
  expect reopen().page_or_spare(1) == seen
}

test "what the next writer finds after a failed write or sync is durable" {
  table = new_table()
  Fs.failing_changes = [each(0..4)]
  expect table.run(erase_first) fails io.Error { .. }

  next = reopen()
  next.recover()
  seen = next.page_or_spare(1)
  next.run(add_elsewhere)
  Disk.restart(each(0..4))
  expect reopen().page_or_spare(1) == seen
  expect seen == crowd() or seen == crowd()[1..]
}

// Writes `page` to the spare as a copy of page 1, like a writer that's then killed.
fn leave_spare(table: TableFile, page: Page, is_synced: Bool) {
  table.file.write_at(spare_offset, encode_page(1, page))
  if is_synced { table.file.sync() }
}

test "a spare whose page was never written can't stand in once a writer has recovered" {
  table = new_table()
  leave_spare(table, crowd()[1..], is_synced: each(true, false))

  // A recovery that fails may leave a spare that reads as blank, but isn't on the disk.
  if each(true, false) {
    Fs.failing_changes = [each(0..2)]
    expect table.recover() fails io.Error { .. }
  }

  reopen().recover()
  Disk.restart(each(0..4))
  next = reopen()
  expect next.page_or_spare(1) == crowd()
  next.file.write_at(page_offset(1) + 16, "?")
  expect next.page_or_spare(1) fails Damage.page(1)
}

test "a power cut can't lose a page that's being repaired after a passing read error" {
  Disk.garbles_torn_writes = true
  table = new_table()
  leave_spare(table, crowd()[1..], is_synced: false)
  Fs.failing_calls = [1]  // The spare is read first, and then its page.
  Disk.power_loss_after = each(0..4)
  table.recover() catch _ {}

  Fs.failing_calls = []
  Disk.restart(each(0..24))
  seen = reopen().page_or_spare(1)
  expect seen == crowd() or seen == crowd()[1..]
}

test "a step that changes nothing writes nothing" {
  table = new_table()
  changes = Fs.changes_tried
  table.run([Step { number: 1, erase: item(39).barcode, add: item(39) }])
  expect Fs.changes_tried == changes
}

test "a damaged or misplaced page is reported, and the spare of another doesn't stand in" {
  table = new_table()
  table.run(add_elsewhere)
  table.file.write_at(page_offset(1), each([u8(0); block_bytes], encode_page(2, [])))
  expect table.page_or_spare(1) fails Damage.page(1)
}

test "a file that's cut short or isn't a table is refused" {
  new_table().file.resize(page_offset(2))
  expect reopen() fails Damage.size
  io.save("table", "hello")
  expect reopen() fails Damage.header
}
