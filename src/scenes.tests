// Helpers for the tests that run the real main on a simulated machine. The table is in the folder
// db.
import server/scenarios { CommandResult, read_file_bytes, run_command, write_file }
import ./fixtures { block_in, block_size, overwrite_block, page_block, spare_block }
import ./main

// Runs a command that has to succeed with nothing on standard error, and returns what it printed.
pub fn ok(arguments: Str, input: Str = "") -> Text {
  outcome = run_command("db {arguments}", input: input)
  expect (outcome.exit_code, outcome.stderr) == (0, "")
  copy outcome.stdout
}

pub fn refusal(exit_code: Int, message: Str) -> CommandResult {
  CommandResult { exit_code, stderr: "cuckoo: {message}\n" }
}

pub fn with_no_table(scene: fn()) { scenarios.run(main.main, autostart: false, scene) }

// `options` are for `create`, and `records` are the lines to load.
pub fn with_table(options: Str, records: Str = "", scene: fn()) {
  with_no_table(() => {
    _ = ok("create {options}")
    if not records.is_empty() { _ = ok("load", records) }
    scene()
  })
}

// In this table, d needs a chain of two moves, then e has to wait, and then f makes it grow.
pub fn with_crowded_table(scene: fn()) {
  with_table("--pages 4 --slots 1 --reserve 1 --seed 20", "a 1 A\nb 2 B\nc 3 C\n", scene)
}

// The barcodes from 1 to `count`, all on one shelf.
pub fn numbered_records(count: Size) -> Text {
  List.filled_by(count, n => "{n + 1} 7 B\n").join("")
}

pub fn table_bytes() -> List<u8> { read_file_bytes("db/table") else panic("there's a table") }

pub fn has_draft() -> Bool { read_file_bytes("db/table.draft") is not none }

// Flips one bit of the block, so a second call undoes the first.
pub fn damage(block: Int) {
  var file = table_bytes()
  file[block * block_size + 16] ^= 1
  write_file("db/table", file)
}

// The block of the page that the spare has a copy of.
pub fn spared_block() -> Int {
  page_block(Int(block_in(table_bytes(), spare_block).load_le64(8)))
}

// Leaves the table as if the last put had been killed between writing the spare and writing its
// page. `before` is the table's file from before that put.
pub fn undo_write_in_place(before: [u8]) {
  var file = table_bytes()
  overwrite_block(edit file, spared_block(), block_in(before, spared_block()))
  write_file("db/table", file)
}

pub fn kill_put_after_spare(record: Str) {
  before = table_bytes()
  _ = ok("put {record}")
  undo_write_in_place(before)
}
