// These tests run the real main on a disk that can't read a block until it's written again.
import random
import system { Disk, OpenFile }
import server/scenarios { CommandResult, read_file_bytes, run_command, write_file }
import ./main
import ./fixtures { overwrite_block, page_block, spare_block }
import ./scenes { numbered_records, ok, spared_block, table_bytes, undo_write_in_place }

with scenarios

// A block that begins with this can't be read.
const unreadable = "unreadable"

type BadDisk {}

BadDisk is Disk {
  fn read_at(self, file: OpenFile, at: Int, edit into: [u8]) -> Disk.read_at {
    outcome = Disk.read_at(file, at, edit into)
    if into.starts_with(unreadable) { :failed(:other) } else { outcome }
  }

  forward open, open_like, open_to_change, open_above, save_target, draft, draft_in_turn
  forward draft_like, create_to_replace, publish, copy_range, read_at_yielding, write_at, sync
  forward sync_yielding, resize, reserve, truncate_and_reopen, size, stat_file, lock, is_locked
  forward sync_parent, unlink, keep_open, free_space, close, real_path
}

fn main_on_bad_disk() -> u8 {
  with Disk = BadDisk {} { main.main() }
}

fn spoil(block: Int, mark: Str) {
  var bytes = table_bytes()
  overwrite_block(edit bytes, block, mark)
  write_file("db/table", bytes)
}

const read_error = "cuckoo: \"db/table\": the system reported an error\n"

fn with_page_1_in_spare(scene: fn()) {
  scenarios.run(main_on_bad_disk, autostart: false, () => {
    _ = ok("create --seed 1") + ok("load", numbered_records(700))
    expect ok("put 1 8 C --explain") == "page 1: erase 1, add 1\n"
    scene()
  })
}

test "the spare stands in for a page that can't be read, until a writer repairs it" {
  with_page_1_in_spare(() => {
    spoil(page_block(1), unreadable)
    expect ok("list").lines().size == 700 and ok("get 1") == "1 8 C\n"
    checked = run_command("db check")
    expect (checked.exit_code, checked.stderr)
      == (4, "cuckoo: page 1 is damaged, but the next write will repair it\n")
    expect ok("put 700 9 Y") == "" and ok("scan", "1\n700\n") == "1 8 C\n700 9 Y\n"
    expect ok("check").starts_with("records: 700\n")
  })
}

test "a page that can't be read and isn't in the spare is a file error" {
  with_page_1_in_spare(() => {
    spoil(page_block(2), unreadable)
    listed = run_command("db list")
    expect (listed.exit_code, listed.stdout.lines().size, listed.stderr) == (3, 656, read_error)
    expect run_command("db grow") == CommandResult { exit_code: 3, stderr: read_error }
  })
}

table Command | arguments: Str    | input: Str {
  get         | "get 1"           | ""
  scan        | "scan"            | "1\n2\n3\n4\n5\n6\n7\n8\n"
  list        | "list"            | ""
  check       | "check"           | ""
  preview     | "reset --preview" | "move 1 2\nend"
  reset       | "reset"           | "move 1 2\nend"
  put         | "put 8 9 Z -e"    | ""
  delete      | "delete 1"        | ""
  load        | "load"            | "8 9 Z\n"
  grow        | "grow"            | ""
}

test "to every command, a read error on the spare's page is the same as a bad checksum" (seed: u8) {
  var rng = random.new(u64(seed))
  scenarios.run(main_on_bad_disk, autostart: false, () => {
    _ = ok("create --pages 4 --slots 1 --reserve 3 --seed {seed}")
    for n in 1..=rng.between(1, 6) { _ = ok("put {n} 1 A") }
    before = table_bytes()
    expect run_command(if rng.below(2) == 0 { "db put 1 1 B" } else { "db put 7 1 B" }).exit_code
      == 0

    // The put may have been killed between the spare and the page.
    if rng.below(2) == 0 and table_bytes().size == before.size { undo_write_in_place(before) }
    (start, block) = (table_bytes(), spared_block())

    for command in Command.all {
      outcomes = ["bad sector", unreadable].map(mark => {
        write_file("db/table", start)
        spoil(block, mark)
        outcome = run_command("db {command.arguments}", input: command.input)
        (outcome, run_command("db check"), run_command("db list"))
      })

      expect outcomes[1] == outcomes[0]
    }
  })
}

test "a spare that can't be read isn't cleared, since it may have the only copy of a page" {
  with_page_1_in_spare(() => {
    spoil(spare_block, unreadable)
    before = table_bytes()
    expect run_command("db put 700 9 Y") == CommandResult { exit_code: 3, stderr: read_error }
    expect table_bytes() == before and ok("list").lines().size == 700
  })
}
