// These tests have the real main's `list` rescue what's left of a damaged table.
import random
import server/scenarios { CommandResult, main_host, run_command, write_file }
import ./fixtures { block_in, block_size, header_block, page_block, reserve_block, spare_block }
import ./scenes {
  damage, kill_put_after_spare, numbered_records, ok, refusal, table_bytes, with_crowded_table,
  with_table,
}

with scenarios

test "list rescues what isn't damaged, and says what is" {
  with_table("--pages 2", () => {
    _ = ok("put a 1 1") + ok("put b 1 1")
    damage(page_block(1))
    expect run_command("db list")
      == CommandResult { ..refusal(4, "page 1 is damaged"), stdout: "b 1 1\n" }
    expect run_command("db check").exit_code == 4
    expect run_command("db grow") == refusal(4, "page 1 is damaged")
  })
}

test "list rescues the records of a file that's cut short, too long or without its header" {
  with_table("--pages 2", () => {
    _ = ok("load", "a 1 A\nb 2 B\n")
    whole = table_bytes()
    wrong_size = "the table's file has the wrong size"
    (damaged_file, stdout, message) = each(
      (copy whole[..whole.size - 1], "a 1 A\n", wrong_size),
      (concat([whole, "\n"]), "a 1 A\nb 2 B\n", wrong_size),
      (
        concat(["oops", whole[4..]]),
        "a 1 A\nb 2 B\n",
        "the header is damaged, or the file isn't a table",
      ),
    )

    write_file("db/table", damaged_file)
    expect run_command("db list") == CommandResult { ..refusal(4, message), stdout }
  })
}

test "list rescues the pages after a missing block, and other commands refuse the file" {
  (block, records) = each((page_block(2), 656), (header_block, 700), (spare_block, 700))
  with_table("--seed 1", () => {
    _ = ok("load", numbered_records(700)) + ok("put 1 8 C")
    stock = Set.of(ok("list").lines().map(line => copy line))
    whole = table_bytes()
    write_file("db/table", whole[..block * block_size] + whole[(block + 1) * block_size..])

    listed = run_command("db list")
    expect (listed.exit_code, listed.stdout.lines().size) == (4, records)
    expect listed.stdout.lines().all(line => stock.has(line))
    for command in ["get 1", "put 1 9 Z", "delete 1", "load", "grow", "check"] {
      expect run_command("db {command}").exit_code == 4
    }
  })
}

// Runs the scene with a table of 30 records that has just been loaded, so its spare is blank.
fn with_thirty_items(seed: u64, scene: fn([u8])) {
  records = List.filled_by(30, n => "item{n.zero_pad(2)} 1 A\n").join("")
  with_table("--pages 6 --slots 4 --reserve 8 --seed {seed}", records, () => scene(table_bytes()))
}

// What `list` prints of that table, if only these of its file's blocks are any good.
fn items_in(file: [u8], is_good: fn(Int) -> Bool) -> Text {
  var lines = ""
  for n in 0..30 {
    barcode = "item{n.zero_pad(2)}"
    at = file.find_bytes(barcode) else panic("the file has each barcode")
    if is_good(at / block_size) { lines.add("{barcode} 1 A\n") }
  }

  lines
}

test "whatever happens to the file, list prints just the records whose blocks are whole" (
  seed: u64,
) {
  var rng = random.new(seed)
  with_thirty_items(seed, whole => {
    blocks = whole.size / block_size
    var file = copy whole
    for _ in 0..rng.between(1, 3) {
      (block, other) = (rng.below(blocks) * block_size, rng.below(blocks) * block_size)
      match rng.below(9) {
        0 => file.truncate(block)
        1 => file.truncate(rng.below(whole.size))
        2 => file.grow_by(rng.between(1, 3 * block_size), u8(rng.below(2)))
        3 => if not file.is_empty() { file[rng.below(file.size)] ^= 1 }
        4 => if block + block_size <= file.size { file[block..][..block_size].fill(0) }
        5 | 6 => if block + block_size <= file.size { file.remove_range(block, block + block_size) }
        7 => if block <= file.size {
          file = file[..block] + whole[other..][..block_size] + file[block..]
        }
        else => if block + block_size <= file.size {
          file[block..][..block_size].copy_from(whole[other..][..block_size])
        }
      }
    }

    write_file("db/table", file)
    listed = run_command("db list")

    // The spare may stand in for any page. If the header and the last page are in their places,
    // nothing has shifted, and a page that's anywhere else is a stray.
    has_header = holds(file, header_block, whole, header_block)
    has_shifted = not has_header or not holds(file, blocks - 1, whole, blocks - 1)
    expect listed.stdout == items_in(whole, block => any at in 0..file.size / block_size {
      holds(file, at, whole, block) and (at == block or at == spare_block or has_shifted)
    })

    is_harmless = file.size == whole.size and has_header and every block in reserve_block..blocks {
      holds(file, block, whole, block) or holds(file, spare_block, whole, block)
    }

    expect listed.exit_code == if is_harmless { 0 } else { 4 }
  })
}

// The file's block `at` is this block of the whole table.
fn holds(file: [u8], at: Int, whole: [u8], block: Int) -> Bool {
  file.slice(at * block_size, (at + 1) * block_size) == block_in(whole, block)
}

test "whichever blocks are missing, list prints the rest, and the spare only for a missing page" {
  set_time_limit(120s)
  (barcode, home) = each(("e", reserve_block), ("c", page_block(1)), ("d", page_block(4)))
  with_crowded_table(() => {
    _ = ok("load", "d 4 D\ne 5 E\n")
    lines = ["a 1 A\n", "b 2 B\n", "c 3 C\n", "d 4 D\n", "e 5 E\n"]
    homes = [page_block(3), page_block(2), page_block(1), page_block(4), reserve_block]
    kill_put_after_spare("{barcode} 9 Z")
    whole = table_bytes()

    for missing in 1..1 << 7 {
      is_kept = List.filled_by(7, block => (missing >> block) & 1 == 0)
      var file = List<u8>(), expected = ""
      for block in 0..7 {
        if is_kept[block] { file.extend(block_in(whole, block)) }
      }

      for i, line in lines {
        if is_kept[homes[i]] {
          expected.add(line)
        } else if homes[i] == home and is_kept[spare_block] {
          expected.add("{barcode} 9 Z\n")
        }
      }

      write_file("db/table", file)
      listed = run_command("db list")
      expect (listed.exit_code, listed.stdout) == (4, expected)
    }
  })
}

test "a block that the disk can't read costs list only that block's records" {
  with_thirty_items(1, whole => {
    // Each of its calls to the disk fails in turn.
    var outputs = Set<Text>()
    for calls in 0..40 {
      main_host().edit_disk(disk => { disk.failing_calls = [calls] })
      listed = run_command("db list")
      main_host().edit_disk(disk => { disk.failing_calls = [] })
      expect listed.exit_code == 3 or listed == CommandResult { stdout: items_in(whole, _ => true) }
      if listed.exit_code == 3 { _ = outputs.add(listed.stdout) }
    }

    for bad in 0..whole.size / block_size {
      expect outputs.has(items_in(whole, block => block != bad))
    }
  })
}
