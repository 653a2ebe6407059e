// These tests run the real main through kills, power cuts, failing disks and races.
import tasks
import server/scenarios { check_all_or_nothing, check_concurrent, power_loss, run_command }
import ./fixtures { flip_byte }
import ./main

with scenarios

fn ok(arguments: Str, input: Str = "") -> Text {
  outcome = run_command("db {arguments}", input: input)
  expect outcome.exit_code == 0
  copy outcome.stdout
}

// In this table, d needs a chain of two moves, then e has to wait, and then f makes it grow.
fn with_crowded_table(scene: fn()) {
  scenarios.run(main.main, autostart: false, () => {
    _ = ok("create --pages 4 --slots 1 --reserve 1 --seed 20")
    _ = ok("load", "a 1 A\nb 2 B\nc 3 C\n")
    scene()
  })
}

test "the crowded table is as these tests need it" {
  with_crowded_table(() => {
    expect ok("put d 4 D -e") == "page 3: add a\npage 1: erase a, add c\npage 4: erase c, add d\n"
    expect ok("put e 5 E -e") == "reserve: add e\n"
    expect ok("put f 6 F -e") == "grew to 8 pages\npage 5: add f\n"
  })
}

test "a chain is all or nothing" {
  with_crowded_table(() => {
    check_all_or_nothing("db put d 4 D", reads: ["db list", "db get a", "db get c"])
  })
}

test "an update is all or nothing" {
  with_crowded_table(() => check_all_or_nothing("db put a 9 Z", reads: ["db list"]))
}

test "a delete is all or nothing" {
  with_crowded_table(() => check_all_or_nothing("db delete a", reads: ["db list"]))
}

test "a put that grows the table is all or nothing" {
  with_crowded_table(() => {
    _ = ok("load", "d 4 D\ne 5 E\n")
    check_all_or_nothing("db put f 6 F", reads: ["db list"])
  })
}

test "a load is all or nothing" {
  with_crowded_table(() => {
    check_all_or_nothing("db load", input: "a 9 Z\nd 4 D\ne 5 E\nf 6 F\n", reads: ["db list"])
  })
}

test "creating a table is all or nothing" {
  scenarios.run(main.main, autostart: false, () => {
    check_all_or_nothing("db create --pages 2 --seed 1", reads: ["db check"])
  })
}

test "whatever a broken chain left, an old shelf or a deleted barcode never comes back" {
  (deleted, updated) = each(("a", "c"), ("c", "a"))
  with_crowded_table(() => {
    _ = simulate(() => run_command("db put d 4 D"))
    _ = ok("delete {deleted}") + ok("put {updated} 9 Z")
    power_loss()

    // More moves and growth would uncover any copy that had been hidden.
    _ = ok("load", "d 4 D\ne 5 E\nf 6 F\ng 7 G\n") + ok("grow")
    expect run_command("db scan", input: "{deleted}\n{updated}\n").stdout
      == "{deleted} ?\n{updated} 9 Z\n"
    expect ok("check").starts_with("records: 6\n")
  })
}

test "after a broken change and any writer, damage is reported and never changes an answer" {
  change = each("put a 9 Z", "delete a", "put d 4 D")
  with_crowded_table(() => {
    _ = simulate(() => run_command("db {change}"))
    expect run_command("db delete absent").exit_code == 1  // This writer changes no page.
    barcodes = "a\nb\nc\nd\n"
    settled = run_command("db scan", input: barcodes).stdout
    power_loss()
    for block in 0..7 {
      flip_byte(block * 4096 + 16)
      scan = run_command("db scan", input: barcodes)
      answers = scan.stdout.lines()
      expect answers.size == 4 and (scan.exit_code == 4) == answers.has("!")
      for i, line in settled.lines() { expect answers[i] == line or answers[i] == "!" }

      // Block 1 is the spare, which holds nothing that's needed now.
      expect run_command("db check").exit_code == if block == 1 { 0 } else { 4 }
      flip_byte(block * 4096 + 16)
    }
  })
}

test "a put that follows broken growth survives a power cut" {
  with_crowded_table(() => {
    _ = simulate(() => run_command("db grow"))
    _ = ok("put a 9 Z")
    power_loss()
    expect ok("list") == "a 9 Z\nb 2 B\nc 3 C\n"
  })
}

// The chain moves c from the page that a lookup reads second to the one that it reads first.
table Racer | arguments: Str | input: Str {
  chain     | "db put d 4 D" | ""
  update    | "db put c 9 Z" | ""
  delete    | "db delete c"  | ""
  grow      | "db grow"      | ""
  load      | "db load"      | "c 8 Y\ne 5 E\n"
  get       | "db get c"     | ""
  list      | "db list"      | ""
}

test "two commands at once act as if one ran after the other" {
  set_time_limit(120s)
  (first, second) = (each(Racer.all), each(Racer.all))
  with_crowded_table(
    () => check_concurrent(
      first.arguments,
      second.arguments,
      reads: ["db list"],
      first_input: first.input,
      second_input: second.input,
    )
  )
}

test "of two creates at once, one makes the table and the other is refused" {
  scenarios.run(main.main, autostart: false, () => {
    check_concurrent("db create --pages 2 --seed 1", "db create --pages 4 --seed 2", reads: [
      "db check",
    ])
  })
}

test "three writers and a scanner share a table that has to grow" {
  with_crowded_table(() => {
    answers = simulate(only: [], () => tasks.map_index(4, i => {
      if i == 3 { ok("scan", "c\na\nb\nc\n") } else { ok("put {["d", "e", "f"][i]} 0 N") }
    }))

    expect answers[3] == "c 3 C\na 1 A\nb 2 B\nc 3 C\n"
    expect ok("list") == "a 1 A\nb 2 B\nc 3 C\nd 0 N\ne 0 N\nf 0 N\n"
  })
}
