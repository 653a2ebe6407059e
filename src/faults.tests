// These tests run the real main through kills, power cuts, failing disks and races.
import io
import sim
import tasks
import server/scenarios {
  CommandResult, check_all_or_nothing, check_concurrent, main_host, power_loss, read_file_bytes,
  run_command, write_file,
}
import ./fixtures { spare_block }
import ./scenes { damage, ok, table_bytes, with_crowded_table, with_no_table }

with scenarios

test "the crowded table is as these tests need it" {
  with_crowded_table(() => {
    expect ok("put d 4 D -e") == "page 3: add a\npage 1: erase a, add c\npage 4: erase c, add d\n"
    expect ok("put e 5 E -e") == "reserve: add e\n"
    expect ok("put f 6 F -e") == "grew to 8 pages\npage 5: add f\n"
  })
}

test "a chain is all or nothing" {
  with_crowded_table(() => {
    check_all_or_nothing("db put d 4 D", reads: ["db list", "db get a", "db get c"])
  })
}

test "an update is all or nothing" {
  with_crowded_table(() => check_all_or_nothing("db put a 9 Z", reads: ["db list"]))
}

test "a delete is all or nothing" {
  with_crowded_table(() => check_all_or_nothing("db delete a", reads: ["db list"]))
}

test "a put that grows the table is all or nothing" {
  with_crowded_table(() => {
    _ = ok("load", "d 4 D\ne 5 E\n")
    check_all_or_nothing("db put f 6 F", reads: ["db list"])
  })
}

test "a load is all or nothing" {
  with_crowded_table(() => {
    check_all_or_nothing("db load", input: "a 9 Z\nd 4 D\ne 5 E\nf 6 F\n", reads: ["db list"])
  })
}

test "a reset that moves, removes, adds and grows is all or nothing" {
  with_crowded_table(() => {
    // The check may run the plan a second time, so each place that it names is filled again.
    _ = ok("put z 9 Z")
    plan = "move 1 2\nclear 9\nput d 1 D\nput e 9 E\nput f 6 F\nput g 7 G\nend\n"
    check_all_or_nothing("db reset", input: plan, reads: ["db list"])
  })
}

test "a broken reset has only taken effect if it wrote its whole work list" {
  with_crowded_table(() => {
    outcome = simulate(() => run_command("db reset", input: "move 1 2\nmove 2 1\nclear 3\nend\n"))
    if each(true, false) { power_loss() }
    listed = ok("list")
    if outcome.exit_code == 0 or listed != "a 1 A\nb 2 B\nc 3 C\n" {
      expect listed == "a 2 A\nb 1 B\n"
      expect outcome.stdout == "move a from 1 A to 2 A\nmove b from 2 B to 1 B\nremove c from 3 C\n"
    }
  })
}

test "a reset lists a duplicate once, and leaves no copy in its old place" {
  (plan, work, after) = each(
    ("clear 1\nmove 3 9\nend", "remove a from 1 A\nmove c from 3 C to 9 C\n", "a ?\nc 9 C\n"),
    ("move 1 9\nclear 3\nend", "move a from 1 A to 9 A\nremove c from 3 C\n", "a 9 A\nc ?\n"),
  )
  with_crowded_table(() => {
    _ = simulate(() => run_command("db put d 4 D"))
    expect ok("reset --preview", plan) == work and ok("reset", plan) == work
    _ = ok("check")
    expect run_command("db scan", input: "a\nc\n").stdout == after
  })
}

test "a page that the disk can't read never passes for an empty one in a reset" {
  with_crowded_table(() => {
    (command, failing) = (each("db reset", "db reset --preview"), each(0..40))
    main_host().edit_disk(disk => { disk.failing_calls = [failing] })
    outcome = run_command(command, input: "clear 1\nput c 9 Z\nend\n")
    expect outcome.exit_code == 3
      or outcome == CommandResult { stdout: "remove a from 1 A\nmove c from 3 C to 9 Z\n" }
  })
}

test "creating a table is all or nothing" {
  with_no_table(() => {
    check_all_or_nothing("db create --pages 2 --seed 1", reads: ["db check"])
  })
}

test "whatever a broken chain left, an old shelf or a deleted barcode never comes back" {
  (deleted, updated) = each(("a", "c"), ("c", "a"))
  with_crowded_table(() => {
    _ = simulate(() => run_command("db put d 4 D"))
    _ = ok("delete {deleted}") + ok("put {updated} 9 Z")
    power_loss()

    // More moves and growth would uncover any copy that had been hidden.
    _ = ok("load", "d 4 D\ne 5 E\nf 6 F\ng 7 G\n") + ok("grow")
    expect run_command("db scan", input: "{deleted}\n{updated}\n").stdout
      == "{deleted} ?\n{updated} 9 Z\n"
    expect ok("check").starts_with("records: 6\n")
  })
}

test "after a broken change and any writer, damage is reported and never changes an answer" {
  change = each("put a 9 Z", "delete a", "put d 4 D")
  with_crowded_table(() => {
    _ = simulate(() => run_command("db {change}"))
    expect run_command("db delete absent").exit_code == 1  // This writer changes no page.
    barcodes = "a\nb\nc\nd\n"
    settled = run_command("db scan", input: barcodes).stdout
    power_loss()
    for block in 0..7 {
      damage(block)
      scan = run_command("db scan", input: barcodes)
      answers = scan.stdout.lines()
      expect answers.size == 4 and (scan.exit_code == 4) == answers.has("!")
      for i, line in settled.lines() { expect answers[i] == line or answers[i] == "!" }

      // The spare holds nothing that's needed now.
      expect run_command("db check").exit_code == if block == spare_block { 0 } else { 4 }
      damage(block)
    }
  })
}

test "a put that follows broken growth survives a power cut" {
  with_crowded_table(() => {
    _ = simulate(() => run_command("db grow"))
    _ = ok("put a 9 Z")
    power_loss()
    expect ok("list") == "a 9 Z\nb 2 B\nc 3 C\n"
  })
}

// The chain moves c from the page that a lookup reads second to the one that it reads first.
table Racer | arguments: Str       | input: Str {
  chain     | "db put d 4 D"       | ""
  update    | "db put c 9 Z"       | ""
  delete    | "db delete c"        | ""
  grow      | "db grow"            | ""
  load      | "db load"            | "c 8 Y\ne 5 E\n"
  reset     | "db reset"           | "move 1 3\nmove 3 1\nend\n"
  preview   | "db reset --preview" | "clear 3\nend\n"
  get       | "db get c"           | ""
  list      | "db list"            | ""
}

test "two commands at once act as if one ran after the other" {
  set_time_limit(120s)
  (first, second) = (each(Racer.all), each(Racer.all))
  with_crowded_table(
    () => check_concurrent(
      first.arguments,
      second.arguments,
      reads: ["db list"],
      first_input: first.input,
      second_input: second.input,
    )
  )
}

test "of two creates at once, one makes the table and the other is refused" {
  with_no_table(() => {
    check_concurrent("db create --pages 2 --seed 1", "db create --pages 4 --seed 2", reads: [
      "db check",
    ])
  })
}

test "three writers and a scanner share a table that has to grow" {
  with_crowded_table(() => {
    answers = simulate(only: [], () => tasks.map_index(4, i => {
      if i == 3 { ok("scan", "c\na\nb\nc\n") } else { ok("put {["d", "e", "f"][i]} 0 N") }
    }))

    expect answers[3] == "c 3 C\na 1 A\nb 2 B\nc 3 C\n"
    expect ok("list") == "a 1 A\nb 2 B\nc 3 C\nd 0 N\ne 0 N\nf 0 N\n"
  })
}

// Each of these is for the crowded table once it has d and e.
table Change | arguments: Str | input: Str       | after: Str {
  update     | "put a 9 Z"    | ""               | "a 9 Z\nb 2 B\nc 3 C\nd 4 D\ne 5 E\n"
  delete     | "delete a"     | ""               | "b 2 B\nc 3 C\nd 4 D\ne 5 E\n"
  growth     | "put f 6 F"    | ""               | "a 1 A\nb 2 B\nc 3 C\nd 4 D\ne 5 E\nf 6 F\n"
  load       | "load"         | "f 6 F\n"        | "a 1 A\nb 2 B\nc 3 C\nd 4 D\ne 5 E\nf 6 F\n"
  reset      | "reset"        | "put f 6 F\nend" | "a 1 A\nb 2 B\nc 3 C\nd 4 D\ne 5 E\nf 6 F\n"
}

const more_than_any_change_makes = 150  // File operations, that is.

// Makes the change, and pauses it for a second at any one file operation, while `meddle` begins.
// The folder "new" has another table, whose one record is "kept".
fn with_meddling<T>(change: Change, meddle: concurrent fn() -> T, judge: fn(Int, T)) {
  with_crowded_table(() => {
    _ = ok("load", "d 4 D\ne 5 E\n")
    expect run_command("new create --pages 2 --seed 1").exit_code == 0
    expect run_command("new put kept 0 K").exit_code == 0
    operation = each(1..=more_than_any_change_makes)
    (outcome, seen) = sim.pause_at_file_operation(
      operation,
      1s,
      () => run_command("db {change.arguments}", input: change.input),
      _ => main_host().run_function(() => meddle()),
    )

    if seen is some(found) {
      expect operation < more_than_any_change_makes
      judge(outcome.exit_code, found)
    }
  })
}

test "a writer changes nothing in a folder but the one whose turn it has" {
  set_time_limit(120s)
  change = each(Change.all)
  with_meddling(
    change,
    () => {
      io.rename("db", "old")
      io.rename("new", "db")
      _turn = io.lock("db/")
      before = table_bytes()
      _ = tasks.sleep(5s)
      expect table_bytes() == before and io.list_names("db") == ["table"]
    },
    (exit_code, _) => {
      // The change went to one table or the other, as if it had come before the move or after it.
      (retired, current) = (run_command("old list").stdout, ok("list"))
      if retired == change.after {
        expect exit_code == 0 and current == "kept 0 K\n"
      } else {
        expect retired == "a 1 A\nb 2 B\nc 3 C\nd 4 D\ne 5 E\n"
        expect (exit_code, current) == match change {
          :update => (0, "a 9 Z\nkept 0 K\n")
          :delete => (1, "kept 0 K\n")
          :growth | :load | :reset => (0, "f 6 F\nkept 0 K\n")
        }
      }
    },
  )
}

test "a table that's moved into place is kept, unless a finished draft is being renamed just then" {
  set_time_limit(120s)
  with_meddling(
    each(Change.all),
    () => {
      io.rename("new/table", "db/table")
      read_file_bytes("db/table.draft")
    },
    (_, draft) => {
      expect ok("list").contains("kept 0 K\n") or is_finished(draft)
    },
  )
}

// The doubled table is finished once it has taken e from the reserve.
fn is_finished(draft: List<u8>?) -> Bool {
  write_file("new/table", draft else return false)
  run_command("new check").stdout.contains("pages: 8 ") and run_command("new get e").exit_code == 0
}
