// These tests run the real main on barcodes with two forms, in new tables and in older ones.
import random
import tasks
import server/scenarios {
  CommandResult, check_all_or_nothing, check_concurrent, power_loss, read_file_bytes, run_command,
  write_file,
}
import ./fixtures { Memory, header_block, item, page_block, small_layout }
import ./layout { Layout }
import ./record { Record }
import ./scenes { damage, has_draft, ok, refusal, table_bytes, with_table }

with scenarios

const short = "012345678905"
const long = "0012345678905"

fn with_older_table(older: Memory, scene: fn()) {
  with_table("", () => {
    write_file("db/table", older.file())
    scene()
  })
}

test "a store is stocked, scanned and reset in both forms" {
  with_table("", () => {
    _ = ok(
      "load",
      "012345678905 1 A\n4006381333931 12 top\n0036000291452 3 C\n0012345678905 7 B\n"
        + "00012345678905 20 cases\n12345678905 9 Z\n01234567890X 8 A\n",
    )
    expect ok("put 725272730706 5 D") == ""

    barcodes = "012345678905\n0012345678905\n036000291452\n0725272730706\n006381333931\n"
      + "00012345678905\n12345678905\n001234567890X\n"
    stdout = "012345678905 7 B\n0012345678905 7 B\n036000291452 3 C\n0725272730706 5 D\n"
      + "006381333931 ?\n00012345678905 20 cases\n12345678905 9 Z\n001234567890X ?\n"
    expect run_command("db scan", input: barcodes) == CommandResult { exit_code: 1, stdout }

    stderr = "cuckoo: line 2: an earlier line is about the same barcode, shelf or aisle\n"
    expect run_command("db reset", input: "put 036000291452 4 A\ndelete 0036000291452\nend\n")
      == CommandResult { exit_code: 2, stderr }

    plan = "put 036000291452 4 A\nmove 5 6\nput 012345678905 7 B\nput 1234567890128 2 A\n"
      + "put 885909950805 2 A\nend\n"
    expect ok("reset", plan)
      == "move 0036000291452 from 3 C to 4 A\nmove 0725272730706 from 5 D to 6 D\n"
        + "add 0885909950805 to 2 A\nadd 1234567890128 to 2 A\n"

    expect ok("delete 012345678905") == ""
    expect ok("list")
      == "00012345678905 20 cases\n0036000291452 4 A\n01234567890X 8 A\n0725272730706 6 D\n"
        + "0885909950805 2 A\n1234567890128 2 A\n12345678905 9 Z\n4006381333931 12 top\n"
  })
}

test "get and delete name the form that was asked for, and --explain the long one" {
  (saved, asked) = (each(short, long), each(short, long))
  with_table("", () => {
    expect ok("put {saved} 1 A --explain").ends_with(": add {long}\n")
    expect ok("put {asked} 7 B --explain").ends_with(": erase {long}, add {long}\n")
    expect ok("get {asked}") == "{asked} 7 B\n" and ok("delete {saved}") == ""
    expect run_command("db {each("get", "delete")} {asked}") == refusal(1, "{asked}: not found")
  })
}

// The first item is in both forms, and in two places.
fn mixed_table() -> Memory {
  lines = "{short} 1 A\n{long} 7 B\n725272730706 5 D\n0036000291452 3 C\n555 9 Z\n"
  Memory.older(small_layout(4, 2, 2, 1), lines)
}

const mixed_items = "0012345678905 7 B\n0036000291452 3 C\n0725272730706 5 D\n555 9 Z\n"
const clash = "cuckoo: one item, two places: 0012345678905 7 B wins over 012345678905 1 A\n"

const advice = "cuckoo: this older table finds a barcode only in the form that was saved,"
  + " until any write converts it, such as an empty load\n"

test "readers change nothing in an older table, and say what its conversion will do" {
  with_older_table(mixed_table(), () => {
    expect ok("scan", "{short}\n{long}\n725272730706\n")
      == "{short} 1 A\n{long} 7 B\n725272730706 5 D\n"
    expect run_command("db scan", input: "036000291452\n556\n")
      == CommandResult { exit_code: 1, stdout: "036000291452 ?\n556 ?\n", stderr: advice }
    expect run_command("db list") == CommandResult { stdout: mixed_items, stderr: clash }
    expect run_command("db reset --preview", input: "delete 0725272730706\nend")
      == CommandResult { stdout: "remove 0725272730706 from 5 D\n", stderr: clash }

    checked = run_command("db check")
    expect (checked.exit_code, checked.stderr) == (0, advice + clash)
    expect checked.stdout.starts_with("records: 4\nduplicates: 0\n")
    expect table_bytes() == mixed_table().file()
  })
}

test "a scan gives an older table's notice once, and a get each time" {
  with_older_table(mixed_table(), () => {
    stdout = "556 ?\n000000000001 ?\n0000000000002 ?\n000000000001 ?\n"
    expect run_command("db scan", input: stdout.replace(" ?", ""))
      == CommandResult { exit_code: 1, stdout, stderr: advice }
    expect run_command("db get 000000000001").stderr == "{advice}cuckoo: 000000000001: not found\n"
    expect run_command("db get 556").stderr == "cuckoo: 556: not found\n"
  })
}

test "any writer converts an older table, and names the place that it drops" {
  (command, input) = each(
    ("put 555 9 Z", ""),
    ("put 0725272730706 5 D", ""),
    ("load", ""),
    ("grow", ""),
    ("reset", "end"),
    ("reset", "put 036000291452 3 C\nend"),
  )
  with_older_table(mixed_table(), () => {
    expect run_command("db {command}", input: input) == CommandResult { stderr: clash }
    expect ok("list") == mixed_items
    expect ok("scan", "{short}\n0725272730706\n036000291452\n")
      == "{short} 7 B\n0725272730706 5 D\n036000291452 3 C\n"
  })
}

test "deleting either form from an older table leaves neither" {
  form = each(short, long)
  (command, input) = each(("delete {form}", ""), ("reset", "delete {form}\nend"))
  with_older_table(mixed_table(), () => {
    expect run_command("db {command}", input: input).exit_code == 0
    expect run_command("db scan", input: "{short}\n{long}\n").stdout == "{short} ?\n{long} ?\n"
  })
}

test "a load or a reset that's refused leaves an older table as it was" {
  (command, input, exit_code) = each(("load", "a 1 A\nb\n", 2), ("reset", "clear 1\nend", 1))
  with_older_table(mixed_table(), () => {
    expect run_command("db {command}", input: input).exit_code == exit_code
    expect table_bytes() == mixed_table().file()
    expect not has_draft()
  })
}

test "list joins the forms in an older table that has lost its header" {
  with_older_table(mixed_table(), () => {
    damage(header_block)
    listed = run_command("db list")
    expect (listed.exit_code, listed.stdout) == (4, mixed_items)
  })
}

test "damage elsewhere in an older table only stops a put of a barcode with two forms" {
  older = Memory.older(small_layout(8, 2, 2, 1), "{short} 1 A\n555 9 Z\n")
  unrelated = 16
  expect older.pages[unrelated].is_empty()
    and not older.layout.is_home(item(555).barcode, unrelated)
  with_older_table(older, () => {
    damage(page_block(unrelated))
    form = each(short, long)
    expect run_command("db put {form} 7 B") == refusal(4, "page {unrelated} is damaged")
    expect ok("put 555 2 B") == "" and ok("scan", "555\n{short}\n") == "555 2 B\n{short} 1 A\n"
    expect ok("delete 555") == "" and ok("delete {form}") == ""
    expect run_command("db scan", input: "555\n{short}\n").stdout == "555 ?\n{short} ?\n"
    expect not has_draft()
  })
}

test "a damaged older table loses an item in both its forms, or else isn't changed" (seed: u64) {
  var rng = random.new(seed)
  saved = [short, long].filter(_ => rng.below(2) == 0)
  lines = saved.map(form => "{form} {rng.below(2)} A\n").join("") + "555 9 Z\n"
  var older = Memory.older(small_layout(3, 3, 2, seed), lines)

  // A kill may have left duplicates.
  for number, page in copy older.pages {
    for record in page {
      if rng.below(3) == 0 {
        older.pages[older.layout.other_home(record.barcode, number)].push(record)
      }
    }
  }

  forms = [short, long].map(form => Record(form, "1", "A").barcode)
  with_table("", () => {
    for damaged in 0..older.pages.size {
      is_needed = damaged == 0 or forms.any(form => older.layout.is_home(form, damaged))
      for asked in [short, long] {
        write_file("db/table", older.file())
        damage(page_block(damaged))
        exit_code = run_command("db delete {asked}").exit_code
        damage(page_block(damaged))
        if is_needed or saved.size == 2 {
          expect exit_code == 4 and table_bytes() == older.file()
        } else {
          expect exit_code == Int(saved.is_empty()) and ok("list") == "555 9 Z\n"
        }
      }
    }
  })
}

test "a change that converts an older table is all or nothing" {
  set_time_limit(120s)
  (command, input) = each(
    ("put {short} 2 C", ""),
    ("delete {short}", ""),
    ("load", "{short} 2 C\n"),
    ("reset", "put {short} 2 C\nput 556 1 A\nend"),
  )
  with_older_table(mixed_table(), () => {
    check_all_or_nothing("db {command}", input: input, reads: ["db list"])
  })
}

test "a broken conversion has only dropped a place if it named it" {
  with_older_table(mixed_table(), () => {
    outcome = simulate(() => run_command("db put 555 9 Z"))
    if each(true, false) { power_loss() }
    answers = run_command("db scan", input: "{short}\n0725272730706\n").stdout
    if outcome.exit_code == 0 or answers != "{short} 1 A\n0725272730706 ?\n" {
      expect answers == "{short} 7 B\n0725272730706 5 D\n" and outcome.stderr.contains(clash)
    }
  })
}

test "a command that runs during a conversion acts as if it came before or after" {
  set_time_limit(120s)
  other = each("put 0725272730706 8 A", "delete {short}", "get 725272730706", "list")
  with_older_table(mixed_table(), () => {
    check_concurrent("db put 725272730706 2 C", "db {other}", reads: ["db list"])
  })
}

test "three writers and a scanner share an older table, which is converted once" {
  commands: List<Text> = ["put {short} 2 C", "delete 036000291452", "put 885909950805 2 A", "scan"]
  with_older_table(mixed_table(), () => {
    outcomes = simulate(only: [], () => tasks.map_index(4, i => {
      run_command("db {commands[i]}", input: "725272730706\n555\n725272730706\n")
    }))

    expect outcomes.all(outcome => outcome.exit_code == 0)
    expect outcomes.map(outcome => outcome.stderr).join("") == clash
    expect outcomes[3].stdout == "725272730706 5 D\n555 9 Z\n725272730706 5 D\n"
    expect ok("list") == "{long} 2 C\n0725272730706 5 D\n0885909950805 2 A\n555 9 Z\n"
  })
}

// The rest is a slow model. Each row has the forms of one item, and the rows are in list's order.
const items: List<List<Text>> = [
  ["0000000000000", "000000000000"],
  ["00000000000000"],
  ["00012345678905"],
  ["0012345678905", "012345678905"],
  ["001234567890X"],
  ["01234567890X"],
  ["0725272730706", "725272730706"],
  ["0999999999999", "999999999999"],
  ["12345678905"],
  ["1725272730706"],
]

type Shop = Map<Size, Text>  // The place of the item in each row.

fn listing(shop: Shop) -> Text {
  var lines = ""
  for row, forms in items {
    if shop.get(row) is some(place) { lines.add("{forms[0]} {place}\n") }
  }

  lines
}

fn expect_scans(shop: Shop) {
  var barcodes = "", answers = ""
  for row, forms in items {
    for form in forms {
      barcodes.add("{form}\n")
      answers.add("{form} {shop.get(row) else "?"}\n")
    }
  }

  expect run_command("db scan", input: barcodes).stdout == answers
}

// Makes one change through either form, and returns what it printed to standard error.
fn change(edit rng: random.Rng, edit shop: Shop, place: Str) -> Text {
  row = rng.below(items.size)
  (form, other) = (items[row][rng.below(items[row].size)], items[row][rng.below(items[row].size)])
  (long_form, before) = (items[row][0], copy shop.get(row))
  shop[row] = place
  var expected = CommandResult {}
  outcome = match rng.below(4) {
    0 => run_command("db put {form} {place}")
    1 => run_command("db load", input: "{other} 0 overruled\n{form} {place}\n")
    2 => {
      expected.stdout = match before {
        some(old_place) => "move {long_form} from {old_place} to {place}\n"
        none => "add {long_form} to {place}\n"
      }

      run_command("db reset", input: "put {form} {place}\nend")
    }
    else => {
      _ = shop.swap_remove(row)
      if before is none { expected.exit_code = 1 }
      run_command("db delete {form}")
    }
  }

  expect (outcome.exit_code, outcome.stdout) == (expected.exit_code, expected.stdout)
  copy outcome.stderr
}

test "an older table agrees with a slow model, through changes in either form" (seed: u64) {
  var rng = random.new(seed), shop = Shop(), lines = "", clashes = ""
  for row, forms in items {
    for form in forms {
      if rng.below(3) == 0 { continue }
      place = "{rng.below(2)} A"
      lines.add("{form} {place}\n")
      kept = shop.get_or_insert(row, place)
      if kept != place {
        clashes.add("cuckoo: one item, two places: {forms[0]} {kept} wins over {form} {place}\n")
      }
    }
  }

  layout = Layout {
    ..small_layout(rng.between(1, 3), rng.between(1, 3), 2, seed),
    reserve_slots: 12,
  }

  with_older_table(Memory.older(layout, lines), () => {
    expect run_command("db list") == CommandResult { stdout: listing(shop), stderr: clashes }
    for turn in 0..6 {
      stderr = change(edit rng, edit shop, "{turn} B")
      if turn == 0 { expect stderr.starts_with(clashes) }
      expect ok("list") == listing(shop)
      expect_scans(shop)
    }
  })
}
