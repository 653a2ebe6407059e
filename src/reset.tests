// These tests run `reset` through the real main, on a simulated machine.
import random
import server/scenarios {
  CommandResult, main_host, read_file_bytes, run_command, start_command, write_file,
}
import ./fixtures { header_block, page_block, reserve_block }
import ./scenes { damage, has_draft, ok, table_bytes, with_table }

with scenarios

// Expects just these messages, no work list and no change to the files, with or without --preview.
fn expect_refusal(plan: Str, exit_code: Int, messages: [Text]) {
  before = table_bytes()
  stderr = messages.map(message => "cuckoo: {message}\n").join("")
  expect run_command("db reset --preview", input: plan) == CommandResult { exit_code, stderr }
  expect run_command("db reset", input: plan) == CommandResult { exit_code, stderr }
  expect table_bytes() == before and not has_draft()
}

test "a shop is stocked and rearranged" {
  with_table("--pages 4 --slots 1 --reserve 1 --seed 20", () => {
    stocking = "put 777 deli top\nput 666 10 A\nput 333 7 B\nput 222 7 B\n"
      + "put 111 7 A\nput 555 8 C\nput 444 8 A\nput 888 2 A\nend\n"
    expect ok("reset", stocking)
      == "add 888 to 2 A\nadd 111 to 7 A\nadd 222 to 7 B\nadd 333 to 7 B\n"
        + "add 444 to 8 A\nadd 555 to 8 C\nadd 666 to 10 A\nadd 777 to deli top\n"

    expect_refusal("move 7 9\n\nmove 9 A 2 B\nend\n", 1, [
      "line 3: nothing is in aisle 9 on shelf A",
    ])
    expect_refusal("clear 12\nmove 7 B 8 B\nclear 7 B\nend\n", 2, [
      "line 3: an earlier line is about the same barcode, shelf or aisle",
    ])

    plan = "put 999 7 A\nmove 7 8\nmove 8 7\nmove 7 B 10 A\nput 333 7 B\n\n"
      + "clear 8 C\nmove 10 2\ndelete 777\nend\n"
    work = "move 111 from 7 A to 8 A\nmove 222 from 7 B to 10 A\nmove 444 from 8 A to 7 A\n"
      + "remove 555 from 8 C\nmove 666 from 10 A to 2 A\nremove 777 from deli top\nadd 999 to 7 A\n"
    expect ok("reset --preview", plan) == work
    expect ok("reset", plan) == work
    expect ok("list 7") == "333 7 B\n444 7 A\n999 7 A\n"
    expect ok("list") == "111 8 A\n222 10 A\n333 7 B\n444 7 A\n666 2 A\n888 2 A\n999 7 A\n"
  })
}

test "a plan of end alone succeeds, and one that's cut short anywhere is refused" {
  with_table("", "a 1 A\n", () => {
    expect ok("reset", "\u{feff}end\r\n") == ""
    expect_refusal("clear 1\n", 2, ["the plan has no end, so it may have been cut short"])
    plan = "clear 1 A\nput b 2 top\nend"
    for size in 0..plan.size {
      expect run_command("db reset", input: plan[..size]).exit_code == 2
    }

    expect ok("list") == "a 1 A\n"
  })
}

test "a bad line comes before damage, and damage before typos" {
  with_table("--pages 2", "a 1 A\nb 2 B\n", () => {
    plan = "delete c\nmove 2 3\nclear 9\nend\n"
    expect_refusal(plan, 1, ["line 1: c: not found", "line 3: nothing is in aisle 9"])

    (block, message) = each(
      (header_block, "the header is damaged, or the file isn't a table"),
      (reserve_block, "reserve is damaged"),
      (page_block(1), "page 1 is damaged"),
    )
    damage(block)
    expect_refusal(plan, 4, [message])
    expect_refusal("end\n", 4, [message])
    expect_refusal("{plan}end\n", 2, ["line 5: nothing may follow end"])
  })
}

test "a bad line comes before a missing table" {
  with_table("", () => {
    expect run_command("other reset", input: "clear\nend\n").exit_code == 2
    expect run_command("other reset", input: "clear 1\nend\n").exit_code == 3
  })
}

test "the spare stands in for a damaged page" {
  with_table("--pages 2", () => {
    _ = ok("put a 1 A")
    damage(page_block(1))
    expect ok("reset", "move 1 2\nend\n") == "move a from 1 A to 2 A\n"
    expect ok("check").starts_with("records: 1\n") and ok("get a") == "a 2 A\n"
  })
}

test "a preview doesn't even repair a page or remove an old draft" {
  with_table("--pages 2", () => {
    _ = ok("put a 1 A")
    damage(page_block(1))
    write_file("db/table.draft", "unfinished")
    before = (table_bytes(), read_file_bytes("db/table.draft"))
    expect ok("reset --preview", "move 1 2\nend\n") == "move a from 1 A to 2 A\n"
    expect (table_bytes(), read_file_bytes("db/table.draft")) == before
  })
}

test "a full disk refuses a reset before any work is listed" {
  with_table("", () => {
    _ = ok("put a 1 A")  // Just after a load, the fake disk has yet to free the old table's space.
    main_host().edit_disk(disk => { disk.free_bytes = 20_000 })
    outcome = run_command("db reset", input: "clear 1\nend\n")
    expect (outcome.exit_code, outcome.stdout) == (3, "")
    expect ok("list") == "a 1 A\n" and not has_draft()
  })
}

test "nothing changes if the work list can't be written" {
  with_table("", "a 1 A\n", () => {
    resetter = start_command(each("db reset", "db reset --preview"), has_piped_output: true)
    resetter.close_output()
    resetter.type_text("clear 1\nend\n")
    resetter.close_input()
    expect resetter.wait_for_exit(1s) == 101
    expect ok("list") == "a 1 A\n" and not has_draft()
  })
}

// The rest is a slow model, which works on plain words. Each of these is in the work list's order.
const barcodes: List<Text> = [
  "0012345678905", "0725272730706", "1", "10", "2", "3", "A", "a", "b", "c", "d", "e",
]

const labels: List<Text> = ["02", "2", "10", "A"]

type Words = List<Text>
type Shop = Map<Text, (Text, Text)>

fn place_after(plan: [Words], shop: Shop, barcode: Str) -> (Text, Text)? {
  for words in plan {
    if words[0] == "put" and words[1] == barcode { return (words[2], words[3]) }
    if words[0] == "delete" and words[1] == barcode { return none }
  }

  (aisle, shelf) = try shop.get(barcode)
  for words in plan.filter(line => line[1] == aisle and line.get(2) == shelf) {
    if words is ["move", _, _, new_aisle, new_shelf] { return (new_aisle, new_shelf) }
    if words is ["clear", _, _] { return none }
  }

  for words in plan.filter(line => line[1] == aisle) {
    if words is ["move", _, new_aisle] { return (new_aisle, shelf) }
    if words is ["clear", _] { return none }
  }

  (aisle, shelf)
}

fn is_typo(words: Words, shop: Shop) -> Bool {
  match words {
    ["delete", barcode] => not shop.has(barcode)
    ["move", aisle, _] | ["clear", aisle] => shop.all((_, place) => place.0 != aisle)
    ["move", aisle, shelf, _, _] | ["clear", aisle, shelf] =>
      shop.all((_, place) => place.0 != aisle or place.1 != shelf)
    else => false
  }
}

fn difference(before: Shop, after: Shop) -> Text {
  var carried = "", added = ""
  for aisle in labels {
    for shelf in labels {
      for barcode in barcodes {
        if before.get(barcode) == (aisle, shelf) and after.get(barcode) != (aisle, shelf) {
          carried += match after.get(barcode) {
            some(to) => "move {barcode} from {aisle} {shelf} to {to.0} {to.1}\n"
            none => "remove {barcode} from {aisle} {shelf}\n"
          }
        } else if not before.has(barcode) and after.get(barcode) == (aisle, shelf) {
          added += "add {barcode} to {aisle} {shelf}\n"
        }
      }
    }
  }

  carried + added
}

fn listing(shop: Shop) -> Text {
  barcodes.filter_map(code => shop.get(code).map(at => "{code} {at.0} {at.1}\n")).join("")
}

fn pick(edit rng: random.Rng, words: [Text]) -> Text { words[rng.below(words.size)] }

// No two of its lines are about the same thing.
fn random_plan(edit rng: random.Rng) -> List<Words> {
  var lines = Map<Text, Words>()
  for _ in 0..rng.below(16) {
    barcode = pick(edit rng, barcodes)
    (aisle, shelf) = (pick(edit rng, labels), pick(edit rng, labels))
    (new_aisle, new_shelf) = (pick(edit rng, labels), pick(edit rng, labels))
    match rng.below(12) {
      0 | 1 => lines["aisle {aisle}"] = ["move", aisle, new_aisle]
      2 => lines["aisle {aisle}"] = ["clear", aisle]
      3 | 4 => lines["shelf {aisle} {shelf}"] = ["move", aisle, shelf, new_aisle, new_shelf]
      5 => lines["shelf {aisle} {shelf}"] = ["clear", aisle, shelf]
      6 => lines["item {barcode}"] = ["delete", barcode]
      else => lines["item {barcode}"] = ["put", barcode, aisle, shelf]
    }
  }

  lines.values()
}

// A plan may name an item of 13 digits without the first of them, if that's a zero.
fn as_written(edit rng: random.Rng, words: Words) -> Text {
  var written = copy words
  if words[1].size == 13 and rng.below(2) == 0 { written[1] = copy words[1][1..] }
  "{written.join(" ")}\n"
}

test "resets agree with a slow model, and each work list is the difference it made" (seed: u64) {
  var rng = random.new(seed), shop = Shop()
  with_table("--pages 2 --slots {rng.between(1, 2)} --reserve 2 --seed {seed}", () => {
    for _ in 0..8 {
      var plan = random_plan(edit rng)
      if rng.below(4) > 0 { plan.retain(words => not is_typo(words, shop)) }
      input = plan.map(words => as_written(edit rng, words)).join("") + "end\n"
      preview = run_command("db reset --preview", input: input)
      outcome = run_command("db reset", input: input)
      expect preview == outcome
      for i, words in plan {
        expect outcome.stderr.contains("line {i + 1}:") == is_typo(words, shop)
      }

      if plan.any(words => is_typo(words, shop)) {
        expect (outcome.exit_code, outcome.stdout) == (1, "")
      } else {
        var after = Shop()
        for barcode in barcodes {
          if place_after(plan, shop, barcode) is some(place) { after[barcode] = place }
        }

        expect outcome == CommandResult { stdout: difference(shop, after) }
        shop = after
      }

      expect ok("list") == listing(shop)
    }
  })
}
