// These tests run the real main on a simulated machine.
import io
import shlex
import server/scenarios {
  CommandResult, becomes_true, main_host, read_file_bytes, run_command, start_command, write_file,
}
import ./fixtures { header_block, item, page_block, reserve_block }
import ./record { Record, parse_stored_barcode }
import ./scenes { damage, has_draft, kill_put_after_spare, ok, refusal, table_bytes, with_table }

with scenarios

test "a barcode is saved, moved to another shelf and deleted" {
  with_table("", () => {
    expect ok("put 012 7 B") == ""
    expect ok("get 012") == "012 7 B\n"
    expect run_command("db get 12") == refusal(1, "12: not found")
    _ = ok("put 012 9 C")
    expect ok("get 012") == "012 9 C\n"
    expect ok("delete 012") == ""
    expect run_command("db get 012") == refusal(1, "012: not found")
    expect run_command("db delete 012") == refusal(1, "012: not found")
  })
}

test "a put can explain its page writes" {
  with_table("--pages 2 --slots 1", () => {
    expect ok("put a 1 1 --explain") == "page 1: add a\n"
    expect ok("put b 1 1 --explain") == "page 2: add b\n"
    expect ok("put c 1 1 --explain") == "reserve: add c\n"
    expect ok("put b 1 2 --explain") == "page 2: erase b, add b\n"
  })
}

test "a wide search finds a chain of four moves, and loads and scans then carry on" {
  with_table("--pages 8 --slots 2 --reserve 1 --max-moves 4 --seed 450", () => {
    _ = ok("load", List.filled_by(14, n => "{101 + n} 7 top\n").join(""))
    expect ok("put 115 8 A --explain")
      == "page 6: add 114\npage 4: erase 114, add 106\npage 7: erase 106, add 104\n"
        + "page 1: erase 104, add 107\npage 8: erase 107, add 115\n"
    expect ok("put 116 8 B --explain") == "reserve: add 116\n"

    expect ok("load", "101 12 top\n102 12 top\n333 12 top") == ""
    expect run_command("db load", input: "101 13 top\n102 13 top\n333 13")
      == refusal(2, "line 3: expected a barcode, an aisle and a shelf")
    stdout = "102 12 top\n000000000001 ?\n000000000002 ?\n333 12 top\n"
    expect run_command("db scan", input: "102\n000000000001\n000000000002\n333\n")
      == CommandResult { exit_code: 1, stdout }
    unmoved = List.filled_by(12, n => "{103 + n} 7 top\n").join("")
    expect ok("list") == "101 12 top\n102 12 top\n{unmoved}115 8 A\n116 8 B\n333 12 top\n"
  })
}

test "a dock is loaded from an untidy file, grown, scanned and listed" {
  with_table("--pages 2 --slots 1 --reserve 1 --seed 1", () => {
    expect ok("load", "\u{feff}222 7 top\r\n\r\n111\t07  top\r\n333 7 B\r\n") == ""
    expect ok("check")
      == "records: 3\nduplicates: 0\npages: 2 of 1 slot\nreserve: 1 of 1\nmax moves: 2\n"
    expect ok("put 036000291452 7 top --explain") == "grew to 4 pages\npage 3: add 0036000291452\n"
    expect run_command("db reset", input: "clear 7\n")
      == refusal(2, "the plan has no end, so it may have been cut short")
    expect ok("get 036000291452") == "036000291452 7 top\n"

    misread = "a barcode must be 1 to 48 bytes of text, with no spaces or control characters"
    expect run_command("db scan", input: "333\n11 1\n\n444\n111\n")
      == CommandResult { ..refusal(2, misread), stdout: "333 7 B\n!\n444 ?\n111 07 top\n" }
    expect ok("list 7 top") == "0036000291452 7 top\n222 7 top\n"
  })
}

test "a table is never created over another, and no other command creates one" {
  with_table("", () => {
    _ = ok("put a 1 1")
    expect run_command("db create") == refusal(3, `"db/table": it already exists`)
    expect ok("get a") == "a 1 1\n"
    expect run_command("other put a 1 1").exit_code == 3
    expect run_command("other get a") == refusal(3, `"other/table": no such file or folder`)
  })
}

test "a table has the sizes and the search limit that were asked for, even after it grows" {
  with_table("--pages 6 --slots 3 --reserve 5 --max-moves 255", () => {
    _ = ok("grow")
    expect ok("check")
      == "records: 0\nduplicates: 0\npages: 12 of 3 slots\nreserve: 0 of 5\nmax moves: 255\n"
  })
}

test "each table gets its own seed, unless one is given" {
  (option, is_same) = each(("", false), ("--seed 5", true))
  with_table(option, () => {
    expect run_command("other create {option}").exit_code == 0
    expect (table_bytes() == read_file_bytes("other/table")) == is_same
  })
}

test "bad words and options are refused" {
  with_table("", () => {
    expect run_command("db put a '1 2' 3")
      == refusal(2, "an aisle must be 1 to 16 bytes of text, with no spaces or control characters")
    option = each("--pages 3", "--pages 0", "--slots 0", "--slots 52", "--reserve 52")
    expect run_command("new create {option}").exit_code == 2
  })
}

test "damage isn't mistaken for a missing barcode" {
  with_table("--pages 2", () => {
    _ = ok("put a 1 1") + ok("put b 1 1")
    damage(page_block(1))
    expect run_command("db get a") == refusal(4, "page 1 is damaged")
    expect run_command("db put a 2 2") == refusal(4, "page 1 is damaged")
    damage(header_block)
    expect run_command("db get b") == refusal(4, "the header is damaged, or the file isn't a table")
  })
}

test "no writer passes over a damaged page that it needs, or changes the table" {
  with_table("--pages 2 --slots 1", () => {
    // The last write is to page 2, so the spare can't repair the others.
    _ = ok("put a 1 A") + ok("put b 2 B") + ok("put c 3 C") + ok("put b 4 D")
    (block, name) = each((reserve_block, "reserve"), (page_block(1), "page 1"))
    damage(block)
    before = table_bytes()
    command = each("put a 9 Z", "put new 9 Z", "delete a", "delete c", "load", "grow")
    expect run_command("db {command}") == refusal(4, "{name} is damaged")
    expect table_bytes() == before and not has_draft()
  })
}

test "damage doesn't bring back a killed put that a later one has overruled" {
  with_table("--pages 2", () => {
    _ = ok("put a 1 A")
    kill_put_after_spare("a 9 Z")
    expect ok("get a") == "a 1 A\n"
    _ = ok("put a 1 A")
    damage(page_block(1))
    expect run_command("db get a") == refusal(4, "page 1 is damaged")
    expect run_command("db check").exit_code == 4
  })
}

test "check reports a page that the spare stands in for, until a writer repairs it" {
  with_table("--pages 2", () => {
    _ = ok("put a 1 A")
    damage(page_block(1))
    checked = run_command("db check")
    expect (checked.exit_code, checked.stderr)
      == (4, "cuckoo: page 1 is damaged, but the next write will repair it\n")
    expect ok("get a") == "a 1 A\n" and ok("list") == "a 1 A\n"
    _ = ok("put b 2 B")
    expect ok("check").starts_with("records: 2\n")
    expect ok("get a") == "a 1 A\n"
  })
}

test "check reports damage that completes a killed put before any writer has settled it" {
  with_table("--pages 2", () => {
    _ = ok("put a 1 A")
    kill_put_after_spare("a 9 Z")
    _ = ok("check")
    damage(page_block(1))
    expect ok("get a") == "a 9 Z\n"
    expect run_command("db check").exit_code == 4
  })
}

test "a record waits in the reserve until the table grows" {
  with_table("--pages 2 --slots 1 --reserve 1 --seed 1", () => {
    _ = ok("put a 1 1") + ok("put b 1 1")
    expect ok("put c 1 1 --explain") == "reserve: add c\n"
    expect ok("put d 1 1 --explain").starts_with("grew to 4 pages\n")
    expect ok("put c 1 1 --explain").starts_with("page ")
    for name in ["a", "b", "c", "d"] { expect ok("get {name}") == "{name} 1 1\n" }
  })
}

test "a table keeps its records as it grows, by need or on request" (seed: u8) {
  with_table("--pages 2 --slots 2 --reserve 1 --seed {seed}", () => {
    for n in 0..20 { _ = ok("put {n} A {n}") }
    expect ok("grow") == ""
    for n in 0..20 { expect ok("get {n}") == "{n} A {n}\n" }
  })
}

test "growing on a full disk leaves the table as it was, and no draft" {
  with_table("", () => {
    _ = ok("put a 1 1")
    main_host().edit_disk(disk => { disk.free_bytes = 20_000 })
    expect run_command("db grow").exit_code == 3
    expect not has_draft()
    expect ok("get a") == "a 1 1\n"
  })
}

test "list and check cover the pages and the reserve" {
  with_table("--pages 2 --slots 1", () => {
    expect ok("list") == ""
    _ = ok("put c 3 C") + ok("put a 1 A") + ok("put b 2 B")
    expect ok("list") == "a 1 A\nb 2 B\nc 3 C\n"
    expect ok("check")
      == "records: 3\nduplicates: 0\npages: 2 of 1 slot\nreserve: 1 of 16\nmax moves: 2\n"
  })
}

test "list can show one aisle or one shelf" {
  with_table("", () => {
    _ = ok("load", "d 7 A\nc 7 B\nb 8 A\na 7 B\ne 07 B\nf 77 B\n")
    expect ok("list 7") == "a 7 B\nc 7 B\nd 7 A\n"
    expect ok("list 7 B") == "a 7 B\nc 7 B\n"
    expect run_command("db list {each("9", "A", "8 B", "7 b")}") == refusal(1, "nothing is there")
  })
}

test "list refuses a bad label" {
  (place, field) =
    each(("''", "an aisle"), ("'7 B'", "an aisle"), ("7 12345678901234567", "a shelf"))
  with_table("", () => {
    expect run_command("db list {place}")
      == refusal(2, "{field} must be 1 to 16 bytes of text, with no spaces or control characters")
  })
}

test "damage isn't mistaken for an empty place, and doesn't hide the rest of one" {
  (place, stdout) = each(("1", "b 1 B\n"), ("1 B", "b 1 B\n"), ("1 A", ""), ("9", ""))
  with_table("--pages 2", () => {
    _ = ok("load", "a 1 A\nb 1 B\n")
    damage(page_block(1))
    expect run_command("db list {place}")
      == CommandResult { ..refusal(4, "page 1 is damaged"), stdout }
  })
}

test "scan has a line for each barcode, and carries on after a misread or damage" {
  with_table("--pages 2", () => {
    _ = ok("put a 1 A") + ok("put b 2 B")
    expect ok("scan", "b\r\n\n a \n") == "b 2 B\na 1 A\n"
    expect run_command("db scan", input: "x\na")
      == CommandResult { exit_code: 1, stdout: "x ?\na 1 A\n" }
    misread = run_command("db scan", input: "x y\na\n")
    expect (misread.exit_code, misread.stdout) == (2, "!\na 1 A\n")

    _ = ok("put a 3 C")
    damage(page_block(2))
    expect run_command("db scan", input: "b\na\n")
      == CommandResult { ..refusal(4, "page 2 is damaged"), stdout: "!\na 3 C\n" }
  })
}

test "a scanner that's left running answers at once, and sees later changes" {
  with_table("", () => {
    scanner = start_command("db scan", has_piped_output: true)
    scanner.type_text("a\n")
    expect becomes_true(1s, () => scanner.stdout() == "a ?\n")
    _ = ok("grow") + ok("put a 1 A")
    scanner.type_text("a\n")
    expect becomes_true(1s, () => scanner.stdout() == "a ?\na 1 A\n")
    scanner.close_input()
    expect scanner.wait_for_exit(1s) == 1
  })
}

test "load adds to the table, grows it, and lets a later line win" {
  with_table("--pages 2 --slots 1 --reserve 1", () => {
    _ = ok("put z 1 1") + ok("put a 1 1")
    lines = "a 2 2\nb 3 3\nc 4 4\nd 5 5\ne 6 6\nf 7 7\n"
    expect ok("load", "f 0 0\n\n{lines}") == ""
    expect ok("list") == "{lines}z 1 1\n"
  })
}

test "lookups carry on during a load, and writers wait for it" {
  with_table("", () => {
    _ = ok("put a 1 A")
    loader = start_command("db load")
    loader.type_text("a 2 B\nb 3 C\n")
    expect becomes_true(1s, () => has_draft())
    writer = start_command("db put b 4 D")
    reader = start_command("db get a")
    expect reader.wait_for_exit(1s) == 0 and reader.stdout() == "a 1 A\n"
    expect writer.wait_for_exit(1s) is none

    loader.close_input()
    expect loader.wait_for_exit(1s) == 0 and writer.wait_for_exit(1s) == 0
    expect ok("list") == "a 2 B\nb 4 D\n"
  })
}

test "a load doesn't overwrite a table that has taken its table's place" {
  // If the whole folder is moved, the load carries on in it.
  (from, to, exit_code) = each(("new", "db", 0), ("new/table", "db/table", 3))
  with_table("--pages 2 --slots 1 --reserve 1", () => {
    expect run_command("new create").exit_code == 0
    expect run_command("new put kept 1 A").exit_code == 0
    loader = start_command("db load")
    expect becomes_true(1s, () => has_draft())
    main_host().run_function(() => {
      here = io.Folder.open_to_edit(".")
      here.rename(to, "old")
      here.rename(from, to)
    })

    loader.type_text("a 1 A\nb 2 B\nc 3 C\nd 4 D\n")  // These make the table grow.
    loader.close_input()
    expect loader.wait_for_exit(1s) == exit_code
    expect ok("list") == "kept 1 A\n" and not has_draft()
  })
}

test "a load doesn't undo a backup that's copied over its table" {
  with_table("", () => {
    _ = ok("put a 1 A")
    backup = table_bytes()
    _ = ok("delete a")
    loader = start_command("db load")
    expect becomes_true(1s, () => has_draft())
    main_host().run_function(() => io.open_to_write("db/table").write_at(0, backup))
    loader.close_input()
    expect loader.wait_for_exit(1s) == 3 and ok("list") == "a 1 A\n"
  })
}

test "the next writer removes a draft that a kill left" {
  with_table("", () => {
    write_file("db/table.draft", "unfinished")
    _ = ok("put a 1 A")
    expect not has_draft()
  })
}

test "one bad line stops a whole load" {
  with_table("", () => {
    expect run_command("db load", input: "a 1 1\n\nb 2\n")
      == refusal(2, "line 3: expected a barcode, an aisle and a shelf")
    expect ok("list") == ""
    expect not has_draft()
  })
}

test "a load of two joined files doesn't take the second's byte-order mark into a barcode" {
  with_table("", () => {
    _ = ok("put 222 1 old")
    expect run_command("db load", input: "\u{feff}111 1 A\r\n" + "\u{feff}222 2 new\r\n")
      == refusal(2, "line 2: a barcode can't begin with a byte-order mark")
    expect ok("list") == "222 1 old\n"
  })
}

test "a barcode that was saved with a byte-order mark isn't damage, and can be deleted" {
  with_table("", () => {
    marked = Record { ..item(5), barcode: parse_stored_barcode("\u{feff}5") }
    _ = main_host().run_function(() => store.put("db", marked))
    expect ok("list") == "\u{feff}5 A 0\n"
    expect ok("delete \u{feff}5") == "" and ok("list") == ""
  })
}

// What a line reader, an editor or the command line might treat specially.
const odd_characters = "\u{feff}\u{fffe}\u{fffd}\u{200b}\u{a0}\u{85}\u{2028}\u{1a}\r\t #-@?!\"'\\é"

test "a barcode that can be saved is the same one as an argument, on any line and once listed" {
  odd = each(odd_characters.char_list())
  barcode = each("{odd}", "{odd}5", "5{odd}5", "5{odd}")
  with_table("--pages 2", () => {
    saved = run_command(shlex.join(["db", "put", "--", barcode, "1", "A"]))
    if saved.exit_code == 2 {
      expect ok("list") == ""
      return
    }

    line = "{barcode} 1 A\n"
    expect ok(shlex.join(["get", "--", barcode])) == line and ok("list") == line
    expect ok("scan", "{barcode}\n{barcode}\n") == line + line
    expect run_command("new create --pages 2").exit_code == 0
    expect run_command("new load", input: line + line).exit_code == 0
    expect run_command("new list").stdout == line
  })
}
