import ./fixtures { plan_of }

fn outcome(plan: Str, record: Str) -> Text {
  plan_of("{plan}\nend").outcome(Record.parse(record))?.line() else "removed"
}

test outcome {
  "move 7 8", "a 7 B"     => "a 8 B"
  "move 7 B 8 C", "a 7 B" => "a 8 C"
  "put a 8 C", "a 7 B"    => "a 8 C"
  "clear 7", "a 7 B"      => "removed"
  "clear 7 B", "a 7 B"    => "removed"
  "delete a", "a 7 B"     => "removed"
}

test "an item ignores the lines about other things, and about where it's going" {
  expect outcome("clear 07\nclear B\nclear a\nclear 7 A\nclear 8 B\ndelete 7", "a 7 B") == "a 7 B"
  expect outcome("move 7 8\nmove 8 7\nclear 8 B", "a 7 B") == "a 8 B"
}

test "an item follows its narrowest line, whichever comes first" {
  (narrow, wide, expected) = each(
    ("put a 1 A", "clear 7 B", "a 1 A"),
    ("delete a", "move 7 8", "removed"),
    ("move 7 B 7 B", "clear 7", "a 7 B"),
  )
  expect outcome(each("{narrow}\n{wide}", "{wide}\n{narrow}"), "a 7 B") == expected
}

test "spacing and blank lines are as in a load" {
  expect plan_of(" \t\n\tmove  7\t8 \r\n end \r\n\n \n") == plan_of("\nmove 7 8\nend")
}

test "an unknown or malformed line is named, with blank lines counted" {
  line = each(
    "shift 7 8",
    "MOVE 7 8",
    "a 7 B",
    "move 7",
    "move 7 B 8",
    "move 7 B 8 C D",
    "clear",
    "clear 7 B C",
    "put a 7",
    "put a 7 B C",
    "delete",
    "delete a b",
    "end now",
    "en",
  )
  expect plan_of("clear 1\n\n{line}\nworse\nend") fails BadPlan.line(3, :malformed)
}

test "each field is checked as in put and delete" {
  long = "x".repeat(17)
  (line, invalid) = each(
    ("move {long} 8", Invalid.aisle),
    ("move 7 {long}", Invalid.aisle),
    ("move 7 {long} 8 C", Invalid.shelf),
    ("move 7 B 8 {long}", Invalid.shelf),
    ("clear {long} B", Invalid.aisle),
    ("put a {long} B", Invalid.aisle),
    ("put \u{feff}a 7 B", Invalid.byte_order_mark),
    ("delete {long.repeat(3)}", Invalid.barcode),
  )
  _ = plan_of("{line}\nend") catch e {
    expect e == BadPlan.line(1, :field(invalid))
    return
  }

  panic("the plan was accepted")
}

test "a second line for the same barcode, shelf or aisle is refused, even an identical one" {
  (first, other) =
    each(("put a 7 B", "delete a"), ("clear 7 B", "move 7 B 8 C"), ("move 7 8", "clear 7"))
  expect plan_of("{first}\n{each(first, other)}\nworse") fails BadPlan.line(2, :repeated)
}

test "end has to be there, and has to be last" {
  expect plan_of("end").lines.is_empty()
  expect plan_of(each("", "\n", "clear 7\n")) fails BadPlan.no_end
  expect plan_of("end\n\n{each("end", "clear 7", "worse")}") fails BadPlan.line(3, :after_end)
}
