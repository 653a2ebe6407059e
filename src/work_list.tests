import ./fixtures { plan_of }

fn work(plan: Str, records: [Text]) -> List<Text> {
  changes = work_list(plan_of("{plan}\nend"), records.map(line => Record.parse(line)))
  changes.map(change => change.line())
}

fn typos_in(plan: Str, records: [Text]) -> List<Int> {
  _ = work(plan, records) catch Typos(typos) { return typos.lines.map(((number, _)) => number) }
  []
}

test "moves and removals come together by old place, and additions follow" {
  records: List<Text> = ["a 8 A", "b 7 B", "c 7 A", "d 7 A", "e 9 A"]
  expect work("put y 2 A\nput z 1 A\nmove 8 7\nmove 7 8\ndelete d", records) == [
    "move c from 7 A to 8 A",
    "remove d from 7 A",
    "move b from 7 B to 8 B",
    "move a from 8 A to 7 A",
    "add z to 1 A",
    "add y to 2 A",
  ]
}

test "an item that ends up where it was isn't work" {
  expect work(each("", "move 7 7", "move 7 B 7 B", "put a 7 B\nclear 7"), ["a 7 B"]).is_empty()
}

const labels_in_order: List<Text> = [
  "0", "00", "2", "007", "07", "7", "10", "9999999999999998", "9999999999999999", "+1", "-1", "1.5",
  "10a", "1_0", "2a", "A", "a", "ab", "é", "٣",
]

test "numbers come first by value, and equal values and other labels go by bytes" {
  places = labels_in_order.flat_map(aisle => labels_in_order.map(shelf => "{aisle} {shelf}"))
  var records = List<Text>(), removals = List<Text>(), adds = List<Text>()
  for i, place in places {
    records.push("{999 - i} {place}")
    removals.push("remove {999 - i} from {place}")
    adds.push("add {999 - i} to {place}")
  }

  records.reverse()
  expect work(labels_in_order.map(aisle => "clear {aisle}").join("\n"), records) == removals
  expect work(records.map(record => "put {record}").join("\n"), []) == adds
}

test "barcodes go by bytes, even if they're numbers" {
  expect work("put 2 7 B\nput 10 7 B\nput 1 7 B", [])
    == ["add 1 to 7 B", "add 10 to 7 B", "add 2 to 7 B"]
}

test "each line that names nothing in the old table is a typo" {
  plan = "move 7 8\nmove 8 9\nclear 7 A\n\nput b 5 A\nclear 5\ndelete c\nmove 8 B 1 A"
  expect typos_in(plan, ["a 7 B"]) == [2, 3, 6, 7, 8]
}

test "a place isn't empty just because narrower lines take all its items" {
  expect work("clear 7\nmove 7 B 8 C\nput a 1 A", ["a 7 B"]) == ["move a from 7 B to 1 A"]
}
