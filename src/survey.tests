import ./fixtures { Memory, item, small_layout }

fn survey_of(take pages: List<Page>) -> Survey {
  layout = small_layout(1, 2, 2, 0)
  with Pages = Memory { layout, pages } { survey(layout) }
}

test "records come in order, and a duplicate counts once" {
  found = survey_of([[item(2)], [item(3), item(1)], [item(10), item(3)]])
  expect found.records == [item(1), item(10), item(2), item(3)]
  expect (found.waiting, found.duplicates, found.damage.size) == (1, 1, 0)
}

test "copies that disagree are damage, and neither is trusted" {
  found = survey_of([[], [item(1), item(2)], [item(1, 9)]])
  expect found.records == [item(2)]
  expect found.damage == [:copies(item(1).barcode)]
}

test "a malformed record is damage" {
  var garbled = item(1)
  match each(0..4) {
    0 => garbled.barcode[5] = 'x'
    1 => garbled.aisle[0] = 0
    2 => garbled.aisle[1] = ' '
    else => garbled.shelf[5] = 'x'
  }

  expect survey_of([[], [garbled], []]).damage == [:page(1)]
}

test "a record on neither of its pages is damage" {
  var table = Memory(small_layout(2, 1, 2, 0))
  stray = 3 - table.layout.homes(item(1).barcode).0
  table.pages[stray].push(item(1))
  with Pages = table { expect survey(table.layout).damage == [:page(stray)] }
}

test "a short form is damage in a table of long forms, since no lookup would find it" {
  var pages: List<Page> = [[], [], []]
  number = each(0..3)
  pages[number].push(item(725272730706))
  expect survey_of(pages).damage == [:page(number)]
}
