import ./record { parse_barcode }

fn with_half(half: Half) -> Layout {
  Layout { half, slots: 4, reserve_slots: 2, max_moves: 2, seed: 1 }
}

test "each home leads to the other" (layout: Layout, barcode: Barcode) {
  (first, second) = layout.homes(barcode)
  expect layout.other_home(barcode, first) == second
  expect layout.other_home(barcode, second) == first
}

test "consecutive barcodes spread over every pair of pages" {
  var pairs = Map<(Size, Size), Int>()
  for n in 0..1600 {
    pairs.increment(with_half(4).homes(parse_barcode(n.zero_pad(13))))
  }

  expect pairs.size == 16
  expect pairs.all((_, count) => 60 <= count <= 140)
}

test "doubling splits each page in two" (layout: Layout, barcode: Barcode) {
  if layout.doubled() is some(larger) {
    (first, second) = larger.homes(barcode)
    expect ((first + 1) / 2, (second + 1) / 2) == layout.homes(barcode)
  }
}

expect with_half(max_half).doubled() is none
