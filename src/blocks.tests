import codec
import ./fixtures { item, small_layout }
import ./layout { max_slots }

const roomy = small_layout(2, max_slots, 2, 0)

test "a header reads back" (layout: Layout) {
  expect decode_header(encode_header(layout)) == layout
}

test "a page reads back, from empty to full" {
  page = List.filled_by(each(0, 1, max_slots), n => item(n))
  expect decode_page(roomy, encode_page(4, page)) == (4, page)
}

test "a change to any byte is noticed" {
  for at in 0..block_bytes {
    var page = encode_page(1, [item(1)]), header = encode_header(roomy)
    page[at] ^= 1
    header[at] ^= 1
    expect decode_page(roomy, page) is none and decode_header(header) is none
  }
}

test "zeros, a short block and the other kind of block are refused" {
  expect decode_page(roomy, [u8(0); block_bytes]) is none
  expect decode_page(roomy, encode_page(1, [])[..100]) is none
  expect decode_page(roomy, encode_header(roomy)) is none
  expect decode_header(encode_page(1, [])) is none
}

test "a page that this table can't have is refused" {
  expect decode_page(roomy, encode_page(5, [])) is none
  expect decode_page(roomy, encode_page(0, [item(1), item(2), item(3)])) is none
}

// A change that fails this test would make existing tables unreadable.
test "the format and the hash stay as they are" {
  layout = Layout {
    half: 1000,
    slots: 3,
    reserve_slots: 4,
    max_moves: 5,
    seed: 6,
    has_short_forms: true,
  }

  expect codec.hex(encode_header(layout)[4..32])
    == "6375636b6f6f2066696c6501" + "0600000000000000" + "e8030000" + "03040500"

  page = encode_page(7, [item(1), item(2, 9)])
  expect codec.hex(page[4..16]) == "02000000" + "0700000000000000"
  expect (page[16], page[96], page[144], page[160]) == ('1', '2', 'A', '9')
  expect layout.homes(item(1).barcode) == (475, 1692)

  // These come from another implementation of CRC-32C, and so pin every other byte too.
  expect encode_header(layout).load_le32(0) == 0x4686c41d
  expect page.load_le32(0) == 0x05442847
}

test "a table of long forms differs only in its version, and an unknown version is refused" {
  var header = encode_header(Layout { ..roomy, has_short_forms: true })
  header[15] = 2
  seal(edit header)
  expect encode_header(roomy) == header

  header[15] = each(u8(0), u8(3))
  seal(edit header)
  expect decode_header(header) is none
}
