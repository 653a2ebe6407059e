// Why a page's block decodes to that page and no other.
part of blocks

proof fn sealed_page_decodes(layout: Layout, block: [u8], number: Size, page: [Record]) {
  require number <= layout.bucket_pages(), page.size <= layout.capacity(number)
  require is_sealed(block), has_page(block, number, page)
  claim decode_page(layout, block) is some((found, records)) and found == number and records == page

  prove decode_page(layout, block) is not none

  if decode_page(layout, block) is some((_, records)) {
    same_bytes_same_records(block, page, records)
  }
}

proof fn same_bytes_same_records(block: [u8], a: [Record], b: [Record]) {
  require a.size == b.size, has_records(block, a), has_records(block, b)
  claim a == b

  prove every i in 0..a.size { a[i] == b[i] } by {
    same_bytes_same_record(block, 16 + i * slot_bytes, a[i], b[i])
  }
}
