// Why splitting every bucket page gives a sound table with the same records.
import ../layout { Layout, doubling_splits_homes, reserve }
import ../model { is_in_bucket, is_sound, is_split, page_of, stores }
import ../pages { Page }
import ../record { Record }

// The first `count` bucket pages of `table` have each become two pages of `grown`.
pub spec fn are_split(larger: Layout, table: [Page], grown: [Page], count: Int) -> Bool {
  every number in 1..=count {
    is_split(
      larger,
      number,
      page_of(table, number),
      page_of(grown, 2 * number - 1),
      page_of(grown, 2 * number),
    )
  }
}

pub proof fn halves_are_homes(layout: Layout, larger: Layout, number: Size) {
  require layout.doubled() == larger
  claim every record: Record {
    if layout.is_home(record.barcode, number) {
      larger.is_home(record.barcode, 2 * number - 1) or larger.is_home(record.barcode, 2 * number)
    }
  }
}

pub proof fn splitting_keeps_records(layout: Layout, table: [Page], larger: Layout, grown: [Page]) {
  require layout.doubled() == larger, is_sound(layout, table)
  require grown.size == larger.bucket_pages() + 1, page_of(grown, reserve).size == 0
  require are_split(larger, table, grown, layout.bucket_pages())
  claim every record: Record {
    stores(larger, grown, record) == is_in_bucket(layout, table, record)
  }

  claim is_sound(larger, grown)

  prove every record: Record {
    stores(larger, grown, record) == is_in_bucket(layout, table, record)
  } by {
    (first, second) = layout.homes(record.barcode)

    // Each of the record's new homes is one of the two pages that an old home became.
    doubling_splits_homes(layout, larger, record.barcode, first)
    doubling_splits_homes(layout, larger, record.barcode, second)  // The same goes for both homes.
    prove is_split(
      larger,
      first,
      page_of(table, first),
      page_of(grown, 2 * first - 1),
      page_of(grown, 2 * first),
    )
    prove is_split(
      larger,
      second,
      page_of(table, second),
      page_of(grown, 2 * second - 1),
      page_of(grown, 2 * second),
    )
  }
}

// The table is sound, its reserve has room for all that are waiting, and none of those disagrees
// with another or with the table.
pub spec fn can_add(layout: Layout, table: [Page], waiting: [Record]) -> Bool {
  is_sound(layout, table)
    and page_of(table, reserve).size + waiting.size <= layout.reserve_slots
    and every record in waiting {
      every other: Record {
        if other.barcode == record.barcode
            and (stores(layout, table, other) or waiting.has(other)) {
          other == record
        }
      }
    }
}
