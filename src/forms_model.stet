// The terms in which claims about a barcode's two forms are stated.
import ./record { Barcode }

// `short` is exactly 12 digits, and `long` is a zero and then exactly those.
pub spec fn are_forms(short: Barcode, long: Barcode) -> Bool {
  long[0] == '0'
    and (every i in 0..12 { '0' <= short[i] <= '9' and long[i + 1] == short[i] })
    and (every i in 12..short.size { short[i] == 0 })
    and every i in 13..long.size { long[i] == 0 }
}

pub spec fn is_same_item(a: Barcode, b: Barcode) -> Bool {
  a == b or are_forms(a, b) or are_forms(b, a)
}
