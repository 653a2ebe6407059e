// Searches breadth first for the shortest chain of moves that makes room for a new record.
import ./layout { Layout }
import ./pages { Pages, Step, has_barcode }
import ./record { Record }

// A record that would move to page `number`, and the steps that would follow once it's there.
data Arrival { number: Size, record: Record, then: List<Step> }

// Returns the steps in the order that they're written, which is last move first. Each step erases
// the record that the step before it copied, and the final one adds `record`. Returns none if no
// chain is within the search limit.
pub fn find_chain(layout: Layout, record: Record) -> List<Step>? {
  (first, second) = layout.homes(record.barcode)
  var level: List<Arrival> = [
    Arrival { number: first, record, then: [] },
    Arrival { number: second, record, then: [] },
  ]
  var explored = Set<Size>()

  for moves in 0..Int(layout.max_moves) + 1 {
    if moves > 0 { level = next_level(layout, level, edit explored) }
    if first_opening(layout, level) is some(steps) { return steps }
  }

  none
}

// The steps for the first of these arrivals that doesn't have to push another record out.
fn first_opening(layout: Layout, level: [Arrival]) -> List<Step>? {
  for arrival in level {
    page = Pages.read(arrival.number)

    // A kill left a copy here, so this move is half made, and only its erasure remains.
    if has_barcode(page, arrival.record.barcode) { return copy arrival.then }

    if page.size < layout.slots {
      return [Step { number: arrival.number, add: arrival.record }] + arrival.then
    }
  }

  none
}

// Every way to push a record out of the full pages that this level has reached. A page is explored
// only once, which also keeps a chain from crossing itself.
fn next_level(layout: Layout, level: [Arrival], edit explored: Set<Size>) -> List<Arrival> {
  var next = List<Arrival>()
  for arrival in level {
    if explored.has(arrival.number) { continue }
    _ = explored.add(arrival.number)
    for leaving in Pages.read(arrival.number) { next.push(arrival.push_out(layout, leaving)) }
  }

  next
}

fn Arrival.push_out(self, layout: Layout, leaving: Record) -> Arrival {
  Arrival {
    number: layout.other_home(leaving.barcode, @number),
    record: leaving,
    then: [Step { number: @number, erase: leaving.barcode, add: @record }] + @then,
  }
}
