// Searches breadth first for the shortest chain of moves that makes room for a new record.
part proofs/routes, proofs/shortest

import ./layout { Layout, reserve }
import ./model {
  after_step, avoids_reserve, fits_within, has_chain, is_new, is_safe_plan, is_shortest, is_sound,
  moves_in, page_of, says, was_read_from,
}
import ./pages { Page, Step, has_barcode, read_page }
import ./proofs/steps { absent_everywhere, last_step_commits, moving_is_invisible, page_has }
import ./record { Barcode, Record }

// A record that would move to page `number`, and the steps that would follow once it's there.
data Arrival { number: Size, record: Record, then: List<Step> }

// Returns the steps in the order that they're written, which is last move first. Each step erases
// the record that the step before it copied, and the final one adds `record`. Returns none if no
// chain is within the search limit.
pub fn find_chain(layout: Layout, record: Record) -> List<Step>? {
  claim every table: List<Page> {
    if succeeds and was_read_from(table) and is_new(layout, table, record) {
      if result is some(steps) { is_safe_plan(layout, table, steps, record.barcode, record) }
    }
  }

  claim every table: List<Page> {
    if succeeds and was_read_from(table) {
      if result is some(steps) {
        is_shortest(layout, table, record, steps) and avoids_reserve(steps)
      } else {
        not has_chain(layout, table, record, layout.max_moves)
      }
    }
  }

  (first, second) = layout.homes(record.barcode)
  var level: List<Arrival> = [
    Arrival { number: first, record, then: [] },
    Arrival { number: second, record, then: [] },
  ]
  var explored = Set<Size>(), moves = 0

  loop {
    invariant 0 <= moves <= layout.max_moves and has_depth(level, moves)
    invariant every table: List<Page> {
      if was_read_from(table) {
        is_frontier(layout, table, level, explored, record, moves)
          and not has_chain(layout, table, record, moves - 1)
      }
    }

    invariant every table: List<Page> {
      if was_read_from(table) and is_new(layout, table, record) {
        are_routes(layout, table, level, explored, record)
      }
    }

    if first_opening(layout, level) is some(steps) {
      prove every table: List<Page> {
        if was_read_from(table) and is_new(layout, table, record) {
          is_safe_plan(layout, table, steps, record.barcode, record)
        }
      } by {
        prove every arrival in level {
          if arrival.is_open(layout, table) {
            is_safe_plan(layout, table, arrival.steps(table), record.barcode, record)
          }
        } by {
          opening_is_safe(layout, table, arrival, explored, record)
        }
      }

      return steps
    }

    if moves == layout.max_moves { return none }
    spec before = explored
    next = next_level(layout, level, edit explored)
    prove every table: List<Page> {
      if was_read_from(table) {
        is_frontier(layout, table, next, explored, record, moves + 1)
      }
    } by {
      frontier_advances(layout, table, Turn { level, before, next, after: explored }, record, moves)
    }

    level = next
    moves += 1
  }
}

// The steps for the first of these arrivals that doesn't have to push another record out.
fn first_opening(layout: Layout, level: [Arrival]) -> List<Step>? {
  claim every table: List<Page> {
    if succeeds and was_read_from(table) {
      if result is some(steps) {
        any arrival in level {
          arrival.is_open(layout, table) and steps == arrival.steps(table)
        }
      } else {
        every arrival in level { not arrival.is_open(layout, table) }
      }
    }
  }

  for arrival in level {
    page = read_page(arrival.number)

    // A kill left a copy here, so this move is half made, and only its erasure remains.
    if has_barcode(page, arrival.record.barcode) { return copy arrival.then }

    if page.size < layout.slots {
      return [Step { number: arrival.number, add: arrival.record }] + arrival.then
    }
  }

  none
}

// Every way to push a record out of the full pages that this level has reached. A page is explored
// only once, which also keeps a chain from crossing itself.
fn next_level(layout: Layout, level: [Arrival], edit explored: Set<Size>) -> List<Arrival> {
  claim every table: List<Page> {
    every new: Record {
      if succeeds
          and was_read_from(table)
          and can_explore(layout, table, level, old explored, new) {
        are_routes(layout, table, result, explored, new)
      }
    }
  }

  claim if succeeds {
    every arrival in level { explored.has(arrival.number) }
  }

  claim if succeeds {
    every depth: u8 {
      if has_depth(level, depth) { has_depth(result, depth + 1) }
    }
  }

  claim every table: List<Page> {
    if succeeds and was_read_from(table) {
      has_exits(layout, table, result, old explored, explored)
    }
  }

  var next = List<Arrival>()
  for arrival in level {
    invariant every number in old explored { explored.has(number) }
    invariant every table: List<Page> {
      every new: Record {
        if was_read_from(table) and can_explore(layout, table, level, old explored, new) {
          are_routes(layout, table, next, explored, new)
        }
      }
    }

    if explored.has(arrival.number) { continue }
    spec earlier = next
    spec explored_earlier = explored
    _ = explored.add(arrival.number)
    page = read_page(arrival.number)
    pushed = arrival.push_out_each(layout, page)
    prove every table: List<Page> {
      every new: Record {
        if was_read_from(table) and can_explore(layout, table, level, old explored, new) {
          are_routes(layout, table, earlier + pushed, explored, new)
        }
      }
    } by {
      exploring_keeps_routes(
        layout, table, arrival, earlier, pushed, explored_earlier, explored, new,
      )
    }

    next.append(pushed)
  }

  next
}

fn Arrival.push_out_each(self, layout: Layout, page: [Record]) -> List<Arrival> {
  claim @pushes_out(layout, page, result)

  page.map(leaving => Arrival {
    number: layout.other_home(leaving.barcode, @number),
    record: leaving,
    then: [Step { number: @number, erase: leaving.barcode, add: @record }] + @then,
  })
}
