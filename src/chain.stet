// Searches breadth first for the shortest chain of moves that makes room for a new record.
part proofs/routes, proofs/shortest

import xxh
import ./layout { Layout, reserve }
import ./model {
  after_step, avoids_reserve, fits_within, has_chain, is_new, is_safe_plan, is_shortest, is_sound,
  moves_in, page_of, says, was_read_from,
}
import ./pages { Page, Step, has_barcode, read_page }
import ./proofs/steps { absent_everywhere, last_step_commits, moving_is_invisible, page_has }
import ./record { Barcode, Record }

// A record that would move to page `number`, and the steps that would follow once it's there.
data Arrival { number: Size, record: Record, then: List<Step> }

// A later arrival at a full page only has room if the page has a copy of its record. The
// fingerprints of the page's barcodes rule that out without reading it again, in a tenth of its
// size.
data FullPage { fingerprints: List<u64>, moves: ProofOnly<Int> }

fn fingerprint(layout: Layout, barcode: Barcode) -> u64 { xxh.xxh64(barcode, layout.seed) }

// `next` has the first arrival at each full page whose records haven't been pushed out yet.
data Search { full: Map<Size, FullPage> = Map(), next: List<Arrival> = [] }

// Returns the steps in the order that they're written, which is last move first. Each step erases
// the record that the step before it copied, and the final one adds `record`. Returns none if no
// chain is within the search limit.
pub fn find_chain(layout: Layout, record: Record) -> List<Step>? {
  claim every table: List<Page> {
    if succeeds and was_read_from(table) and is_new(layout, table, record) {
      if result is some(steps) { is_safe_plan(layout, table, steps, record.barcode, record) }
    }
  }

  claim every table: List<Page> {
    if succeeds and was_read_from(table) {
      if result is some(steps) {
        is_shortest(layout, table, record, steps) and avoids_reserve(steps)
      } else {
        not has_chain(layout, table, record, layout.max_moves)
      }
    }
  }

  (first, second) = layout.homes(record.barcode)
  starts = [
    Arrival { number: first, record, then: [] },
    Arrival { number: second, record, then: [] },
  ]
  var search = Search {}
  if search.first_opening(layout, starts) is some(steps) { return steps }

  for moves in 0..Int(layout.max_moves) {
    invariant has_depth(search.next, moves)
    invariant every table: List<Page> {
      if was_read_from(table) { search.is_on_course(layout, table, record, moves, []) }
    }

    prove every table: List<Page> {
      if was_read_from(table) { not has_chain(layout, table, record, moves) }
    } by {
      no_chain_was_missed(layout, table, search, record, moves)
    }

    level = replace(edit search.next, [])
    for done, arrival in level {
      invariant has_depth(search.next, moves + 1)
      invariant every table: List<Page> {
        if was_read_from(table) {
          search.is_on_course(layout, table, record, moves + 1, level[done..])
        }
      }

      pushed = arrival.push_out_each(layout, read_page(arrival.number))
      prove every table: List<Page> {
        if was_read_from(table) and is_new(layout, table, record) {
          search.are_routes(layout, table, pushed, record)
        }
      } by {
        pushing_extends_routes(layout, table, search, arrival, pushed, record)
      }

      spec before = search
      if search.first_opening(layout, pushed) is some(steps) { return steps }
      prove every table: List<Page> {
        if was_read_from(table) {
          search.is_on_course(layout, table, record, moves + 1, level[done + 1..])
        }
      } by {
        turn = Turn { before, waiting: level[done..], pushed, after: search }
        exploring_stays_on_course(layout, table, turn, record, moves + 1)
      }
    }
  }

  prove every table: List<Page> {
    if was_read_from(table) { not has_chain(layout, table, record, layout.max_moves) }
  } by {
    no_chain_was_missed(layout, table, search, record, layout.max_moves)
  }

  none
}

// The steps for the first of these arrivals that doesn't have to push another record out.
fn Search.first_opening(edit self, layout: Layout, arrivals: [Arrival]) -> List<Step>? {
  claim @has_grown(old self, arrivals)
  claim every table: List<Page> {
    if succeeds and was_read_from(table) and (old self).knows(layout, table) {
      @knows(layout, table)
        and if result is some(steps) {
          any arrival in arrivals {
            arrival.is_open(layout, table) and steps == arrival.steps(table)
          }
        } else {
          every arrival in arrivals { @is_shut(table, arrival.number, arrival.record) }
        }
    }
  }

  claim every table: List<Page> {
    every new: Record {
      if succeeds
          and was_read_from(table)
          and is_new(layout, table, new)
          and (old self).knows(layout, table)
          and (old self).are_routes(layout, table, arrivals, new) {
        if result is some(steps) { is_safe_plan(layout, table, steps, new.barcode, new) }
      }
    }
  }

  for done, arrival in arrivals {
    invariant @has_grown(old self, arrivals)
    invariant every table: List<Page> {
      if was_read_from(table) and (old self).knows(layout, table) {
        @knows(layout, table)
          and every tried in arrivals[..done] { @is_shut(table, tried.number, tried.record) }
      }
    }

    if @opening(layout, arrival) is some(steps) {
      prove every table: List<Page> {
        every new: Record {
          if was_read_from(table)
              and is_new(layout, table, new)
              and (old self).knows(layout, table)
              and (old self).are_routes(layout, table, arrivals, new) {
            is_safe_plan(layout, table, steps, new.barcode, new)
          }
        }
      } by {
        opening_is_safe(layout, table, old self, arrival, new)
      }

      return steps
    }
  }

  none
}

fn Search.opening(edit self, layout: Layout, arrival: Arrival) -> List<Step>? {
  barcode = arrival.record.barcode
  if @full.get(arrival.number) is some(known)
      and not known.fingerprints.has(fingerprint(layout, barcode)) {
    return none
  }

  page = read_page(arrival.number)

  // A kill left a copy here, so this move is half made, and only its erasure remains.
  if has_barcode(page, barcode) { return copy arrival.then }

  if page.size < layout.slots {
    return [Step { number: arrival.number, add: arrival.record }] + arrival.then
  }

  // Only the first arrival at a page is followed, which also keeps a chain from crossing itself.
  if not @full.has(arrival.number) {
    @full[arrival.number] = FullPage {
      fingerprints: page.map(each => fingerprint(layout, each.barcode)),
      moves: proof_only(moves_in(arrival.then)),
    }

    @next.push(arrival)
  }

  none
}

fn Arrival.push_out_each(self, layout: Layout, page: [Record]) -> List<Arrival> {
  claim @pushes_out(layout, page, result)

  page.map(leaving => Arrival {
    number: layout.other_home(leaving.barcode, @number),
    record: leaving,
    then: [Step { number: @number, erase: leaving.barcode, add: @record }] + @then,
  })
}
