// Why no shorter chain is missed, though the search follows only the first arrival at each page.
part of chain

// The pages that the search takes for full are so, and it has the fingerprint of each record there.
spec fn Search.knows(self, layout: Layout, table: [Page]) -> Bool {
  every number, known in @full {
    page_of(table, number).size >= layout.slots and every record in page_of(table, number) {
      known.fingerprints.has(fingerprint(layout, record.barcode))
    }
  }
}

// The record can only go to this page by pushing another out.
spec fn Search.is_shut(self, table: [Page], number: Size, record: Record) -> Bool {
  @full.has(number) and not page_has(table, number, record.barcode)
}

// The same, for a page that was reached in at most this many moves.
spec fn Search.is_shut_within(
  self,
  table: [Page],
  number: Size,
  record: Record,
  moves: Int,
) -> Bool {
  @is_shut(table, number, record) and @full.get(number) is some(known) and known.moves <= moves
}

spec fn arrives_at(arrivals: [Arrival], number: Size) -> Bool {
  any arrival in arrivals { arrival.number == number }
}

// Each record of the page has been tried on its other page, as this move of a chain.
spec fn Search.is_explored(self, layout: Layout, table: [Page], number: Size, move: Int) -> Bool {
  every record in page_of(table, number) {
    @is_shut_within(table, layout.other_home(record.barcode, number), record, move)
  }
}

// The search has tried each arrival of up to this many moves, except those that would come from the
// pages that are `waiting`.
spec fn Search.has_covered(
  self,
  layout: Layout,
  table: [Page],
  new: Record,
  moves: Int,
  waiting: [Arrival],
) -> Bool {
  (first, second) = layout.homes(new.barcode)
  @knows(layout, table)
    and @is_shut_within(table, first, new, 0)
    and @is_shut_within(table, second, new, 0)
    and every number, known in @full {
      known.moves <= moves
        and if known.moves == moves {
          arrives_at(@next, number)
        } else {
          @is_explored(layout, table, number, known.moves + 1)
            or (known.moves == moves - 1 and arrives_at(waiting, number))
        }
    }
}

// Since `start`, the search has only gained new pages, each with one of these arrivals to follow.
spec fn Search.has_grown(self, start: Search, arrivals: [Arrival]) -> Bool {
  (every number, before in start.full {
    @full.get(number) is some(known) and known.moves == before.moves
  })
    and (every number, known in @full {
      start.full.has(number)
        or (arrives_at(@next, number)
          and any arrival in arrivals { known.moves == moves_in(arrival.then) })
    })
    and (every arrival in start.next { @next.has(arrival) })
    and every arrival in @next {
      start.next.has(arrival)
        or (arrivals.has(arrival)
          and @full.has(arrival.number)
          and not start.full.has(arrival.number))
    }
}

// One turn of the search: it pushed out the records of the first page that was waiting.
spec data Turn { before: Search, waiting: List<Arrival>, pushed: List<Arrival>, after: Search }

// That was this move of a chain, and found no opening.
spec fn Turn.is_valid(self, layout: Layout, table: [Page], moves: Int) -> Bool {
  @waiting.size > 0
    and @waiting[0].pushes_out(layout, page_of(table, @waiting[0].number), @pushed)
    and has_depth(@pushed, moves)
    and @after.has_grown(@before, @pushed)
    and @after.knows(layout, table)
    and every arrival in @pushed { @after.is_shut(table, arrival.number, arrival.record) }
}

proof fn exploring_covers_a_page(
  layout: Layout,
  table: [Page],
  turn: Turn,
  new: Record,
  moves: Int,
) {
  require turn.is_valid(layout, table, moves)
  require turn.before.has_covered(layout, table, new, moves, turn.waiting)
  claim turn.after.has_covered(layout, table, new, moves, turn.waiting[1..])

  prove every _, known in turn.after.full { known.moves <= moves }
  prove turn.after.is_explored(layout, table, turn.waiting[0].number, moves)
  prove every number, known in turn.before.full {
    if turn.before.is_explored(layout, table, number, known.moves + 1) {
      turn.after.is_explored(layout, table, number, known.moves + 1)
    }
  }

  prove every number: Size {
    if arrives_at(turn.waiting, number) {
      number == turn.waiting[0].number or arrives_at(turn.waiting[1..], number)
    }
  }

  prove every number: Size {
    if arrives_at(turn.before.next, number) { arrives_at(turn.after.next, number) }
  }
}

// The search has missed no chain, and any that it goes on to find will be safe.
spec fn Search.is_on_course(
  self,
  layout: Layout,
  table: [Page],
  new: Record,
  moves: Int,
  waiting: [Arrival],
) -> Bool {
  @has_covered(layout, table, new, moves, waiting)
    and if is_new(layout, table, new) {
      @can_follow(layout, table, waiting, new) and @can_follow(layout, table, @next, new)
    }
}

proof fn exploring_stays_on_course(
  layout: Layout,
  table: [Page],
  turn: Turn,
  new: Record,
  moves: Int,
) {
  require turn.is_valid(layout, table, moves)
  require turn.before.is_on_course(layout, table, new, moves, turn.waiting)
  require if is_new(layout, table, new) { turn.before.are_routes(layout, table, turn.pushed, new) }
  claim turn.after.is_on_course(layout, table, new, moves, turn.waiting[1..])

  exploring_covers_a_page(layout, table, turn, new, moves)
  if is_new(layout, table, new) { exploring_keeps_routes(layout, table, turn, new) }
}

proof fn shut_pages_have_no_room(
  layout: Layout,
  table: [Page],
  search: Search,
  new: Record,
  covered: Int,
  number: Size,
  record: Record,
  moves: Int,
) {
  require search.has_covered(layout, table, new, covered, [])
  require search.is_shut_within(table, number, record, covered - moves)
  claim not fits_within(layout, table, record, number, moves)
  decreases max(moves, 0)

  if moves > 0 {
    prove every leaving in page_of(table, number) {
      not fits_within(layout, table, leaving, layout.other_home(leaving.barcode, number), moves - 1)
    } by {
      other = layout.other_home(leaving.barcode, number)
      shut_pages_have_no_room(layout, table, search, new, covered, other, leaving, moves - 1)
    }
  }
}

proof fn no_chain_was_missed(
  layout: Layout,
  table: [Page],
  search: Search,
  new: Record,
  moves: Int,
) {
  require search.has_covered(layout, table, new, moves, [])
  claim not has_chain(layout, table, new, moves)

  (first, second) = layout.homes(new.barcode)
  shut_pages_have_no_room(layout, table, search, new, moves, first, new, moves)
  shut_pages_have_no_room(layout, table, search, new, moves, second, new, moves)
}

// Each arrival is at a bucket page, after this many moves among bucket pages.
spec fn has_depth(level: [Arrival], depth: Int) -> Bool {
  every arrival in level {
    arrival.number != reserve and avoids_reserve(arrival.then) and moves_in(arrival.then) == depth
  }
}
