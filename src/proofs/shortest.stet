// Why no shorter chain is missed, though the search follows only the first arrival at each page.
part of chain

// The pages that the search takes for full are so, and it has the fingerprint of each record there.
spec fn Search.knows(self, layout: Layout, table: [Page]) -> Bool {
  every number, known in @full {
    page_of(table, number).size >= layout.slots and every record in page_of(table, number) {
      known.fingerprints.has(fingerprint(layout, record.barcode))
    }
  }
}

// The record can only go to this page by pushing another out.
spec fn Search.is_shut(self, table: [Page], number: Size, record: Record) -> Bool {
  @full.has(number) and not page_has(table, number, record.barcode)
}

// The record's arrival at this page, in at most `limit` moves, has been found shut. Or else it's
// among the `pending` ones, which take this many moves.
spec fn Search.has_seen(
  self,
  table: [Page],
  number: Size,
  record: Record,
  limit: Int,
  moves: Int,
  pending: [Arrival],
) -> Bool {
  (@is_shut(table, number, record) and @full.get(number) is some(known) and known.moves <= limit)
    or (moves <= limit
      and any arrival in pending { arrival.number == number and arrival.record == record })
}

spec fn Search.is_queued(self, number: Size, moves: Int) -> Bool {
  any arrival in @queue { arrival.number == number and arrival.then.size == moves }
}

// The search has seen the new record's two arrivals, and each one from a page that has left the
// queue.
spec fn Search.has_covered(
  self,
  layout: Layout,
  table: [Page],
  new: Record,
  moves: Int,
  pending: [Arrival],
) -> Bool {
  (first, second) = layout.homes(new.barcode)
  @knows(layout, table)
    and @has_seen(table, first, new, 0, moves, pending)
    and @has_seen(table, second, new, 0, moves, pending)
    and every number, known in @full {
      known.moves <= moves
        and (@is_queued(number, known.moves)
          or @is_explored(layout, table, number, known.moves + 1, moves, pending))
    }
}

spec fn Search.is_explored(
  self,
  layout: Layout,
  table: [Page],
  number: Size,
  limit: Int,
  moves: Int,
  pending: [Arrival],
) -> Bool {
  every record in page_of(table, number) {
    @has_seen(table, layout.other_home(record.barcode, number), record, limit, moves, pending)
  }
}

// Each arrival is at a bucket page, after this many moves among bucket pages.
spec fn has_depth(arrivals: [Arrival], moves: Int) -> Bool {
  every arrival in arrivals { arrival.is_in_buckets() and arrival.then.size == moves }
}

spec fn Arrival.is_in_buckets(self) -> Bool {
  @number != reserve and avoids_reserve(@then) and moves_in(@then) == @then.size
}

// The queue has arrivals of one move fewer than this, and then arrivals of this many.
spec fn Search.is_in_order(self, moves: Int) -> Bool {
  (every arrival in @queue {
    arrival.is_in_buckets() and moves - 1 <= arrival.then.size <= moves
  })
    and every j in 0..@queue.size {
      every i in 0..j { @queue[i].then.size <= @queue[j].then.size }
    }
}

// Since `start`, the search has only gained new pages, each with one of these arrivals to follow.
spec fn Search.has_grown(self, start: Search, arrivals: [Arrival]) -> Bool {
  (every number, before in start.full {
    @full.get(number) is some(known) and known.moves == before.moves
  })
    and (every number, known in @full {
      start.full.has(number)
        or (@is_queued(number, known.moves)
          and any arrival in arrivals { known.moves == arrival.then.size })
    })
    and @queue.size >= start.queue.size
    and every i, arrival in @queue {
      if i < start.queue.size {
        arrival == start.queue[i]
      } else {
        arrivals.has(arrival) and @full.has(arrival.number) and not start.full.has(arrival.number)
      }
    }
}

proof fn trying_covers_arrivals(
  layout: Layout,
  table: [Page],
  before: Search,
  after: Search,
  arrivals: [Arrival],
  new: Record,
  moves: Int,
) {
  require before.has_covered(layout, table, new, moves, arrivals), has_depth(arrivals, moves)
  require after.has_grown(before, arrivals), after.knows(layout, table)
  require every arrival in arrivals { after.is_shut(table, arrival.number, arrival.record) }
  claim after.has_covered(layout, table, new, moves, [])

  prove every _, known in after.full { known.moves <= moves }
  prove every number, known in before.full {
    if before.is_explored(layout, table, number, known.moves + 1, moves, arrivals) {
      after.is_explored(layout, table, number, known.moves + 1, moves, [])
    }
  }

  prove every i in 0..before.queue.size { after.queue[i] == before.queue[i] }
  prove every number, known in before.full {
    if before.is_queued(number, known.moves) { after.is_queued(number, known.moves) }
  }
}

// Since `start`, the first arrival has left the queue, and pushed these out of its page.
spec fn Search.has_pushed_out(
  self,
  layout: Layout,
  table: [Page],
  start: Search,
  pushed: [Arrival],
) -> Bool {
  identical(@full, start.full)
    and start.queue.size == @queue.size + 1
    and (every i in 0..@queue.size { @queue[i] == start.queue[i + 1] })
    and start.queue[0].pushes_out(layout, page_of(table, start.queue[0].number), pushed)
}

proof fn pushing_covers_a_page(
  layout: Layout,
  table: [Page],
  before: Search,
  after: Search,
  pushed: [Arrival],
  new: Record,
  moves: Int,
) {
  require before.has_covered(layout, table, new, moves, []), before.is_in_order(moves)
  require after.has_pushed_out(layout, table, before, pushed)
  claim after.has_covered(layout, table, new, before.queue[0].then.size + 1, pushed)

  next = before.queue[0]
  prove after.is_explored(
    layout,
    table,
    next.number,
    next.then.size + 1,
    next.then.size + 1,
    pushed,
  )
  prove every i in 1..before.queue.size { after.queue[i - 1] == before.queue[i] }
  prove every number, known in before.full {
    if before.is_queued(number, known.moves) {
      after.is_queued(number, known.moves)
        or (number == next.number and known.moves == next.then.size)
    }
  }
}

// Once no arrival is pending, every chain of up to this many moves has been tried.
spec fn Search.moves_covered(self, layout: Layout) -> Int {
  if @queue.size == 0 { layout.max_moves } else { @queue[0].then.size }
}

proof fn shut_pages_have_no_room(
  layout: Layout,
  table: [Page],
  search: Search,
  new: Record,
  moves: Int,
  number: Size,
  record: Record,
  more: Int,
) {
  require search.has_covered(layout, table, new, moves, []), search.is_in_order(moves)
  require search.has_seen(table, number, record, search.moves_covered(layout) - more, moves, [])
  claim not fits_within(layout, table, record, number, more)
  decreases max(more, 0)

  if more > 0 {
    prove every leaving in page_of(table, number) {
      not fits_within(layout, table, leaving, layout.other_home(leaving.barcode, number), more - 1)
    } by {
      other = layout.other_home(leaving.barcode, number)
      shut_pages_have_no_room(layout, table, search, new, moves, other, leaving, more - 1)
    }
  }
}

proof fn no_chain_was_missed(
  layout: Layout,
  table: [Page],
  search: Search,
  new: Record,
  moves: Int,
) {
  require search.has_covered(layout, table, new, moves, []), search.is_in_order(moves)
  claim not has_chain(layout, table, new, search.moves_covered(layout))

  (first, second) = layout.homes(new.barcode)
  shut_pages_have_no_room(
    layout,
    table,
    search,
    new,
    moves,
    first,
    new,
    search.moves_covered(layout),
  )
  shut_pages_have_no_room(
    layout,
    table,
    search,
    new,
    moves,
    second,
    new,
    search.moves_covered(layout),
  )
}
