// What each round of `find_chain`'s loop keeps true. This joins the two arguments in routes.stet
// and shortest.stet.
part of chain

// A round can begin, with arrivals that each take this many moves.
spec fn Search.is_ready(
  self,
  layout: Layout,
  new: Record,
  moves: Int,
  arrivals: [Arrival],
) -> Bool {
  0 <= moves <= layout.max_moves
    and has_depth(arrivals, moves)
    and @is_in_order(moves)
    and every table: List<Page> {
      if was_read_from(table) {
        @is_on_course(layout, table, new, moves, arrivals)
          and not has_chain(layout, table, new, moves - 1)
      }
    }
}

// The search has passed over nothing, and each chain that it has begun is a real one.
spec fn Search.is_on_course(
  self,
  layout: Layout,
  table: [Page],
  new: Record,
  moves: Int,
  pending: [Arrival],
) -> Bool {
  @has_covered(layout, table, new, moves, pending)
    and if is_new(layout, table, new) {
      @are_routes(layout, table, pending, new) and @can_go_on(layout, table, new)
    }
}

// None of the arrivals fits.
spec fn Search.has_shut(self, layout: Layout, table: [Page], arrivals: [Arrival]) -> Bool {
  @knows(layout, table)
    and every arrival in arrivals { @is_shut(table, arrival.number, arrival.record) }
}

proof fn trying_misses_nothing(
  layout: Layout,
  before: Search,
  after: Search,
  arrivals: [Arrival],
  new: Record,
  moves: Int,
) {
  require after.has_grown(before, arrivals), has_depth(arrivals, moves), before.is_in_order(moves)
  claim after.is_in_order(moves)
  claim every table: List<Page> {
    if before.is_on_course(layout, table, new, moves, arrivals)
        and after.has_shut(layout, table, arrivals) {
      after.is_on_course(layout, table, new, moves, [])
        and not has_chain(layout, table, new, after.moves_covered(layout))
    }
  } by {
    trying_covers_arrivals(layout, table, before, after, arrivals, new, moves)
    no_chain_was_missed(layout, table, after, new, moves)
    if is_new(layout, table, new) {
      trying_keeps_routes(layout, table, before, after, arrivals, new)
    }
  }

  prove after.is_in_order(moves)
}

proof fn pushing_goes_deeper(
  layout: Layout,
  before: Search,
  after: Search,
  pushed: [Arrival],
  new: Record,
  moves: Int,
) {
  require before.is_in_order(moves)
  claim every table: List<Page> {
    if before.is_on_course(layout, table, new, moves, [])
        and after.has_pushed_out(layout, table, before, pushed) {
      after.is_on_course(layout, table, new, before.queue[0].then.size + 1, pushed)
    }
  } by {
    pushing_covers_a_page(layout, table, before, after, pushed, new, moves)
    if is_new(layout, table, new) {
      pushing_extends_routes(layout, table, before, after, pushed, new)
    }
  }
}
