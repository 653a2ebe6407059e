// What each round of `find_chain`'s loop keeps true. This joins the two arguments in routes.stet
// and shortest.stet.
part of chain

// A round can begin, with arrivals that each take this many moves.
spec fn Search.is_ready(
  self,
  layout: Layout,
  new: Record,
  moves: Int,
  arrivals: [Arrival],
) -> Bool {
  0 <= moves <= layout.max_moves
    and has_depth(arrivals, moves)
    and @is_in_order(moves)
    and every table: List<Page> {
      if was_read_from(table) {
        @is_on_course(layout, table, new, moves, arrivals)
          and not has_chain(layout, table, new, moves - 1)
      }
    }
}

// The search has passed over nothing, and each chain that it has begun is a real one.
spec fn Search.is_on_course(
  self,
  layout: Layout,
  table: [Page],
  new: Record,
  moves: Int,
  pending: [Arrival],
) -> Bool {
  @has_covered(layout, table, new, moves, pending)
    and if is_new(layout, table, new) {
      @are_routes(layout, table, pending, new) and @can_go_on(layout, table, new)
    }
}

// None of the arrivals fits.
spec fn Search.has_shut(self, layout: Layout, table: [Page], arrivals: [Arrival]) -> Bool {
  @knows(layout, table)
    and every arrival in arrivals { @is_shut(table, arrival.number, arrival.record) }
}

// Since `start`, the search has found the chain of an arrival that fits, or else that none does.
spec fn Search.has_tried(
  self,
  start: Search,
  layout: Layout,
  arrivals: [Arrival],
  found: List<Step>?,
) -> Bool {
  every table: List<Page> {
    if was_read_from(table) and start.knows(layout, table) {
      if found is some(steps) {
        @knows(layout, table) and any arrival in arrivals {
          arrival.is_open(layout, table) and steps == arrival.steps(table)
        }
      } else {
        @has_shut(layout, table, arrivals)
      }
    }
  }
}

// If the arrivals end routes that add a new record, then the steps are a safe plan to add it.
spec fn Search.leads_safely_to(self, layout: Layout, arrivals: [Arrival], steps: [Step]) -> Bool {
  every table: List<Page> {
    every new: Record {
      if was_read_from(table)
          and is_new(layout, table, new)
          and @knows(layout, table)
          and @are_routes(layout, table, arrivals, new) {
        is_safe_plan(layout, table, steps, new.barcode, new)
      }
    }
  }
}

proof fn fitting_is_safe(layout: Layout, search: Search, arrival: Arrival) {
  claim every table: List<Page> {
    every new: Record {
      if is_new(layout, table, new)
          and arrival.is_open(layout, table)
          and search.knows(layout, table)
          and search.is_route(layout, table, arrival, new) {
        is_safe_plan(layout, table, arrival.steps(table), new.barcode, new)
      }
    }
  } by {
    opening_is_safe(layout, table, search, arrival, new)
  }
}

proof fn trying_misses_nothing(
  layout: Layout,
  before: Search,
  after: Search,
  arrivals: [Arrival],
  new: Record,
  moves: Int,
) {
  require after.has_grown(before, arrivals), has_depth(arrivals, moves), before.is_in_order(moves)
  claim after.is_in_order(moves)
  claim every table: List<Page> {
    if before.is_on_course(layout, table, new, moves, arrivals)
        and after.has_shut(layout, table, arrivals) {
      after.is_on_course(layout, table, new, moves, [])
        and not has_chain(layout, table, new, after.moves_covered(layout))
    }
  } by {
    trying_covers_arrivals(layout, table, before, after, arrivals, new, moves)
    no_chain_was_missed(layout, table, after, new, moves)
    if is_new(layout, table, new) {
      trying_keeps_routes(layout, table, before, after, arrivals, new)
    }
  }
}

proof fn pushing_goes_deeper(
  layout: Layout,
  before: Search,
  after: Search,
  pushed: [Arrival],
  new: Record,
  moves: Int,
) {
  require before.is_in_order(moves)
  claim every table: List<Page> {
    if before.is_on_course(layout, table, new, moves, [])
        and after.has_pushed_out(layout, table, before, pushed) {
      after.is_on_course(layout, table, new, before.queue[0].then.size + 1, pushed)
    }
  } by {
    pushing_covers_a_page(layout, table, before, after, pushed, new, moves)
    if is_new(layout, table, new) {
      pushing_extends_routes(layout, table, before, after, pushed, new)
    }
  }
}
