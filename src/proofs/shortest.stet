// Why no shorter chain is missed, though the search explores each page only once.
part of chain

const beyond_any_limit = 256  // A search limit is a byte.

// No arrival of this level can be made room for with this many more moves.
spec fn is_blocked(layout: Layout, table: [Page], level: [Arrival], moves: Int) -> Bool {
  every arrival in level {
    not fits_within(layout, table, arrival.record, arrival.number, moves)
  }
}

// No record of this page can go to its other page with this many more moves.
spec fn is_stuck(layout: Layout, table: [Page], number: Int, moves: Int) -> Bool {
  every record in page_of(table, number) {
    not fits_within(layout, table, record, layout.other_home(record.barcode, number), moves)
  }
}

// After `depth` levels, any way out for `new` or for an explored page leads through this level.
spec fn is_frontier(
  layout: Layout,
  table: [Page],
  level: [Arrival],
  explored: Set<Size>,
  new: Record,
  depth: Int,
) -> Bool {
  every moves in 0..beyond_any_limit - depth {
    if is_blocked(layout, table, level, moves) {
      not has_chain(layout, table, new, depth + moves)
        and every number in explored { is_stuck(layout, table, number, moves) }
    }
  }
}

// `next` has the ways out of the pages that are in `after` and not in `before`.
spec fn has_exits(
  layout: Layout,
  table: [Page],
  next: [Arrival],
  before: Set<Size>,
  after: Set<Size>,
) -> Bool {
  every moves in 0..beyond_any_limit {
    if is_blocked(layout, table, next, moves) {
      every number in after { before.has(number) or is_stuck(layout, table, number, moves) }
    }
  }
}

proof fn more_moves_still_fit(
  layout: Layout,
  table: [Page],
  record: Record,
  number: Int,
  moves: Int,
) {
  require fits_within(layout, table, record, number, moves - 1)
  claim fits_within(layout, table, record, number, moves)
  decreases max(moves, 0)

  if moves > 1 {
    prove every leaving in page_of(table, number) {
      other = layout.other_home(leaving.barcode, number)
      if fits_within(layout, table, leaving, other, moves - 2) {
        fits_within(layout, table, leaving, other, moves - 1)
      }
    } by {
      other = layout.other_home(leaving.barcode, number)
      if fits_within(layout, table, leaving, other, moves - 2) {
        more_moves_still_fit(layout, table, leaving, other, moves - 1)
      }
    }
  }
}

// One turn of the search: `level` had no opening, and exploring its pages gave `next`.
spec data Turn { level: List<Arrival>, before: Set<Size>, next: List<Arrival>, after: Set<Size> }

spec fn Turn.is_valid(self, layout: Layout, table: [Page], new: Record, depth: Int) -> Bool {
  is_frontier(layout, table, @level, @before, new, depth)
    and has_exits(layout, table, @next, @before, @after)
    and every arrival in @level {
      @after.has(arrival.number) and not arrival.is_open(layout, table)
    }
}

proof fn blocking_passes_back(
  layout: Layout,
  table: [Page],
  turn: Turn,
  new: Record,
  depth: Int,
  moves: Int,
) {
  require 0 <= depth, 0 <= moves < beyond_any_limit - depth
  require turn.is_valid(layout, table, new, depth), is_blocked(layout, table, turn.next, moves)
  claim every number in turn.after { is_stuck(layout, table, number, moves) }
  claim is_blocked(layout, table, turn.level, moves + 1)
  decreases moves

  if moves > 0 {
    prove is_blocked(layout, table, turn.next, moves - 1) by {
      prove every arrival in turn.next {
        not fits_within(layout, table, arrival.record, arrival.number, moves - 1)
      } by {
        if fits_within(layout, table, arrival.record, arrival.number, moves - 1) {
          more_moves_still_fit(layout, table, arrival.record, arrival.number, moves)
        }
      }
    }

    blocking_passes_back(layout, table, turn, new, depth, moves - 1)
  }
}

proof fn frontier_advances(layout: Layout, table: [Page], turn: Turn, new: Record, depth: Int) {
  require turn.is_valid(layout, table, new, depth), 0 <= depth
  claim is_frontier(layout, table, turn.next, turn.after, new, depth + 1)

  prove every moves in 0..beyond_any_limit - (depth + 1) {
    if is_blocked(layout, table, turn.next, moves) {
      not has_chain(layout, table, new, depth + 1 + moves)
        and every number in turn.after { is_stuck(layout, table, number, moves) }
    }
  } by {
    blocking_passes_back(layout, table, turn, new, depth, moves)
  }
}

// Each arrival is at a bucket page, after this many moves among bucket pages.
spec fn has_depth(level: [Arrival], depth: Int) -> Bool {
  every arrival in level {
    arrival.number != reserve and avoids_reserve(arrival.then) and moves_in(arrival.then) == depth
  }
}
