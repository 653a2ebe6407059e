// Searches breadth first for the shortest chain of moves that makes room for a new record.
//
// It's one loop over one queue on purpose. The same search can be written level by level, in nested
// loops, but then the prover can't follow a draft's reads through it. The claim on `Draft.plan_put`
// needs that, and is near the prover's limit even so, and the claims on filling a draft rest on it.
part proofs/rounds, proofs/routes, proofs/shortest

import xxh
import ./layout { Layout, reserve }
import ./model {
  after_step, avoids_reserve, fits_within, has_chain, is_new, is_safe_plan, is_shortest, is_sound,
  moves_in, page_of, says, was_read_from,
}
import ./pages { Page, Step, has_barcode, read_page }
import ./proofs/steps { absent_everywhere, last_step_commits, moving_is_invisible, page_has }
import ./record { Barcode, Record }

// A record that would move to page `number`, and the steps that would follow once it's there.
data Arrival { number: Size, record: Record, then: List<Step> }

// A later arrival at a full page only has room if the page has a copy of its record. The
// fingerprints of the page's barcodes rule that out without reading it again, in a tenth of its
// size.
//
// `moves` is how many moves the first arrival at the page took. Only the proof uses it, to show
// that no later arrival could have led to a shorter chain.
data FullPage { fingerprints: List<u64>, moves: ProofOnly<Int> }

fn fingerprint(layout: Layout, barcode: Barcode) -> u64 { xxh.xxh64(barcode, layout.seed) }

// `queue` has the first arrival at each full page whose records haven't been pushed out yet.
data Search { full: Map<Size, FullPage> = Map(), queue: Deque<Arrival> = Deque() }

// Returns the steps in the order that they're written, which is last move first. Each step erases
// the record that the step before it copied, and the final one adds `record`. Returns none if no
// chain is within the search limit.
pub fn find_chain(layout: Layout, record: Record) -> List<Step>? {
  claim every table: List<Page> {
    if succeeds and was_read_from(table) and is_new(layout, table, record) {
      if result is some(steps) { is_safe_plan(layout, table, steps, record.barcode, record) }
    }
  }

  claim every table: List<Page> {
    if succeeds and was_read_from(table) {
      if result is some(steps) {
        is_shortest(layout, table, record, steps) and avoids_reserve(steps)
      } else {
        not has_chain(layout, table, record, layout.max_moves)
      }
    }
  }

  (first, second) = layout.homes(record.barcode)
  var arrivals: List<Arrival> = [
    Arrival { number: first, record, then: [] },
    Arrival { number: second, record, then: [] },
  ]
  var search = Search {}
  spec var moves = 0

  loop {
    invariant search.is_ready(layout, record, moves, arrivals)

    spec before = search
    if search.fit_or_enqueue_each(layout, arrivals) is some(steps) { return steps }
    spec tried = search
    proof trying_misses_nothing(layout, before, tried, arrivals, record, moves)

    next = search.queue.pop_front() else return none
    if next.then.size == layout.max_moves { return none }
    arrivals = next.push_out_each(layout, read_page(next.number))
    proof pushing_goes_deeper(layout, tried, search, arrivals, record, moves)
    spec moves = next.then.size + 1
  }
}

// Tries the arrivals in order, and returns the steps for the first that fits.
fn Search.fit_or_enqueue_each(edit self, layout: Layout, arrivals: [Arrival]) -> List<Step>? {
  claim @has_grown(old self, arrivals)
  claim if succeeds { @has_tried(old self, layout, arrivals, result) }
  claim if succeeds and result is some(steps) {
    (old self).leads_safely_to(layout, arrivals, steps)
  }

  for done, arrival in arrivals {
    invariant @has_grown(old self, arrivals)
    invariant @has_tried(old self, layout, arrivals[..done], none)

    if @fit_or_enqueue(layout, arrival) is some(steps) {
      proof fitting_is_safe(layout, old self, arrival)
      return steps
    }
  }

  none
}

// Returns the whole chain if the arrival fits without pushing another record out. Otherwise its
// page is full, and the first arrival there joins the queue.
fn Search.fit_or_enqueue(edit self, layout: Layout, arrival: Arrival) -> List<Step>? {
  barcode = arrival.record.barcode
  if @full.get(arrival.number) is some(known)
      and not known.fingerprints.has(fingerprint(layout, barcode)) {
    return none
  }

  page = read_page(arrival.number)

  // A kill left a copy here, so this move is half made, and only its erasure remains.
  if has_barcode(page, barcode) { return copy arrival.then }

  if page.size < layout.slots {
    return [Step { number: arrival.number, add: arrival.record }] + arrival.then
  }

  // Only the first arrival at a page is followed, which also keeps a chain from crossing itself.
  if not @full.has(arrival.number) {
    @full[arrival.number] = FullPage {
      fingerprints: page.map(each => fingerprint(layout, each.barcode)),
      moves: proof_only(arrival.then.size),
    }

    @queue.push_back(arrival)
  }

  none
}

fn Arrival.push_out_each(self, layout: Layout, page: [Record]) -> List<Arrival> {
  claim @pushes_out(layout, page, result)

  page.map(leaving => Arrival {
    number: layout.other_home(leaving.barcode, @number),
    record: leaving,
    then: [Step { number: @number, erase: leaving.barcode, add: @record }] + @then,
  })
}
