// Why a chain that's written last move first is safe to stop anywhere.
part of chain

// The steps can follow once `moved` has been copied to page `number`, and they end by adding `new`.
spec fn is_route(
  layout: Layout,
  table: [Page],
  number: Int,
  moved: Record,
  then: [Step],
  new: Record,
) -> Bool {
  if not layout.is_home(moved.barcode, number) { return false }
  if then.size == 0 { return moved == new }
  step = then[0]
  incoming = step.add else return false
  step.number == layout.other_home(moved.barcode, number)
    and step.erase == moved.barcode
    and page_of(table, step.number).has(moved)
    and (every later in then[1..] { later.number != step.number })
    and is_route(layout, table, step.number, incoming, then[1..], new)
}

// `table` is what `start` has become, after steps on other pages.
proof fn route_is_safe(
  layout: Layout,
  start: [Page],
  table: [Page],
  number: Int,
  moved: Record,
  then: [Step],
  new: Record,
) {
  require is_sound(layout, table), says(layout, table, new.barcode, none)
  require is_route(layout, start, number, moved, then, new), page_has(table, number, moved.barcode)
  require every step in then { page_of(table, step.number) == page_of(start, step.number) }
  claim then.size > 0 and is_safe_plan(layout, table, then, new.barcode, new)
  decreases then.size

  absent_everywhere(layout, table, new.barcode)
  step = then[0]
  incoming = step.add else return
  prove is_route(layout, start, step.number, incoming, then[1..], new)
  if then.size == 1 {
    last_step_commits(layout, table, step, new.barcode)
  } else {
    moving_is_invisible(layout, table, step)
    next = after_step(table, step)
    route_is_safe(layout, start, next, step.number, incoming, then[1..], new)
  }
}

// Each arrival ends a route through pages that are known to be full.
spec fn Search.are_routes(
  self,
  layout: Layout,
  table: [Page],
  arrivals: [Arrival],
  new: Record,
) -> Bool {
  every arrival in arrivals { @is_route(layout, table, arrival, new) }
}

spec fn Search.is_route(
  self,
  layout: Layout,
  table: [Page],
  arrival: Arrival,
  new: Record,
) -> Bool {
  is_route(layout, table, arrival.number, arrival.record, arrival.then, new)
    and every step in arrival.then { @full.has(step.number) }
}

// Each arrival in the queue ends a route at a full page that the route hasn't crossed.
spec fn Search.can_go_on(self, layout: Layout, table: [Page], new: Record) -> Bool {
  every arrival in @queue {
    @is_route(layout, table, arrival, new)
      and @full.has(arrival.number)
      and every step in arrival.then { step.number != arrival.number }
  }
}

spec fn Arrival.is_open(self, layout: Layout, table: [Page]) -> Bool {
  page_has(table, @number, @record.barcode) or page_of(table, @number).size < layout.slots
}

// The whole chain, for an arrival that's open.
spec fn Arrival.steps(self, table: [Page]) -> [Step] {
  if page_has(table, @number, @record.barcode) { return @then }
  [Step { number: @number, add: @record }] + @then
}

proof fn opening_is_safe(
  layout: Layout,
  table: [Page],
  search: Search,
  arrival: Arrival,
  new: Record,
) {
  require is_new(layout, table, new), arrival.is_open(layout, table)
  require search.knows(layout, table), search.is_route(layout, table, arrival, new)
  claim is_safe_plan(layout, table, arrival.steps(table), new.barcode, new)

  absent_everywhere(layout, table, new.barcode)
  step = Step { number: arrival.number, add: arrival.record }
  if page_has(table, arrival.number, arrival.record.barcode) {
    route_is_safe(layout, table, table, arrival.number, arrival.record, arrival.then, new)
  } else if arrival.then.size == 0 {
    last_step_commits(layout, table, step, new.barcode)
  } else {
    moving_is_invisible(layout, table, step)
    next = after_step(table, step)
    route_is_safe(layout, table, next, arrival.number, arrival.record, arrival.then, new)
  }
}

spec fn Arrival.pushes_out(self, layout: Layout, page: [Record], pushed: [Arrival]) -> Bool {
  pushed.size == page.size and every i, leaving in page {
    pushed[i].number == layout.other_home(leaving.barcode, @number)
      and pushed[i].record == leaving
      and pushed[i].then == [Step { number: @number, erase: leaving.barcode, add: @record }] + @then
  }
}

proof fn trying_keeps_routes(
  layout: Layout,
  table: [Page],
  before: Search,
  after: Search,
  arrivals: [Arrival],
  new: Record,
) {
  require after.has_grown(before, arrivals)
  require before.are_routes(layout, table, arrivals, new), before.can_go_on(layout, table, new)
  claim after.can_go_on(layout, table, new)

  prove every number: Size {
    if before.full.has(number) { after.full.has(number) }
  }
}

proof fn pushing_extends_routes(
  layout: Layout,
  table: [Page],
  before: Search,
  after: Search,
  pushed: [Arrival],
  new: Record,
) {
  require is_sound(layout, table), after.has_pushed_out(layout, table, before, pushed)
  require before.can_go_on(layout, table, new)
  claim after.are_routes(layout, table, pushed, new) and after.can_go_on(layout, table, new)
}
