// Looks barcodes up, and plans the page writes that change them.
//
// A kill can stop a plan after any step, so a record may be on both of its pages. Plans keep such
// copies equal, and only a plan's last step changes what a lookup finds.
import ./chain { find_chain }
import ./layout { Layout, reserve }
import ./model {
  after_step, avoids_reserve, has_chain, is_new, is_safe_plan, is_shortest, is_sound, is_split,
  page_of, says, was_read_from,
}
import ./pages { Damage, Page, Pages, Step, find, has_barcode, read_page }
import ./proofs/steps { absent_everywhere, last_step_commits, moving_is_invisible }
import ./record { Barcode, Record }

pub fn lookup(layout: Layout, barcode: Barcode) -> Record? {
  // It reads at most two bucket pages and the reserve.
  claim Pages.read.calls.size <= 3
  claim Pages.read.calls.count(call => call.args.number != reserve) <= 2
  claim if fails { Pages.read failed _ }

  claim every table: List<Page> {
    if succeeds and was_read_from(table) and is_sound(layout, table) {
      says(layout, table, barcode, result)
    }
  }

  (first, second) = layout.homes(barcode)
  if find(read_page(first), barcode) is some(record) { return record }
  if find(read_page(second), barcode) is some(record) { return record }
  find(read_page(reserve), barcode)
}

// What's on the three pages where a barcode may be.
data Candidates { first: Page, second: Page, waiting: Page }

fn Candidates.read(layout: Layout, barcode: Barcode) -> Candidates {
  claim every table: List<Page> {
    if succeeds and was_read_from(table) { result.are_of(layout, table, barcode) }
  }

  (first, second) = layout.homes(barcode)
  Candidates { first: read_page(first), second: read_page(second), waiting: read_page(reserve) }
}

spec fn Candidates.are_of(self, layout: Layout, table: [Page], barcode: Barcode) -> Bool {
  (first, second) = layout.homes(barcode)
  @first == page_of(table, first)
    and @second == page_of(table, second)
    and @waiting == page_of(table, reserve)
}

// Puts `entry` in place of the barcode's record, or erases that if it's none. Returns none if the
// table doesn't have the barcode.
fn Candidates.plan_replace(self, layout: Layout, barcode: Barcode, entry: Record?) -> List<Step>? {
  proved require if entry is some(record) { record.barcode == barcode }
  claim every table: List<Page> {
    if @are_of(layout, table, barcode) and is_sound(layout, table) {
      (result is none) == says(layout, table, barcode, none)
        and if result is some(steps) { is_safe_plan(layout, table, steps, barcode, entry) }
    }
  }

  (first, second) = layout.homes(barcode)
  number = if has_barcode(@first, barcode) {
    first
  } else if has_barcode(@second, barcode) {
    second
  } else if has_barcode(@waiting, barcode) {
    reserve
  } else {
    return none
  }

  change = Step { number, erase: barcode, add: entry }
  if number == first and has_barcode(@second, barcode) {
    // The duplicate goes first. If it outlived the change, it would bring the old record back.
    tidy = Step { number: second, erase: barcode }
    prove every table: List<Page> {
      if @are_of(layout, table, barcode) and is_sound(layout, table) {
        is_safe_plan(layout, table, [tidy, change], barcode, entry)
      }
    } by {
      moving_is_invisible(layout, table, tidy)
      last_step_commits(layout, after_step(table, tidy), change, barcode)
    }

    return [tidy, change]
  }

  prove every table: List<Page> {
    if @are_of(layout, table, barcode) and is_sound(layout, table) {
      is_safe_plan(layout, table, [change], barcode, entry)
    }
  } by {
    last_step_commits(layout, table, change, barcode)
  }

  [change]
}

fn plan_add(layout: Layout, number: Size, record: Record) -> List<Step> {
  proved require number == reserve or layout.is_home(record.barcode, number)
  claim every table: List<Page> {
    if is_new(layout, table, record) and page_of(table, number).size < layout.capacity(number) {
      is_safe_plan(layout, table, result, record.barcode, record)
    }
  } by {
    absent_everywhere(layout, table, record.barcode)
    last_step_commits(layout, table, Step { number, add: record }, record.barcode)
  }

  [Step { number, add: record }]
}

// The plan is empty if the table doesn't have the barcode.
pub fn plan_delete(layout: Layout, barcode: Barcode) -> List<Step> {
  claim if fails { Pages.read failed _ }
  claim every table: List<Page> {
    if succeeds and was_read_from(table) and is_sound(layout, table) {
      is_safe_plan(layout, table, result, barcode, none)
        and result.is_empty() == says(layout, table, barcode, none)
    }
  }

  Candidates.read(layout, barcode).plan_replace(layout, barcode, none) else []
}

// A new record goes to one of its pages, by a chain if both are full, and otherwise to the reserve.
// Returns none if there's no room until the table grows.
pub fn plan_put(layout: Layout, record: Record) -> List<Step>? {
  claim if fails { Pages.read failed _ }
  claim every table: List<Page> {
    if succeeds and was_read_from(table) and is_sound(layout, table) and result is some(steps) {
      is_safe_plan(layout, table, steps, record.barcode, record)
    }
  }

  // A new record takes a shortest chain, and only does without if there's none within the limit.
  claim every table: List<Page> {
    if succeeds and was_read_from(table) and is_new(layout, table, record) {
      is_blocked = not has_chain(layout, table, record, layout.max_moves)
      if result is some(steps) {
        is_shortest(layout, table, record, steps) and (avoids_reserve(steps) or is_blocked)
      } else {
        is_blocked and page_of(table, reserve).size == layout.reserve_slots
      }
    }
  }

  // At most one record joins the reserve.
  claim every table: List<Page> {
    if succeeds and was_read_from(table) and result is some(steps) {
      steps.count(step => step.number == reserve) <= 1
    }
  }

  // A barcode that the table has can always be updated.
  claim every table: List<Page> {
    if succeeds and was_read_from(table) and is_sound(layout, table) and result is none {
      is_new(layout, table, record)
    }
  }

  pages = Candidates.read(layout, record.barcode)
  if pages.plan_replace(layout, record.barcode, record) is some(steps) { return steps }

  // Filling the pages evenly puts off the need for chains.
  if min(pages.first.size, pages.second.size) < layout.slots {
    (first, second) = layout.homes(record.barcode)
    emptier = if pages.first.size <= pages.second.size { first } else { second }
    return plan_add(layout, emptier, record)
  }

  if find_chain(layout, record) is some(steps) { return steps }
  if pages.waiting.size < layout.reserve_slots { return plan_add(layout, reserve, record) }
  none
}

// Shares a bucket page's records between the two pages that it becomes in the `larger` table.
pub fn split(larger: Layout, number: Size, page: [Record]) -> (Page, Page) {
  claim if succeeds { is_split(larger, number, page, result.0, result.1) }
  claim if fails {
    any record in page {
      not larger.is_home(record.barcode, 2 * number - 1)
        and not larger.is_home(record.barcode, 2 * number)
    }
  }

  var low = Page(), high = Page()
  for record in page {
    if larger.is_home(record.barcode, 2 * number - 1) {
      low.push(record)
    } else if larger.is_home(record.barcode, 2 * number) {
      high.push(record)
    } else {
      fail Damage.page(number)
    }
  }

  (low, high)
}
