// Looks barcodes up, and plans the page writes that change them.
//
// A kill can stop a plan after any step, so a record may be on both of its pages. Plans keep such
// copies equal, and only a plan's last step changes what a lookup finds.
import ./chain { find_chain }
import ./layout { Layout, reserve }
import ./model { is_safe_plan, is_sound, says, was_read_from }
import ./pages { Damage, Page, Pages, Step, find, has_barcode }
import ./record { Barcode, Record }

pub fn lookup(layout: Layout, barcode: Barcode) -> Record? {
  // It reads at most two bucket pages and the reserve.
  claim Pages.read.calls.size <= 3
  claim Pages.read.calls.count(call => call.args.number != reserve) <= 2
  claim if fails { Pages.read failed _ }

  claim every table: List<Page> {
    if succeeds and was_read_from(table) and is_sound(layout, table) {
      says(layout, table, barcode, result)
    }
  }

  (first, second) = layout.homes(barcode)
  if find(Pages.read(first), barcode) is some(record) { return record }
  if find(Pages.read(second), barcode) is some(record) { return record }
  find(Pages.read(reserve), barcode)
}

// A new record goes to one of its pages, by a chain if both are full, and otherwise to the reserve.
// Returns none if there's no room until the table grows.
pub fn plan_put(layout: Layout, record: Record) -> List<Step>? {
  barcode = record.barcode
  (first, second) = layout.homes(barcode)
  first_page = Pages.read(first)
  second_page = Pages.read(second)
  waiting = Pages.read(reserve)

  if has_barcode(first_page, barcode) {
    // The duplicate goes first. If it outlived the update, it would hold the old shelf.
    if has_barcode(second_page, barcode) {
      return [Step { number: second, erase: barcode }, overwrite(first, record)]
    }

    return [overwrite(first, record)]
  }

  if has_barcode(second_page, barcode) { return [overwrite(second, record)] }
  if has_barcode(waiting, barcode) { return [overwrite(reserve, record)] }

  // Filling the pages evenly puts off the need for chains.
  if min(first_page.size, second_page.size) < layout.slots {
    emptier = if first_page.size <= second_page.size { first } else { second }
    return [Step { number: emptier, add: record }]
  }

  if find_chain(layout, record) is some(steps) { return steps }
  if waiting.size < layout.reserve_slots { return [Step { number: reserve, add: record }] }
  none
}

fn overwrite(number: Size, record: Record) -> Step {
  Step { number, erase: record.barcode, add: record }
}

// Erases every copy. The plan is empty if the table doesn't have the barcode.
pub fn plan_delete(layout: Layout, barcode: Barcode) -> List<Step> {
  (first, second) = layout.homes(barcode)
  var steps = List<Step>()
  for number in [first, second, reserve] {
    if has_barcode(Pages.read(number), barcode) { steps.push(Step { number, erase: barcode }) }
  }

  steps
}

// Shares a bucket page's records between the two pages that it becomes in the `larger` table.
pub fn split(larger: Layout, number: Size, page: [Record]) -> (Page, Page) {
  var low = Page(), high = Page()
  for record in page {
    if larger.is_home(record.barcode, 2 * number - 1) {
      low.push(record)
    } else if larger.is_home(record.barcode, 2 * number) {
      high.push(record)
    } else {
      fail Damage.page(number)
    }
  }

  (low, high)
}
