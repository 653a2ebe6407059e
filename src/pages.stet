// Pages as the engine sees them. It reads them through a port, and never writes one: it returns a
// plan, which is a list of steps that each change one page.
import io
import ./record { Barcode, Record }

pub type Page = List<Record>

pub type Damage =
  | header
  | size
  | shifted  // Whole pages are out of their places, as when a block is missing.
  | page(Int)
  | repairable_page(Int)  // The spare stands in for it, so nothing is lost.
  | copies(Barcode)

pub port Pages {
  read(number: Size) readonly -> Page fails io.Error | Damage
}

// The engine reads through this, so that its claims have a function's calls to speak of. A caller
// that provides the port itself couldn't use a claim about the port's.
pub fn read_page(number: Size) -> Page { Pages.read(number) }

pub fn find(page: [Record], barcode: Barcode) -> Record? {
  page.first_where(record => record.barcode == barcode)
}

pub fn has_barcode(page: [Record], barcode: Barcode) -> Bool {
  page.any(record => record.barcode == barcode)
}

// One page write, which happens whole or not at all.
pub data Step { number: Size, erase: Barcode? = none, add: Record? = none }

pub spec fn Step.outcome(self, page: [Record]) -> [Record] {
  claim every record: Record {
    result.has(record) == (@add == record or (page.has(record) and @erase != record.barcode))
  }

  kept = page.filter(record => @erase != record.barcode)
  if @add is some(record) { kept + [record] } else { kept }
}

pub fn Step.applied_to(self, take page: Page) -> Page {
  claim result == @outcome(old page)

  var records = page
  if @erase is some(barcode) { records.retain(record => record.barcode != barcode) }
  if @add is some(record) { records.push(record) }
  records
}
