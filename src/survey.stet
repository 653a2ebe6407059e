// Reads a whole table, to list its records or to check it.
import ./layout { Layout, reserve }
import ./pages { Damage, Page, Pages }
import ./record { Record }

pub data Survey {
  layout: Layout,
  records: List<Record> = [],  // In order of barcode, with no duplicates.
  waiting: Size = 0,           // How many of them are in the reserve.
  duplicates: Size = 0,
  damage: List<Damage> = [],  // The records that it touches are left out.
}

fn is_well_formed(record: Record) -> Bool {
  (Record.parse(record.line()) == record) catch _ { false }
}

// None if the page is damaged, or has a record that no put would have left there.
fn sound_page(layout: Layout, number: Size) -> Page? {
  page = Pages.read(number) catch Damage(_) { return none }
  is_sound = page.all(record => {
    is_well_formed(record) and (number == reserve or layout.is_home(record.barcode, number))
  })

  if is_sound { page } else { none }
}

// Carries on past damage, so that the rest of the table can be rescued.
pub fn survey(layout: Layout) -> Survey {
  var found = Survey { layout }, copies = List<Record>()
  for number in 0..=layout.bucket_pages() {
    page = sound_page(layout, number) else {
      found.damage.push(:page(number))
      continue
    }

    if number == reserve { found.waiting = page.size }
    copies.extend(page)
  }

  copies.sort_by(record => record.barcode[..])
  for same in copies.chunks_by(record => record.barcode) {
    if same.all(record => record == same[0]) {
      found.records.push(same[0])
      found.duplicates += same.size - 1
    } else {
      found.damage.push(:copies(same[0].barcode))
    }
  }

  found
}
