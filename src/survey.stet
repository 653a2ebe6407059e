// Reads a whole table, to list its records or to check it.
import io
import ./forms { Clash, in_long_form, is_short_form }
import ./layout { Layout, reserve }
import ./pages { Damage, Page, Pages }
import ./record { Record }

pub data Survey {
  records: List<Record> = [],  // In long form and in order of that, with each item once.
  waiting: Size = 0,           // How many of them are in the reserve.
  duplicates: Size = 0,
  clashes: List<Clash> = [],
  damage: List<Damage> = [],         // The records that it touches are left out.
  read_errors: List<io.Error> = [],  // So are those of a block that the disk couldn't read.
}

fn is_findable(layout: Layout, record: Record, number: Size) -> Bool {
  layout.key(record.barcode) == record.barcode
    and (number == reserve or layout.is_home(record.barcode, number))
}

// Fails as well if the page has a record that no put would have left there.
fn sound_page(layout: Layout?, number: Size) -> Page {
  page = Pages.read(number)
  for record in page {
    is_stray = layout is some(known) and not is_findable(known, record, number)
    if is_stray or not record.is_well_formed() { fail Damage.page(number) }
  }

  page
}

// Returns none if the work fails, and notes why.
pub fn Survey.attempt<T>(edit self, work: fn() -> T fails Damage | io.Error) -> T? {
  some(work()) catch e {
    match take e {
      Damage(damage) => @damage.push(damage)
      io.Error(error) => @read_errors.push(error)
    }

    none
  }
}

// Reads the pages with these numbers. It carries on past damage, so that the rest of the table can
// be rescued. Without the layout, it can't tell whether records are on their own pages.
pub fn Survey.read_pages(edit self, layout: Layout?, numbers: [Size]) {
  var copies = List<Record>()
  for number in numbers {
    page = @attempt(() => sound_page(layout, number)) else continue
    if number == reserve { @waiting = page.size }
    copies.extend(page)
  }

  copies.sort_by(record => record.barcode[..])
  for same in copies.chunks_by(record => record.barcode) {
    if same.all(record => record == same[0]) {
      @records.push(same[0])
      @duplicates += same.size - 1
    } else {
      @damage.push(:copies(same[0].barcode))
    }
  }

  @join_forms()
}

// Shows an older table's items as `Draft.converted` will have them.
fn Survey.join_forms(edit self) {
  shorts = @records.filter(record => is_short_form(record.barcode))
  if shorts.is_empty() { return }
  @records.retain(record => not is_short_form(record.barcode))

  sorted = @records.size
  for short in shorts {
    long = in_long_form(short)
    at = @records[..sorted].partition_point(record => record.barcode[..] < long.barcode[..])
    if at == sorted or @records[at].barcode != long.barcode {
      @records.push(long)
    } else if @records[at] != long {
      @clashes.push(Clash { kept: @records[at], dropped: short })
    }
  }

  @records.sort_by(record => record.barcode[..])
}

pub fn survey(layout: Layout) -> Survey {
  var found = Survey {}
  found.read_pages(layout, List.filled_by(layout.bucket_pages() + 1, number => number))
  found
}
