// How `check` reads a table, so that no fault goes unreported.
part of table_file

// The page that the spare is standing in for, if there is one.
pub fn TableFile.repairable_page(self) -> Size? {
  (number, _) = try @read_any_page(spare_offset)
  if @page_in_place_if_readable(number) is none { number } else { none }
}

// A table in which the spare stands in for just one known page, so that it hides no other fault,
// such as a read error that comes and goes.
pub data Strict { table: read TableFile, repairable: Size? }

pub Strict is Pages {
  fn read(self, number: Size) -> Page {
    offset = if @repairable == number { spare_offset } else { page_offset(number) }
    @table.read_page_at(offset, number) else fail Damage.page(number)
  }
}
