// What each kind of step does to a sound table.
import ../layout { Layout, reserve }
import ../model { after_step, commits, fits_page, is_invisible, is_sound, page_of, says, stores }
import ../pages { Page, Step }
import ../record { Barcode, Record }

pub spec fn page_has(table: [Page], number: Int, barcode: Barcode) -> Bool {
  any record in page_of(table, number) { record.barcode == barcode }
}

// The step's page has room for what it adds, once it has erased what it erases.
pub spec fn has_room(layout: Layout, table: [Page], step: Step) -> Bool {
  step.add is none
    or page_of(table, step.number).size < layout.capacity(step.number)
    or (step.erase is some(barcode) and page_has(table, step.number, barcode))
}

proof fn pages_still_fit(layout: Layout, table: [Page], step: Step) {
  require is_sound(layout, table), step.number < table.size, has_room(layout, table, step)
  require if step.add is some(added) {
    step.number == reserve or layout.is_home(added.barcode, step.number)
  }

  claim every number in 0..table.size {
    fits_page(layout, number, page_of(after_step(table, step), number))
  }
}

// What the step erases has a copy on its other page.
pub spec fn erases_a_copy(layout: Layout, table: [Page], step: Step) -> Bool {
  if step.erase is some(barcode) {
    layout.is_home(barcode, step.number)
      and page_has(table, layout.other_home(barcode, step.number), barcode)
  } else {
    true
  }
}

proof fn survives(layout: Layout, table: [Page], step: Step, record: Record) {
  require is_sound(layout, table), step.number < table.size, stores(layout, table, record)
  require step.erase != record.barcode or erases_a_copy(layout, table, step)
  claim stores(layout, after_step(table, step), record)

  if step.erase == record.barcode {
    other = layout.other_home(record.barcode, step.number)
    if page_of(table, other).first_where(twin => twin.barcode == record.barcode) is some(twin) {
      // Copies agree, so what's on the other page is this very record.
      prove stores(layout, table, twin) and twin == record
    }
  }
}

// Copying a record to its other page, and erasing one that has been copied, change no lookup.
pub proof fn moving_is_invisible(layout: Layout, table: [Page], step: Step) {
  require is_sound(layout, table), reserve < step.number < table.size
  require has_room(layout, table, step), erases_a_copy(layout, table, step)
  require if step.add is some(added) {
    layout.is_home(added.barcode, step.number)
      and page_of(table, layout.other_home(added.barcode, step.number)).has(added)
  }

  claim is_invisible(layout, table, step)

  pages_still_fit(layout, table, step)
  next = after_step(table, step)
  prove every record: Record {
    stores(layout, next, record) == stores(layout, table, record)
  } by {
    if stores(layout, table, record) { survives(layout, table, step, record) }
  }
}

// No other page has the barcode.
pub spec fn is_only_on(layout: Layout, table: [Page], number: Int, barcode: Barcode) -> Bool {
  (first, second) = layout.homes(barcode)
  (number == first or not page_has(table, first, barcode))
    and (number == second or not page_has(table, second, barcode))
    and (number == reserve or not page_has(table, reserve, barcode))
}

// A step that replaces or erases a barcode's only copy, or adds its first, sets its entry.
pub proof fn last_step_commits(layout: Layout, table: [Page], step: Step, barcode: Barcode) {
  require is_sound(layout, table), has_room(layout, table, step)
  require step.number == reserve or layout.is_home(barcode, step.number)
  require is_only_on(layout, table, step.number, barcode)
  require if step.add is some(added) { added.barcode == barcode }
  require step.erase == barcode
    or (erases_a_copy(layout, table, step) and not page_has(table, step.number, barcode))
  claim commits(layout, table, step, barcode, step.add)

  pages_still_fit(layout, table, step)
  next = after_step(table, step)
  prove says(layout, next, barcode, step.add)
  prove every record: Record {
    record.barcode == barcode or stores(layout, next, record) == stores(layout, table, record)
  } by {
    if record.barcode != barcode and stores(layout, table, record) {
      survives(layout, table, step, record)
    }
  }
}

pub proof fn absent_everywhere(layout: Layout, table: [Page], barcode: Barcode) {
  require says(layout, table, barcode, none)
  claim not page_has(table, layout.homes(barcode).0, barcode)
  claim not page_has(table, layout.homes(barcode).1, barcode)
  claim not page_has(table, reserve, barcode)
}
