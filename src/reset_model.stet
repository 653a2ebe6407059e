// The terms in which claims about a reset are stated.
import ./record { Record }
import ./reset_plan { Line, ResetPlan, Subject }
import ./work_list { Change }

// An item follows its barcode's line, else its shelf's, else its aisle's. It's none if it's
// removed.
pub spec fn fate(plan: ResetPlan, record: Record) -> Record? {
  narrowest = plan.lines.get(:item(record.barcode))
    else plan.lines.get(:shelf(record.aisle, record.shelf))
    else plan.lines.get(:aisle(record.aisle))
  line = narrowest else return record
  match line.action {
    :remove => none
    :to_aisle(aisle) => Record { barcode: record.barcode, aisle, shelf: record.shelf }
    :to_shelf(aisle, shelf) => Record { barcode: record.barcode, aisle, shelf }
  }
}

pub spec fn takes_in(subject: Subject, record: Record) -> Bool {
  match subject {
    :item(barcode) => record.barcode == barcode
    :shelf(aisle, shelf) => record.aisle == aisle and record.shelf == shelf
    :aisle(aisle) => record.aisle == aisle
  }
}

pub spec fn is_present(records: [Record], subject: Subject) -> Bool {
  any record in records { takes_in(subject, record) }
}

// Only a `put` may name what isn't there.
pub spec fn is_typo(records: [Record], subject: Subject, line: Line) -> Bool {
  not is_present(records, subject) and not (subject is :item(_) and line.action is :to_shelf(_, _))
}

pub spec fn is_addition(plan: ResetPlan, records: [Record], record: Record) -> Bool {
  not is_present(records, :item(record.barcode))
    and plan.lines.get(:item(record.barcode)) is some(line)
    and line.action == :to_shelf(record.aisle, record.shelf)
}

// The plan calls for this change to a table of these records.
pub spec fn is_work(plan: ResetPlan, records: [Record], change: Change) -> Bool {
  match change {
    :add(record) => is_addition(plan, records, record)
    :move(record, _, _) | :remove(record) =>
      records.has(record) and change.after() == fate(plan, record) and change.after() != record
  }
}

pub spec fn has_each_item_once(changes: [Change]) -> Bool {
  changes.all_distinct(change => change.item().barcode)
}
