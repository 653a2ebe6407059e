// What a reset changes. The same list is printed for the stockers and applied to the table.
import ./record { Barcode, Label, Record, text, word }
import ./reset_model { has_each_item_once, is_addition, is_present, is_typo, is_work, takes_in }
import ./reset_plan { ResetPlan, Subject, subjects_of }

pub type Change = move(Record, aisle: Label, shelf: Label) | remove(Record) | add(Record)

// The lines that name an empty place or an absent barcode, with their numbers.
pub data Typos { lines: List<(Int, Subject)> }

// The item where a stocker has to go first: at its old place, or at its new one if it's added.
pub fn Change.item(self) -> Record {
  match self {
    :move(record, _, _) | :remove(record) | :add(record) => record
  }
}

pub fn Change.after(self) -> Record? {
  match self {
    :move(record, aisle, shelf) => Record { ..record, aisle, shelf }
    :remove(_) => none
    :add(record) => record
  }
}

pub fn Change.line(self) -> Text {
  item = @item()
  (barcode, place) = (text(item.barcode), "{text(item.aisle)} {text(item.shelf)}")
  match self {
    :move(_, aisle, shelf) => "move {barcode} from {place} to {text(aisle)} {text(shelf)}"
    :remove(_) => "remove {barcode} from {place}"
    :add(_) => "add {barcode} to {place}"
  }
}

// Sorts a label of digits by its value, and before any other, since 16 digits are below Int's
// limit.
fn rank(label: Label) -> Int { word(label).parse_digits(10) else Int.max_value() }

fn Change.order(self) -> (Bool, Int, Label, Int, Label, Barcode) {
  item = @item()
  (self is :add(_), rank(item.aisle), item.aisle, rank(item.shelf), item.shelf, item.barcode)
}

// `records` are all of the table's, with no duplicates.
pub fn work_list(plan: ResetPlan, records: [Record]) -> List<Change> {
  claim if succeeds {
    every change: Change { result.has(change) == is_work(plan, records, change) }
  }

  claim if succeeds and records.all_distinct(record => record.barcode) {
    has_each_item_once(result)
  }

  claim fails == any subject, line in plan.lines { is_typo(records, subject, line) }

  // No item is lost unless a line clears its place or deletes it.
  claim every record: Record {
    if succeeds and result.has(:remove(record)) {
      any subject, line in plan.lines { takes_in(subject, record) and line.action == :remove }
    }
  }

  var changes = additions(plan, records)
  for done, record in records {
    invariant every change: Change {
      changes.has(change)
        == (is_work(plan, records, change)
          and (change is :add(_) or records[..done].has(change.item())))
    }

    invariant if records.all_distinct(each => each.barcode) { has_each_item_once(changes) }

    match plan.outcome(record) {
      none => changes.push(:remove(record))
      some(moved) => if moved != record { changes.push(:move(record, moved.aisle, moved.shelf)) }
    }
  }

  changes.sort_by(change => change.order())
  changes
}

// A line that matches no record adds one if it's a `put`, and is otherwise a typo.
fn additions(plan: ResetPlan, records: [Record]) -> List<Change> {
  claim if succeeds {
    every change: Change {
      result.has(change) == (change is :add(record) and is_addition(plan, records, record))
    }
  }

  claim if succeeds { has_each_item_once(result) }
  claim fails == any subject, line in plan.lines { is_typo(records, subject, line) }

  matched = matched_subjects(plan, records)
  var changes = List<Change>(), typos = List<(Int, Subject)>()
  for subject, line in plan.lines {
    invariant has_each_item_once(changes)
    invariant every change: Change {
      changes.has(change)
        == (change is :add(record)
          and is_addition(plan, records, record)
          and not _rest.has(:item(record.barcode)))
    }

    if matched.has(subject) { continue }
    if subject is :item(barcode) and line.action is :to_shelf(aisle, shelf) {
      changes.push(:add(Record { barcode, aisle, shelf }))
    } else {
      typos.push((line.number, subject))
    }
  }

  if not typos.is_empty() { fail Typos { lines: typos } }
  changes
}

// The plan's subjects that take in some record, even one that follows a narrower line.
fn matched_subjects(plan: ResetPlan, records: [Record]) -> Set<Subject> {
  claim every subject: Subject {
    result.has(subject) == (plan.lines.has(subject) and is_present(records, subject))
  }

  var matched = Set<Subject>()
  for record in records {
    for subject in subjects_of(record) {
      if plan.lines.has(subject) { _ = matched.add(subject) }
    }
  }

  matched
}
