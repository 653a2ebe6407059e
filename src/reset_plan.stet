// The plan that `reset` reads, and where it sends each item.
import ./forms { is_short_form, long_form }
import ./record {
  Barcode, Invalid, Label, Record, parse_aisle, parse_barcode, parse_shelf, parse_stored_barcode,
}
import ./reset_model { fate }

// What a line speaks of, in the table as it was before the reset.
pub type Subject = item(Barcode) | shelf(Label, Label) | aisle(Label)

pub type Action = remove | to_aisle(Label) | to_shelf(Label, Label)
pub data Line { number: Int, action: Action }
pub data ResetPlan { lines: Map<Subject, Line> }

pub type BadPlan = line(Int, Mistake) | no_end
pub type Mistake = malformed | field(Invalid) | repeated | after_end

fn item_subject(barcode: Barcode) -> Subject { :item(long_form(barcode)) }

fn aisle_subject(aisle: [u8]) -> Subject { :aisle(parse_aisle(aisle)) }

fn shelf_subject(aisle: [u8], shelf: [u8]) -> Subject {
  :shelf(parse_aisle(aisle), parse_shelf(shelf))
}

fn to_shelf(aisle: [u8], shelf: [u8]) -> Action {
  :to_shelf(parse_aisle(aisle), parse_shelf(shelf))
}

// Reads any line but `end`.
fn parse_line(line: [u8]) -> (Subject, Action) {
  match line.words().list() {
    ["move", aisle, new_aisle] => (aisle_subject(aisle), :to_aisle(parse_aisle(new_aisle)))
    ["move", aisle, shelf, new_aisle, new_shelf] =>
      (shelf_subject(aisle, shelf), to_shelf(new_aisle, new_shelf))
    ["clear", aisle] => (aisle_subject(aisle), :remove)
    ["clear", aisle, shelf] => (shelf_subject(aisle, shelf), :remove)
    ["put", barcode, aisle, shelf] => (item_subject(parse_barcode(barcode)), to_shelf(aisle, shelf))
    ["delete", barcode] => (item_subject(parse_stored_barcode(barcode)), :remove)
    else => fail Mistake.malformed
  }
}

// Reads to the end of the input, or fails at the first bad line.
pub fn ResetPlan.read<E>(next_line: fn() -> List<u8>? fails E) -> ResetPlan {
  // So a plan can't have a line for each form, or one that misses its item in the table.
  claim every barcode: Barcode {
    if succeeds and result.lines.has(:item(barcode)) { not is_short_form(barcode) }
  }

  var lines = Map<Subject, Line>(), number = 0, has_ended = false
  while next_line() is some(untrimmed) {
    number += 1
    line = untrimmed.trim()
    if line.is_empty() { continue }
    if has_ended { fail BadPlan.line(number, :after_end) }
    if line == "end".bytes {
      has_ended = true
      continue
    }

    (subject, action) = parse_line(line) catch e {
      match e {
        Invalid(invalid) => fail BadPlan.line(number, :field(invalid))
        Mistake(mistake) => fail BadPlan.line(number, mistake)
      }
    }

    if lines.has(subject) { fail BadPlan.line(number, :repeated) }
    lines[subject] = Line { number, action }
  }

  if not has_ended { fail BadPlan.no_end }
  ResetPlan { lines }
}

// The subjects that take in this record, from the narrowest to the widest.
pub fn subjects_of(record: Record) -> [Subject; 3] {
  [:item(record.barcode), :shelf(record.aisle, record.shelf), :aisle(record.aisle)]
}

// What a record of the table becomes, which is none if it's removed.
pub fn ResetPlan.outcome(self, record: Record) -> Record? {
  claim result == fate(self, record)

  for subject in subjects_of(record) {
    line = @lines.get(subject) else continue
    return match line.action {
      :remove => none
      :to_aisle(aisle) => Record { ..record, aisle }
      :to_shelf(aisle, shelf) => Record { ..record, aisle, shelf }
    }
  }

  record
}
