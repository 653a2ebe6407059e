// What each command does, and what it prints on standard output. Each returns its exit code, or
// fails with something that `report_any_failure` puts into words.
import io
import system
import ./draft { Draft }
import ./forms { long_form }
import ./input { Input }
import ./layout { Layout }
import ./messages { LostOutput, not_found, report_any_failure }
import ./pages { Step }
import ./record { Invalid, Record, parse_aisle, parse_barcode, parse_shelf, parse_stored_barcode }
import ./reset_plan { BadPlan, ResetPlan }
import ./store
import ./work_list { Change }

fn as_typed(argument: Str) -> List<u8> { system.raw_name_bytes(argument) }

pub fn create(folder: Path, layout: Layout) -> u8 {
  store.create(folder, layout)
  0
}

// A chain may move short forms, in an older table that's too damaged to convert.
fn explain_step(step: Step) -> Text {
  var changes = List<Text>()
  if step.erase is some(barcode) { changes.push("erase {record.text(long_form(barcode))}") }
  if step.add is some(added) { changes.push("add {record.text(long_form(added.barcode))}") }
  "{messages.page_name(step.number)}: {changes.join(", ")}"
}

pub fn put(folder: Path, barcode: Str, aisle: Str, shelf: Str, should_explain: Bool) -> u8 {
  placement = store.put(folder, Record(as_typed(barcode), as_typed(aisle), as_typed(shelf)))
  if should_explain {
    if placement.grown_to is some(pages) { Console.print("grew to {pages} pages") }
    for step in placement.steps { Console.print(explain_step(step)) }
  }

  0
}

// The record's line, with its barcode in the form that was asked for. After a miss in an older
// table, it gives the notice about that, unless this run already has.
fn find_line(folder: Path, barcode: [u8], edit has_given_notice: Bool) -> Text? {
  asked = parse_barcode(barcode)
  lookup = store.get(folder, asked)
  if lookup.may_be_in_other_form and not has_given_notice {
    messages.report_older_table()
    has_given_notice = true
  }

  lookup.found.map(found => Record { ..found, barcode: asked }.line())
}

pub fn get(folder: Path, barcode: Str) -> u8 {
  claim store.get.calls.size <= 1
  claim never uses files except [store.get]

  var has_given_notice = false
  found = find_line(folder, as_typed(barcode), edit has_given_notice)
  line = found else return messages.report_missing(barcode)
  Console.print(line)
  0
}

// Prints one line for each barcode, so that a scanner stays in step with its answers. It holds no
// lock while it prints or waits. Returns the highest exit code that a `get` would have had.
pub fn scan(folder: Path) -> u8 {
  claim never uses files except [print_scan_answer, io.each_stdin_line]

  var exit_code: u8 = 0, has_given_notice = false
  io.each_stdin_line(line => {
    claim print_scan_answer.calls.size <= 1

    barcode = line.trim()
    if barcode.is_empty() { return }
    code = report_any_failure(() => print_scan_answer(folder, barcode, edit has_given_notice))
    exit_code = max(exit_code, code)
  })

  exit_code
}

// Prints the record, `BARCODE ?` if there's none, or `!` if the lookup fails.
fn print_scan_answer(folder: Path, barcode: [u8], edit has_given_notice: Bool) -> u8 {
  claim store.get.calls.size <= 1
  claim never uses files except [store.get]

  line = find_line(folder, barcode, edit has_given_notice) catch e {
    Console.print("!")
    fail e
  }

  Console.print(line else "{barcode.utf8_lossy()} ?")
  if line is none { not_found } else { 0 }
}

pub fn delete(folder: Path, barcode: Str) -> u8 {
  was_there = store.delete(folder, parse_stored_barcode(as_typed(barcode)))
  if was_there { 0 } else { messages.report_missing(barcode) }
}

pub fn load(folder: Path) -> u8 {
  // Nothing is saved until the input has ended, or after a failure to read it.
  claim before io.Folder.rename(_, _, _, _) {
    last Input.read_line returned none and Input.read_line never failed
  }

  var lines = Input(), line_number = 0
  store.load(folder, () => {
    while lines.read_line() is some(line) {
      line_number += 1
      if not line.trim().is_empty() { return some(Record.parse(line)) }
    }

    none
  }) catch Invalid(invalid) {
    return messages.report_bad_line(line_number, invalid.message)
  }

  0
}

const lines_per_write = 1024

// Unlike a print, this has written everything when it returns.
fn write_work_list(changes: [Change]) {
  claim if succeeds { io.write_stdout never failed }

  for batch in changes.chunks(lines_per_write) {
    lines = batch.map(change => "{change.line()}\n").join("")
    io.write_stdout(lines) catch error { fail LostOutput { error } }
  }
}

pub fn reset(folder: Path, is_preview: Bool) -> u8 {
  claim never uses files except [files.read, store.preview, store.reset]
  claim if is_preview { store.reset never called }

  // The table is only replaced once the very list that was applied to its copy has been written.
  claim before io.Folder.rename(_, _, _, _) {
    Draft.apply.calls.size == 1
      and any Draft.apply(_, _, applied) returned _ { write_work_list(applied) returned _ }
  }

  var lines = Input()
  plan = ResetPlan.read(() => lines.read_line()) catch BadPlan(bad) {
    return messages.report_bad_plan(bad)
  }

  if is_preview {
    write_work_list(store.preview(folder, plan))
  } else {
    store.reset(folder, plan, changes => write_work_list(changes))
  }

  0
}

pub fn grow(folder: Path) -> u8 {
  store.grow(folder)
  0
}

pub fn list(folder: Path, aisle: Text?, shelf: Text?) -> u8 {
  only_aisle = aisle.map(label => parse_aisle(as_typed(label)))
  only_shelf = shelf.map(label => parse_shelf(as_typed(label)))
  var survey = store.survey_remains(folder)
  if only_aisle is some(label) { survey.records.retain(found => found.aisle == label) }
  if only_shelf is some(label) { survey.records.retain(found => found.shelf == label) }
  for found in survey.records { Console.print(found.line()) }

  // Damage may hide what's there, so it never passes for an empty place.
  exit_code = messages.report_findings(survey)
  if exit_code == 0 and aisle is not none and survey.records.is_empty() {
    return messages.report_empty_place()
  }

  exit_code
}

pub fn check(folder: Path) -> u8 {
  (layout, survey) = store.survey_strictly(folder)
  Console.print("records: {survey.records.size}")
  Console.print("duplicates: {survey.duplicates}")
  Console.print("pages: {layout.bucket_pages()} of {layout.slots.with_noun("slot", "slots")}")
  Console.print("reserve: {survey.waiting} of {layout.reserve_slots}")
  Console.print("max moves: {layout.max_moves}")
  if layout.has_short_forms { messages.report_older_table() }
  messages.report_findings(survey)
}
