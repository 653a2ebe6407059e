// The command that drives the store.
import cli
import io
import system
import ./draft { Draft }
import ./file_model { are_readers_locked_out }
import ./forms { long_form }
import ./input { Input }
import ./layout { Layout, Slots, max_half, max_slots, reserve }
import ./messages { LostOutput, not_found, report_any_failure }
import ./pages { Damage, Step }
import ./record {
  Barcode, Invalid, Record, parse_aisle, parse_barcode, parse_shelf, parse_stored_barcode,
}
import ./reset_plan { BadPlan, Mistake, ResetPlan, Subject }
import ./store
import ./survey { Survey }
import ./table_file { TableFile }
import ./work_list { Change, Typos }

// Outside a draft, no command writes a block unless it has locked the readers out.
claim never uses io.File.write_at except [TableFile.write_synced, draft.begin, Draft.write]
claim before TableFile.write_synced(table, _, _) { are_readers_locked_out(table) }

// Every reader locks the table through one function, under which nothing is printed.
claim never uses io.File.lock except [store.without_writers, store.without_readers]

// Only a scan, which saves nothing, reads its input without making sure that it stays still.
claim never uses Stdin except [Input.new, Input.read_line, scan]

// Keeps the aisle and shelf of each barcode, in a cuckoo hash file in the folder DIR.
data Options { folder: cli.File, command: Command }

type Command =
  | create(Create)  // make an empty table
  | put(barcode: Text, aisle: Text, shelf: Text, Put)  // save where a barcode belongs
  | get(barcode: Text)  // print where a barcode belongs
  | scan  // answer each barcode on standard input as it comes
  | delete(barcode: Text)  // forget a barcode
  | load  // put each line of standard input, all or nothing
  | reset(Reset)  // carry out the plan on standard input, all or nothing, and print a work list
  | grow  // double the table, to empty the reserve
  | list(aisle: Text?, shelf: Text?)  // print every record, or those in one place, by barcode
  | check  // look for damage, and count the records

type PageCount = Int
  where 2 <= it <= 2 * max_half and it % 2 == 0, "must be an even number from 2 to 2147483648"

data Create {
  pages: PageCount = 16,     // bucket pages to start with
  slots: Slots = max_slots,  // records on a bucket page
  reserve: Slots = 16,       // records in the reserve
  max_moves: u8 = 2,         // the longest chain to search for
  seed: u64?,                // the hash's key, which is otherwise random
}

data Put {
  explain: Bool,  // print the page writes, in order
}

data Reset {
  preview: Bool,  // print the work list, but change nothing
}

Options is cli.Cli { folder as "DIR", command as "COMMAND" }
Create is cli.Cli { pages as "--pages N" }
Put is cli.Cli { explain as "-e --explain" }
Reset is cli.Cli

fn Create.layout(self) -> Layout {
  Layout {
    half: @pages / 2,
    slots: @slots,
    reserve_slots: @reserve,
    max_moves: @max_moves,
    seed: @seed else Random.bytes(8).load_le64(0),
  }
}

fn as_typed(argument: Str) -> List<u8> { system.raw_name_bytes(argument) }

// A chain may move short forms, in an older table that's too damaged to convert.
fn describe(step: Step) -> Text {
  var changes = List<Text>()
  if step.erase is some(barcode) { changes.push("erase {record.text(long_form(barcode))}") }
  if step.add is some(added) { changes.push("add {record.text(long_form(added.barcode))}") }
  "{messages.page_name(step.number)}: {changes.join(", ")}"
}

fn print_counts(layout: Layout, survey: Survey) {
  Console.print("records: {survey.records.size}")
  Console.print("duplicates: {survey.duplicates}")
  Console.print("pages: {layout.bucket_pages()} of {layout.slots.with_noun("slot", "slots")}")
  Console.print("reserve: {survey.waiting} of {layout.reserve_slots}")
  Console.print("max moves: {layout.max_moves}")
}

// The record's line, with its barcode in the form that was asked for.
fn line_as_asked(found: Record, barcode: Barcode) -> Text { Record { ..found, barcode }.line() }

fn get(folder: Path, barcode: Str) -> u8 {
  claim store.get.calls.size <= 1
  claim never uses files except [store.get]

  asked = parse_barcode(as_typed(barcode))
  lookup = store.get(folder, asked)
  if lookup.may_be_in_other_form { messages.report_older_table() }
  found = lookup.found else return messages.report_missing(barcode)
  Console.print(line_as_asked(found, asked))
  0
}

// Prints one line for each barcode, so that a scanner stays in step with its answers. It holds no
// lock while it prints or waits. Returns the highest exit code that a `get` would have had.
fn scan(folder: Path) -> u8 {
  claim never uses files except [answer, io.each_stdin_line]

  var exit_code: u8 = 0, has_given_notice = false
  io.each_stdin_line(line => {
    claim answer.calls.size <= 1

    barcode = line.trim()
    if barcode.is_empty() { return }
    exit_code =
      max(exit_code, report_any_failure(() => answer(folder, barcode, edit has_given_notice)))
  })

  exit_code
}

fn answer(folder: Path, barcode: [u8], edit has_given_notice: Bool) -> u8 {
  claim store.get.calls.size <= 1
  claim never uses files except [store.get]

  line = {
    asked = parse_barcode(barcode)
    lookup = store.get(folder, asked)
    if lookup.may_be_in_other_form and not has_given_notice {
      messages.report_older_table()
      has_given_notice = true
    }

    lookup.found.map(found => line_as_asked(found, asked))
  } catch e {
    Console.print("!")
    fail e
  }

  Console.print(line else "{barcode.utf8_lossy()} ?")
  if line is none { not_found } else { 0 }
}

fn load(folder: Path) -> u8 {
  // Nothing is saved until the input has ended, or after a failure to read it.
  claim before io.Folder.rename(_, _, _, _) {
    last Input.read_line returned none and Input.read_line never failed
  }

  var lines = Input(), line_number = 0
  store.load(folder, () => {
    while lines.read_line() is some(line) {
      line_number += 1
      if not line.trim().is_empty() { return some(Record.parse(line)) }
    }

    none
  }) catch Invalid(invalid) {
    return messages.report_bad_line(line_number, invalid.message)
  }

  0
}

const lines_per_write = 1024

// Unlike a print, this has written everything when it returns.
fn write_work_list(changes: [Change]) {
  claim if succeeds { io.write_stdout never failed }

  for batch in changes.chunks(lines_per_write) {
    lines = batch.map(change => "{change.line()}\n").join("")
    io.write_stdout(lines) catch error { fail LostOutput { error } }
  }
}

fn reset(folder: Path, is_preview: Bool) -> u8 {
  claim never uses files except [files.read, store.preview, store.reset]
  claim if is_preview { store.reset never called }

  // The table is only replaced once the very list that was applied to its copy has been written.
  claim before io.Folder.rename(_, _, _, _) {
    Draft.apply.calls.size == 1
      and any Draft.apply(_, _, applied) returned _ { write_work_list(applied) returned _ }
  }

  var lines = Input()
  plan = ResetPlan.read(() => lines.read_line()) catch BadPlan(bad) {
    return messages.report_bad_plan(bad)
  }

  if is_preview {
    write_work_list(store.preview(folder, plan))
  } else {
    store.reset(folder, plan, changes => write_work_list(changes))
  }

  0
}

fn list(folder: Path, aisle: Text?, shelf: Text?) -> u8 {
  only_aisle = aisle.map(label => parse_aisle(as_typed(label)))
  only_shelf = shelf.map(label => parse_shelf(as_typed(label)))
  var survey = store.survey_remains(folder)
  if only_aisle is some(label) { survey.records.retain(found => found.aisle == label) }
  if only_shelf is some(label) { survey.records.retain(found => found.shelf == label) }
  for found in survey.records { Console.print(found.line()) }

  // Damage may hide what's there, so it never passes for an empty place.
  exit_code = messages.report_findings(survey)
  if exit_code == 0 and aisle is not none and survey.records.is_empty() {
    return messages.report_empty_place()
  }

  exit_code
}

fn run(folder: Path, command: Command) -> u8 {
  match command {
    :create(options) => store.create(folder, options.layout())
    :put(barcode, aisle, shelf, options) => {
      placement = store.put(folder, Record(as_typed(barcode), as_typed(aisle), as_typed(shelf)))
      if options.explain {
        if placement.grown_to is some(pages) { Console.print("grew to {pages} pages") }
        for step in placement.steps { Console.print(describe(step)) }
      }
    }
    :get(barcode) => return get(folder, barcode)
    :delete(barcode) => {
      was_there = store.delete(folder, parse_stored_barcode(as_typed(barcode)))
      if not was_there { return messages.report_missing(barcode) }
    }
    :scan => return scan(folder)
    :load => return load(folder)
    :reset(options) => return reset(folder, options.preview)
    :grow => store.grow(folder)
    :list(aisle, shelf) => return list(folder, aisle, shelf)
    :check => {
      (layout, survey) = store.survey_strictly(folder)
      print_counts(layout, survey)
      if layout.has_short_forms { messages.report_older_table() }
      return messages.report_findings(survey)
    }
  }

  0
}

fn main() -> u8 {
  options = cli.read<Options>("cuckoo") catch e { return cli.report(e) }
  report_any_failure(() => run(options.folder.path(), options.command))
}
