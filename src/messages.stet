// All that the commands say on standard error, and their exit codes. A function that reports a
// failure returns its code.
import io
import ./forms { Clash }
import ./layout { reserve }
import ./pages { Damage }
import ./record { Invalid }
import ./reset_plan { BadPlan, Mistake, Subject }
import ./survey { Survey }
import ./work_list { Typos }

pub const not_found: u8 = 1
const bad_input: u8 = 2
const io_failed: u8 = 3
const damaged: u8 = 4
const output_lost: u8 = 101  // The runtime gives the other commands this code.

// A work list couldn't be written.
pub data LostOutput { error: io.Error }

// A conversion was given up, since it couldn't name a place that it would have dropped.
pub data UnreportedClash {}

// Returns the work's exit code, or reports its failure and returns the code for that.
pub fn report_any_failure(
  work: fn() -> u8 fails Invalid | io.Error | Damage | Survey | Typos | LostOutput | UnreportedClash,
) -> u8 {
  work() catch e {
    match e {
      Invalid(invalid) => io.report(bad_input, "cuckoo: {invalid.message}")
      io.Error(error) => report_file_error(error)
      Damage(damage) => report_damage(damage)
      Survey(survey) => report_findings(survey)
      Typos(typos) => report_typos(typos)
      LostOutput(lost) =>
        io.report(output_lost, "cuckoo: the work list was lost, so nothing changed: {lost.error}")
      UnreportedClash(_) => output_lost  // It's standard error that can't be written.
    }
  }
}

pub fn report_missing(barcode: Str) -> u8 { io.report(not_found, "cuckoo: {barcode}: not found") }

pub fn report_empty_place() -> u8 { io.report(not_found, "cuckoo: nothing is there") }

pub fn report_bad_line(number: Int, mistake: LogLine) -> u8 {
  io.report(bad_input, "cuckoo: line {number}: {mistake}")
}

fn describe_mistake(mistake: Mistake) -> LogLine {
  match mistake {
    :malformed => "expected move, clear, put, delete or end, with the right number of words"
    :field(invalid) => invalid.message
    :repeated => "an earlier line is about the same barcode, shelf or aisle"
    :after_end => "nothing may follow end"
  }
}

pub fn report_bad_plan(bad: BadPlan) -> u8 {
  match bad {
    :line(number, mistake) => report_bad_line(number, describe_mistake(mistake))
    :no_end => io.report(bad_input, "cuckoo: the plan has no end, so it may have been cut short")
  }
}

fn describe_typo(subject: Subject) -> Text {
  match subject {
    :item(barcode) => "{record.text(barcode)}: not found"
    :shelf(aisle, shelf) => "nothing is in aisle {record.text(aisle)} on shelf {record.text(shelf)}"
    :aisle(aisle) => "nothing is in aisle {record.text(aisle)}"
  }
}

fn report_typos(typos: Typos) -> u8 {
  for (number, subject) in typos.lines {
    io.print_error("cuckoo: line {number}: {describe_typo(subject)}")
  }

  not_found
}

pub fn page_name(number: Int) -> Text {
  if number == reserve { "reserve" } else { "page {number}" }
}

fn describe_damage(damage: Damage) -> Text {
  match damage {
    :header => "the header is damaged, or the file isn't a table"
    :size => "the table's file has the wrong size"
    :shifted => "some pages aren't in their places"
    :page(number) => "{page_name(number)} is damaged"
    :repairable_page(number) => "{page_name(number)} is damaged, but the next write will repair it"
    :copies(barcode) => "the copies of {record.text(barcode)} disagree"
  }
}

fn report_damage(damage: Damage) -> u8 {
  io.print_error("cuckoo: {describe_damage(damage)}")
  damaged
}

fn report_file_error(error: io.Error) -> u8 { io.report(io_failed, "cuckoo: {error}") }

// Returns the highest exit code of what the survey found, which is 0 if all is well.
pub fn report_findings(survey: Survey) -> u8 {
  _ = report_clashes(survey.clashes)
  var exit_code: u8 = 0
  for error in survey.read_errors { exit_code = max(exit_code, report_file_error(error)) }
  for damage in survey.damage { exit_code = max(exit_code, report_damage(damage)) }
  exit_code
}

// The rest are notices about an older table, and not errors.

// Returns whether all of them were written.
pub fn report_clashes(clashes: [Clash]) -> Bool {
  for clash in clashes.sorted_by(each => each.kept.barcode) {
    line = "cuckoo: one item, two places: {clash.kept.line()} wins over {clash.dropped.line()}\n"
    if Stderr.write(line) is not :done { return false }
  }

  true
}

pub fn report_older_table() {
  io.print_error(
    "cuckoo: this older table finds a barcode only in the form that was saved,"
      + " until any write converts it, such as an empty load"
  )
}
