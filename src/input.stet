// The lines of standard input, for a command that acts on all of them or none.
//
// A file that's rewritten as it's read would give lines that nobody wrote, or seem to end early. So
// an input file has to stay as it was when the command began.
import io
import streams { LineReader, LineTooLong }
import system { Stdin }

pub type Input { lines: LineReader, source: Source }

// `began_as` is none for a pipe or a terminal.
type Source { began_as: io.Stat?, file: io.File? = none, at: Size = 0 }

pub fn Input.new() -> Input {
  began_as = if Stdin.stat_file() is :ok(stat) { some(stat) } else { none }
  Input { lines: LineReader.new(system.no_limit), source: Source { began_as } }
}

fn Source.next_chunk(edit self) -> List<u8>? {
  // Opening the file uses up standard input, so a command that fails earlier leaves it unread.
  if @began_as is not none and @file is none { @file = io.open_stdin() }
  file = @file else return io.read_stdin_chunk()
  chunk = file.next_at(edit @at)
  if file.stat() != @began_as { fail file.error(:changed) }
  chunk
}

// Returns none at the end of the input. A byte-order mark is dropped from the first line.
pub fn Input.read_line(edit self) -> List<u8>? {
  has_line = @lines.next(() => @source.next_chunk()) catch LineTooLong(_) {
    panic("a line has no limit")
  }

  if not has_line { return none }
  line = @lines.line()
  copy if @lines.number == 1 { line.strip_prefix("\u{feff}") else line } else { line }
}
