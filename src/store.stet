// A table in a folder, which several processes may share.
//
// Writers take turns by a lock on the folder. They lock the table's file only while they change its
// pages, and readers share that lock, so that a record can't move past a lookup.
//
// A writer opens the folder once, and names its files only through that. So it stays in the folder
// that it has locked, even if another is moved into its place.
import io
import ./blocks { block_bytes }
import ./cuckoo
import ./draft { Draft, table_name }
import ./file_model { Saved, is_lookup_read, spare_start }
import ./forms { Clash, in_long_form, is_short_form, long_form, short_form }
import ./forms_model { is_same_item }
import ./layout { Layout }
import ./messages { UnreportedClash }
import ./model { says }
import ./pages { Damage, Pages, Step }
import ./record { Barcode, Record }
import ./reset_plan { ResetPlan }
import ./survey { Survey }
import ./table_file { Remains, Strict, TableFile, file_size, read_header }
import ./work_list { Change, work_list }

fn table_path(folder: Path) -> Path { "{folder}/{table_name}" }

// Builds a draft, and puts it in place of the table that `replacing` describes. If that fails,
// perhaps on a full disk, the draft's space is freed.
fn rebuild<E>(folder: io.Folder, replacing: io.Stat?, build: fn() -> Draft fails E) -> TableFile {
  build().publish(folder, replacing) catch e {
    draft.discard(folder) catch _ {}  // The next writer tries again.
    fail e
  }
}

pub fn create(path: Path, layout: Layout) {
  folder = io.Folder.open_or_create(path)
  _turn = folder.lock()
  if folder.exists(table_name) { fail folder.error(table_name, :exists) }
  _ = rebuild(folder, replacing: none, () => Draft.empty(folder, layout))
}

// No page changes while `read` runs. It can't print, since output that nobody reads would then keep
// the writers out.
fn without_writers<T: Owned, E>(take file: io.File, read: fn(take io.File) -> T fails E) -> T {
  claim never uses Console
  claim never uses Stdout
  claim never uses Stderr
  claim never uses Log except [io.File.lock]

  file.lock(shared: true)
  read(file)
}

// After a miss in an older table, the item may still be there in its other form.
pub data Lookup { found: Record?, may_be_in_other_form: Bool }

pub fn get(folder: Path, barcode: Barcode) -> Lookup {
  // Of the file, it reads the header, the barcode's two pages and the reserve, each at most once.
  // It only reads the spare in place of one of those pages that isn't whole or can't be read.
  claim never uses files except [io.open, io.File.lock, io.File.size, io.File.read_exact]
  claim before io.File.read_exact(_, offset, size) {
    size == block_bytes and is_lookup_read(barcode, offset)
  }

  claim io.File.read_exact.calls.size - io.File.read_exact(at: spare_start).calls.size <= 4

  // It reads nothing until it has the lock.
  claim before io.File.read_exact(_, _, _) { io.File.lock returned _ }

  // It gives the answer of the table that the file holds, even if some of the file is damaged.
  claim every saved: Saved {
    if succeeds
        and io.holds(table_path(folder).display(), saved.contents)
        and saved.is_valid()
        and saved.has_right_spare() {
      says(saved.layout, saved.table, saved.layout.key(barcode), result.found)
    }
  }

  // It doesn't report damage that isn't there.
  claim every saved: Saved {
    if io.holds(table_path(folder).display(), saved.contents) and saved.is_whole() {
      never fails Damage(_)
    }
  }

  without_writers(io.open(table_path(folder)), file => {
    table = TableFile.open(file)
    found = with Pages = table { cuckoo.lookup(table.layout, table.layout.key(barcode)) }
    Lookup {
      found,
      may_be_in_other_form: found is none
        and table.layout.has_short_forms
        and short_form(barcode) is not none,
    }
  })
}

// There are three ways to read a whole table, which differ in what they do about damage.

// For `list`. It carries on past any damage, even to the header, and so finds the records of every
// whole page. A page that the spare stands in for isn't reported.
pub fn survey_remains(folder: Path) -> Survey {
  without_writers(io.open(table_path(folder)), file => {
    var found = Survey {}
    layout = found.attempt(() => read_header(file))
    if layout is some(known) and file.size() != file_size(known) { found.damage.push(:size) }
    remains = Remains.open(file, layout)
    if remains.has_shifted() { found.damage.push(:shifted) }
    with Pages = remains { found.read_pages(layout, remains.page_numbers()) }
    found
  })
}

// For `check`. It fails at a damaged header or a wrong size, and reports each damaged page, even
// one that the spare stands in for.
pub fn survey_strictly(folder: Path) -> (Layout, Survey) {
  without_writers(io.open(table_path(folder)), file => {
    table = TableFile.open(file)
    repairable = table.repairable_page()
    var found = with Pages = Strict { table, repairable } { survey.survey(table.layout) }
    if repairable is some(number) { found.damage.push(:repairable_page(number)) }
    (table.layout, found)
  })
}

// For a reset and its preview. The spare may stand in for a page, but if any other can't be read,
// it fails with the survey, since that page might hide an item.
fn survey_or_fail(table: TableFile) -> Survey {
  found = with Pages = table { survey.survey(table.layout) }
  if not found.damage.is_empty() or not found.read_errors.is_empty() { fail found }
  found
}

// One turn at changing the table. Each method has made its change durable when it returns.
type Writer { folder: io.Folder, turn: io.Lock, table: TableFile }

fn Writer.open(path: Path) -> Writer {
  folder = io.Folder.open_to_edit(path)
  turn = folder.lock()
  table = TableFile.open(folder.open_to_write(table_name, create: false))
  draft.discard(folder)

  // The last writer may have been killed between publishing this file and syncing its name.
  folder.sync()
  without_readers(table, () => table.recover())
  Writer { folder, turn, table }
}

fn without_readers<E>(table: TableFile, write: fn() fails E) {
  table.file.lock()
  write()
  table.file.unlock()
}

fn Writer.plan_put(self, record: Record) -> List<Step>? {
  with Pages = @table { cuckoo.plan_put(@table.layout, record) }
}

fn Writer.plan_delete(self, barcode: Barcode) -> List<Step> {
  with Pages = @table { cuckoo.plan_delete(@table.layout, barcode) }
}

fn Writer.run(self, steps: [Step]) { without_readers(@table, () => @table.run(steps)) }

// Lookups carry on in the old file meanwhile, since it doesn't change.
fn Writer.grow(edit self) {
  claim if succeeds {
    @table.layout.has_short_forms == old @table.layout.has_short_forms
  }

  @table = rebuild(@folder, @table.file.stat(), () => Draft.doubled(@folder, @table))
}

// A draft with the table's items. If that's an older table, this converts it, and names the places
// that it drops while they're still there.
fn Writer.draft(self) -> Draft {
  claim if succeeds { not result.has_short_forms() }

  if not @table.layout.has_short_forms { return Draft.copy_of(@folder, @table) }
  var clashes = Set<Clash>()
  converted = Draft.converted(@folder, @table, edit clashes)
  if not messages.report_clashes(clashes.keys()) { fail UnreportedClash {} }
  converted
}

fn Writer.convert(edit self) {
  claim if succeeds { not @table.layout.has_short_forms }

  if not @table.layout.has_short_forms { return }
  @table = rebuild(@folder, @table.file.stat(), () => @draft())
}

// Converts an older table before a put or a delete, or returns the damage that prevents it.
//
// Converting reads every page, and damage to other barcodes' pages shouldn't stop a change. So the
// change is then made in place, unless it may involve both forms of its item. Those would take two
// changes, and a kill between them could bring out an old shelf, so the command fails with the
// damage. The next two functions apply that rule to a put and to a delete.
fn Writer.convert_unless_damaged(edit self) -> Damage? {
  claim if succeeds { (result is not none) == @table.layout.has_short_forms }

  @convert() catch Damage(damage) { return damage }
  none
}

// A put doesn't look for the item's other form, so it's refused if there could be one.
fn can_put_unconverted(barcode: Barcode) -> Bool { short_form(barcode) is none }

// A delete looks for both forms, and erases the one that's saved. Returns none if both are.
fn Writer.plan_delete_unconverted(self, barcode: Barcode) -> List<Step>? {
  long_steps = @plan_delete(long_form(barcode))
  short = short_form(barcode) else return long_steps
  short_steps = @plan_delete(short)
  if long_steps.is_empty() { return short_steps }
  if short_steps.is_empty() { long_steps } else { none }
}

// What a put did: the number of pages that the table grew to, if it had to, and then the writes.
pub data Placement { grown_to: Size?, steps: List<Step> }

pub fn put(folder: Path, record: Record) -> Placement {
  claim before Writer.plan_put(planner, planned) {
    planned == Record { ..record, barcode: long_form(record.barcode) }
      and (not planner.table.layout.has_short_forms or short_form(record.barcode) is none)
  }

  var writer = Writer.open(folder)
  pages_before = writer.table.layout.bucket_pages()
  if writer.convert_unless_damaged() is some(damage) and not can_put_unconverted(record.barcode) {
    fail damage
  }

  loop {
    if writer.plan_put(in_long_form(record)) is some(steps) {
      writer.run(steps)
      pages = writer.table.layout.bucket_pages()
      return Placement { grown_to: if pages > pages_before { pages } else { none }, steps }
    }

    writer.grow()
  }
}

// Returns whether the table had the barcode.
pub fn delete(folder: Path, barcode: Barcode) -> Bool {
  claim before cuckoo.plan_delete(layout, erased) {
    erased == long_form(barcode) or (layout.has_short_forms and is_same_item(barcode, erased))
  }

  // It erases each form of the item that the table may have, and does so by a single plan.
  claim before Writer.run(eraser, steps) {
    every form: Barcode {
      if is_same_item(barcode, form) and eraser.table.layout.key(form) == form {
        any Writer.plan_delete(_, erased) returned plan {
          erased == form and (plan.is_empty() or plan == steps)
        }
      }
    }
  }

  var writer = Writer.open(folder)
  steps = match writer.convert_unless_damaged() {
    none => writer.plan_delete(long_form(barcode))
    some(damage) => writer.plan_delete_unconverted(barcode) else fail damage
  }

  writer.run(steps)
  not steps.is_empty()
}

pub fn grow(folder: Path) {
  var writer = Writer.open(folder)
  writer.convert()
  writer.grow()
}

// Puts each record that `next` gives, all or nothing. It works on a copy of the table, so lookups
// carry on meanwhile, and it doesn't sync for each record.
pub fn load<E>(folder: Path, next: fn() -> Record? fails E) {
  claim before Draft.put(target, _, record) {
    not target.has_short_forms() and not is_short_form(record.barcode)
  }

  writer = Writer.open(folder)
  _ = rebuild(writer.folder, writer.table.file.stat(), () => {
    var staged = writer.draft()
    while next() is some(record) { staged.put(writer.folder, in_long_form(record)) }
    staged
  })
}

// Carries out the plan on a copy of the table, as a load does. The copy only takes the table's
// place once `announce` has accepted the work list.
pub fn reset<E>(folder: Path, plan: ResetPlan, announce: fn([Change]) fails E) {
  // Once it has settled what the last writer left, it only changes the table by one rename.
  claim never uses files except [
    files.read,
    Writer.open,
    draft.begin,
    draft.discard,
    Draft.write,
    io.File.sync,
    io.Folder.rename,
  ]
  claim io.Folder.rename.calls.size <= 1

  writer = Writer.open(folder)
  replacing = writer.table.file.stat()
  changes = work_list(plan, survey_or_fail(writer.table).records)

  // With no changes there's nothing to write, except that an older table still has to be converted.
  // A `put` line may name an item that's already in its place, but saved in its other form. That's
  // no change, yet a lookup of the line's barcode would miss until the table is converted.
  if changes.is_empty() and not writer.table.layout.has_short_forms { return }
  _ = rebuild(writer.folder, replacing, () => {
    var staged = writer.draft()

    // Additions come last, so they can have the slots that removals free.
    staged.apply(writer.folder, changes)

    // A full disk may only show at the sync, and should refuse the reset before any work is listed.
    staged.prepare(writer.folder, replacing)
    announce(changes)
    staged
  })
}

// The work list that `reset` would announce. It only reads, so it leaves recovery to the next
// writer.
pub fn preview(folder: Path, plan: ResetPlan) -> List<Change> {
  claim never uses files except [files.read, io.File.lock]

  // Opened through its folder, as by a writer, a table that's a link is refused here too.
  file = io.Folder.open_to_read(folder).open(table_name)
  found = without_writers(file, locked => survey_or_fail(TableFile.open(locked)))
  changes = work_list(plan, found.records)
  _ = messages.report_clashes(found.clashes)
  changes
}
