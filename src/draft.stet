// A whole new table that's built beside the real one, and then takes its name. Nobody reads a
// draft, so its page writes need no protection.
import io
import ./cuckoo
import ./forms { Clash, in_long_form, is_short_form, long_form }
import ./layout { Layout, reserve }
import ./model {
  has_same_records, is_in_bucket, is_safe_plan, is_sound, is_update, page_of, stores,
}
import ./pages { Page, Pages, Step, read_page }
import ./proofs/growth { are_split, can_add, halves_are_homes, splitting_keeps_records }
import ./record { Barcode, Record }
import ./reset_model { has_each_item_once }
import ./table_file { TableFile }
import ./work_list { Change }

pub const table_name = "table"
const draft_name = "table.draft"

// `pages` is what has been written to the file, which only claims use.
pub type Draft { table: TableFile, pages: ProofOnly<List<Page>> = proof_only([]) }

spec fn Draft.is_sound(self) -> Bool { is_sound(@table.layout, @pages) }

spec fn Draft.has(self, record: Record) -> Bool { stores(@table.layout, @pages, record) }

pub spec fn Draft.has_short_forms(self) -> Bool { @table.layout.has_short_forms }

// Each read of a draft has given the page that was last written there.
spec fn drafts_read_back() -> Bool {
  every Draft.page(draft, number) returned page { page == page_of(draft.pages, number) }
}

fn Draft.page(self, number: Size) -> Page { @table.page(number) }

Draft is Pages {
  fn read(self, number: Size) -> Page { @page(number) }
}

// Replaces a page, or adds the next one.
fn Draft.write(edit self, number: Size, page: Page) {
  claim TableFile.write_unprotected.calls.size == 1
  claim if succeeds { TableFile.write_unprotected(_, number, page) returned _ }

  @table.write_unprotected(number, page)
  @pages = proof_only(with_page(@pages, number, page))
}

spec fn with_page(table: [Page], number: Int, page: [Record]) -> [Page] {
  if 0 <= number < table.size { return table.with_item_at(number, page) }
  if number == table.size { table + [page] } else { table }
}

pub fn discard(folder: io.Folder) { folder.remove(draft_name, durable: false) }

// An earlier draft loses its name, though whoever has it open can still read it.
fn begin(folder: io.Folder, layout: Layout) -> Draft {
  discard(folder)
  file = folder.create_new(draft_name, replacing: table_name)
  Draft { table: TableFile.begin(file, layout) }
}

pub fn Draft.empty(folder: io.Folder, layout: Layout) -> Draft {
  claim if succeeds {
    result.is_sound() and every page in result.pages { page.size == 0 }
  }

  var draft = begin(folder, layout)
  for number in 0..=layout.bucket_pages() {
    invariant draft.table.layout == layout and draft.pages.size == number
    invariant every page in draft.pages { page.size == 0 }

    draft.write(number, [])
  }

  draft
}

// Reads of the table that a draft is made from go through this, so that claims can tell them apart.
fn source_page(source: TableFile, number: Size) -> Page { source.page(number) }

// Every page that has been read from the source was this table's.
spec fn source_holds(table: [Page]) -> Bool {
  every source_page(_, number) returned page { page == page_of(table, number) }
}

pub fn Draft.copy_of(folder: io.Folder, source: TableFile) -> Draft {
  claim if succeeds { result.has_short_forms() == source.layout.has_short_forms }
  claim never uses files except [begin, source_page, Draft.write]
  claim before source_page(from, _) { from.file.name == source.file.name }
  claim every table: List<Page> {
    if succeeds and source_holds(table) and is_sound(source.layout, table) {
      result.table.layout == source.layout and result.pages == table
    }
  }

  claim if succeeds { source_page never failed }

  var draft = begin(folder, source.layout)
  for number in 0..=source.layout.bucket_pages() {
    invariant draft.table.layout == source.layout and draft.pages.size == number
    invariant every table: List<Page> {
      if source_holds(table) {
        every done, page in draft.pages { page == page_of(table, done) }
      }
    }

    draft.write(number, source_page(source, number))
  }

  draft
}

// A table with the records of `source` on twice as many pages. It holds one page in memory at a
// time. The records that were waiting in the reserve are placed afresh.
pub fn Draft.doubled(folder: io.Folder, source: TableFile) -> Draft {
  claim never uses files except [begin, source_page, Draft.page, Draft.write]
  claim before source_page(from, _) { from.file.name == source.file.name }
  claim if succeeds {
    result.table.layout == Layout { ..source.layout, half: 2 * source.layout.half }
  }

  claim if succeeds { source_page never failed }
  claim every table: List<Page> {
    if succeeds and source_holds(table) and drafts_read_back() and is_sound(source.layout, table) {
      result.is_sound()
        and has_same_records(source.layout, table, result.table.layout, result.pages)
    }
  }

  // It never takes a sound table for a damaged one, and never runs out of room.
  claim every table: List<Page> {
    if source_holds(table) and is_sound(source.layout, table) { cuckoo.split never failed }
  }

  claim before out_of_room() {
    every table: List<Page> {
      not (source_holds(table) and drafts_read_back() and is_sound(source.layout, table))
    }
  }

  larger = source.layout.doubled() else fail source.file.error(:too_large)
  var draft = begin(folder, larger)
  draft.write_split(source)
  draft.place_afresh(source_page(source, reserve))
  draft
}

// Writes an empty reserve, and two pages for each bucket page of the source.
fn Draft.write_split(edit self, source: TableFile) {
  proved require source.layout.doubled() == @table.layout and @pages.size == 0
  claim @table.layout == old @table.layout
  claim every table: List<Page> {
    if succeeds and source_holds(table) and is_sound(source.layout, table) {
      @is_sound() and page_of(@pages, reserve).size == 0 and every record: Record {
        stores(@table.layout, @pages, record) == is_in_bucket(source.layout, table, record)
      }
    }
  }

  claim every table: List<Page> {
    if source_holds(table) and is_sound(source.layout, table) { cuckoo.split never failed }
  }

  @write(reserve, [])
  for number in 1..source.layout.bucket_pages() + 1 {
    invariant @table.layout == old @table.layout and @pages.size == 2 * number - 1
    invariant page_of(@pages, reserve).size == 0
    invariant every table: List<Page> {
      if source_holds(table) { are_split(@table.layout, table, @pages, number - 1) }
    }

    proof halves_are_homes(source.layout, @table.layout, number)
    (low, high) = cuckoo.split(@table.layout, number, source_page(source, number))
    @write(2 * number - 1, low)
    @write(2 * number, high)
  }

  prove every table: List<Page> {
    if source_holds(table) and is_sound(source.layout, table) {
      @is_sound() and every record: Record {
        stores(@table.layout, @pages, record) == is_in_bucket(source.layout, table, record)
      }
    }
  } by {
    splitting_keeps_records(source.layout, table, @table.layout, @pages)
  }
}

fn Draft.place_afresh(edit self, waiting: [Record]) {
  claim @table.layout == old @table.layout
  claim if succeeds and drafts_read_back() and can_add(@table.layout, old @pages, waiting) {
    @is_sound() and every record: Record {
      stores(@table.layout, @pages, record)
        == (stores(@table.layout, old @pages, record) or waiting.has(record))
    }
  }

  claim before out_of_room() {
    not (drafts_read_back() and can_add((old @table).layout, old @pages, waiting))
  }

  for done, record in waiting {
    invariant @table.layout == old @table.layout
    invariant if drafts_read_back() and can_add(@table.layout, old @pages, waiting) {
      @is_sound()
        and page_of(@pages, reserve).size <= page_of(old @pages, reserve).size + done
        and every other: Record {
          stores(@table.layout, @pages, other)
            == (stores(@table.layout, old @pages, other) or waiting[..done].has(other))
        }
    }

    if not @try_put(record) { out_of_room() }
  }
}

fn out_of_room() -> never { panic("the new reserve has room for all of the old one") }

fn Draft.plan_put(self, record: Record) -> List<Step>? {
  // If drafts read back, the plan was made from the pages that have been written.
  claim every read_page(number) returned page {
    page == page_of(@pages, number) or not drafts_read_back()
  }

  with Pages = self { cuckoo.plan_put(@table.layout, record) }
}

// Returns false if there's no room until the table grows.
fn Draft.try_put(edit self, record: Record) -> Bool {
  claim never uses files except [Draft.page, Draft.write]
  claim @table.layout == old @table.layout
  claim if succeeds and not result { @pages == old @pages }
  claim if succeeds and drafts_read_back() and (old self).is_sound() and result {
    is_update(@table.layout, old @pages, @pages, record.barcode, record)
  }

  claim if succeeds and drafts_read_back() and (old self).is_sound() {
    waiting = page_of(old @pages, reserve).size
    if result {
      page_of(@pages, reserve).size <= waiting + 1
    } else {
      waiting == @table.layout.reserve_slots
    }
  }

  steps = @plan_put(record) else return false
  spec start = @pages
  for done, step in steps {
    invariant if drafts_read_back() and is_sound(@table.layout, start) {
      is_sound(@table.layout, @pages)
        and if done == steps.size and done > 0 {
          is_update(@table.layout, start, @pages, record.barcode, record)
        } else {
          has_same_records(@table.layout, start, @table.layout, @pages)
            and is_safe_plan(@table.layout, @pages, steps[done..], record.barcode, record)
        }
    }

    invariant if drafts_read_back() and is_sound(@table.layout, start) {
      page_of(@pages, reserve).size
        <= page_of(start, reserve).size + steps[..done].count(earlier => earlier.number == reserve)
    }

    @write(step.number, step.applied_to(@page(step.number)))
  }

  true
}

fn Draft.grown(self, folder: io.Folder) -> Draft { Draft.doubled(folder, @table) }

// Drafts have read back, and each that grew has kept its records, as `doubled` proves of one that
// reads back.
spec fn drafts_are_faithful() -> Bool {
  drafts_read_back()
    and every Draft.grown(draft, _) returned larger {
      if draft.is_sound() {
        larger.is_sound() and every record: Record { larger.has(record) == draft.has(record) }
      }
    }
}

pub fn Draft.put(edit self, folder: io.Folder, record: Record) {
  claim @has_short_forms() == (old self).has_short_forms()
  claim if succeeds and drafts_are_faithful() and (old self).is_sound() {
    @is_sound() and every other: Record {
      @has(other)
        == if other.barcode == record.barcode { other == record } else { (old self).has(other) }
    }
  }

  while not @try_put(record) {
    invariant if drafts_are_faithful() and (old self).is_sound() {
      @is_sound() and every other: Record { @has(other) == (old self).has(other) }
    }

    self = @grown(folder)
  }
}

fn Draft.lookup(self, barcode: Barcode) -> Record? {
  claim every read_page(number) returned page {
    page == page_of(@pages, number) or not drafts_read_back()
  }

  with Pages = self { cuckoo.lookup(@table.layout, barcode) }
}

// A conversion doesn't read by `source_page`, since its own draft is the source if that grows.
fn older_page(source: TableFile, number: Size) -> Page { source.page(number) }

spec fn older_holds(table: [Page]) -> Bool {
  every older_page(_, number) returned page { page == page_of(table, number) }
}

// A table with the items of an older one, each in its long form. It holds one page in memory at a
// time, and adds to `clashes` each place that it leaves out.
pub fn Draft.converted(folder: io.Folder, source: TableFile, edit clashes: Set<Clash>) -> Draft {
  claim if succeeds { not result.has_short_forms() }
  claim if succeeds { older_page never failed }
  claim before older_page(from, _) { from.file.name == source.file.name }
  claim every table: List<Page> {
    if succeeds
        and older_holds(table)
        and drafts_are_faithful()
        and is_sound(source.layout, table) {
      result.is_made_from(source.layout, table) and every record: Record {
        if stores(source.layout, table, record) { result.accounts_for(record, clashes) }
      }
    }
  }

  var draft = begin(folder, Layout { ..source.layout, has_short_forms: false })
  draft.write_without_short_forms(source)

  // A long form has other pages than its short one, so each of those records is placed afresh.
  for number in 0..source.layout.bucket_pages() + 1 {
    invariant not draft.has_short_forms()
    invariant older_page never failed
    invariant every table: List<Page> {
      if older_holds(table) and drafts_are_faithful() and is_sound(source.layout, table) {
        draft.is_made_from(source.layout, table) and every done in 0..number {
          every record in page_of(table, done) { draft.accounts_for(record, clashes) }
        }
      }
    }

    draft.join_page(folder, older_page(source, number), edit clashes)
  }

  draft
}

// The draft is sound. It has each record of the older table that wasn't in short form, and no
// record that isn't the long form of one of that table's.
spec fn Draft.is_made_from(self, layout: Layout, table: [Page]) -> Bool {
  @is_sound()
    and (every record: Record {
      if stores(layout, table, record) and not is_short_form(record.barcode) { @has(record) }
    })
    and every record: Record {
      if @has(record) {
        any saved: Record {
          stores(layout, table, saved) and in_long_form(saved) == record
        }
      }
    }
}

// The record's item is in the record's place, or else a clash names that and the place it's in.
spec fn Draft.accounts_for(self, record: Record, clashes: Set<Clash>) -> Bool {
  @has(in_long_form(record)) or any clash in clashes {
    clash.dropped == record and @has(clash.kept) and clash.kept.barcode == long_form(record.barcode)
  }
}

fn Draft.write_without_short_forms(edit self, source: TableFile) {
  proved require @table.layout == Layout { ..source.layout, has_short_forms: false }
  proved require @pages.size == 0
  claim @table.layout == old @table.layout
  claim if succeeds { older_page never failed }
  claim every table: List<Page> {
    if succeeds and older_holds(table) and is_sound(source.layout, table) {
      @is_sound() and every record: Record {
        @has(record) == (stores(source.layout, table, record) and not is_short_form(record.barcode))
      }
    }
  }

  for number in 0..source.layout.bucket_pages() + 1 {
    invariant @table.layout == old @table.layout and @pages.size == number
    invariant every table: List<Page> {
      if older_holds(table) {
        every done in 0..number {
          lacks_short_forms(page_of(table, done), page_of(@pages, done))
        }
      }
    }

    page = older_page(source, number)
    @write(number, page.filter(record => not is_short_form(record.barcode)))
  }
}

// `kept` is the page without its short forms.
spec fn lacks_short_forms(page: [Record], kept: [Record]) -> Bool {
  kept.size <= page.size and every record: Record {
    kept.has(record) == (page.has(record) and not is_short_form(record.barcode))
  }
}

fn Draft.join_page(edit self, folder: io.Folder, page: [Record], edit clashes: Set<Clash>) {
  claim @has_short_forms() == (old self).has_short_forms()
  claim every clash in old clashes { clashes.has(clash) }
  claim if succeeds and drafts_are_faithful() and (old self).is_sound() {
    @has_joined(old self, page, clashes)
  }

  for done, record in page {
    invariant @has_short_forms() == (old self).has_short_forms()
    invariant every clash in old clashes { clashes.has(clash) }
    invariant if drafts_are_faithful() and (old self).is_sound() {
      @has_joined(old self, page[..done], clashes)
    }

    if is_short_form(record.barcode) { @join(folder, record, edit clashes) }
  }
}

// The draft has only gained long forms of these records, and accounts for each short one.
spec fn Draft.has_joined(self, start: Draft, records: [Record], clashes: Set<Clash>) -> Bool {
  @is_sound()
    and (every record: Record {
      if start.has(record) { @has(record) }
    })
    and (every record: Record {
      if @has(record) {
        start.has(record) or any saved in records { in_long_form(saved) == record }
      }
    })
    and every record in records {
      if is_short_form(record.barcode) { @accounts_for(record, clashes) }
    }
}

// Adds a record in its long form, unless the item is already there.
fn Draft.join(edit self, folder: io.Folder, record: Record, edit clashes: Set<Clash>) {
  claim @has_short_forms() == (old self).has_short_forms()
  claim every clash in old clashes { clashes.has(clash) }
  claim if succeeds and drafts_are_faithful() and (old self).is_sound() {
    @is_sound()
      and @accounts_for(record, clashes)
      and (every other: Record {
        if (old self).has(other) { @has(other) }
      })
      and every other: Record {
        if @has(other) { (old self).has(other) or other == in_long_form(record) }
      }
  }

  long = in_long_form(record)
  kept = @lookup(long.barcode) else return @put(folder, long)
  if kept != long { clashes.add(Clash { kept, dropped: record }) }
}

fn Draft.plan_delete(self, barcode: Barcode) -> List<Step> {
  claim every read_page(number) returned page {
    page == page_of(@pages, number) or not drafts_read_back()
  }

  with Pages = self { cuckoo.plan_delete(@table.layout, barcode) }
}

fn Draft.delete(edit self, barcode: Barcode) {
  claim @table.layout == old @table.layout
  claim if succeeds and drafts_read_back() and (old self).is_sound() {
    is_update(@table.layout, old @pages, @pages, barcode, none)
  }

  steps = @plan_delete(barcode)
  spec start = @pages
  for done, step in steps {
    invariant if drafts_read_back() and is_sound(@table.layout, start) {
      if done == steps.size {
        is_update(@table.layout, start, @pages, barcode, none)
      } else {
        has_same_records(@table.layout, start, @table.layout, @pages)
          and is_safe_plan(@table.layout, @pages, steps[done..], barcode, none)
      }
    }

    @write(step.number, step.applied_to(@page(step.number)))
  }
}

pub fn Draft.apply(edit self, folder: io.Folder, changes: [Change]) {
  // Each item on the list ends up where the list says, and no other item changes.
  claim if succeeds
      and drafts_are_faithful()
      and (old self).is_sound()
      and has_each_item_once(changes) {
    @is_changed_from(old self, changes)
  }

  for done, change in changes {
    invariant if drafts_are_faithful() and (old self).is_sound() and has_each_item_once(changes) {
      @is_changed_from(old self, changes[..done])
    }

    match change.after() {
      some(record) => @put(folder, record)
      none => @delete(change.item().barcode)
    }
  }
}

spec fn Draft.is_changed_from(self, start: Draft, changes: [Change]) -> Bool {
  @is_sound() and every record: Record {
    @has(record)
      == ((any change in changes { change.after() == record })
        or (start.has(record)
          and every change in changes { change.item().barcode != record.barcode }))
  }
}

// Does all of publishing that can fail before the rename. `replacing` is how the old table looked
// before the draft was begun. If another program has changed it since, as by restoring a backup,
// this fails and leaves it alone.
pub fn Draft.prepare(self, folder: io.Folder, replacing: io.Stat?) {
  @table.file.sync()
  if folder.stat(table_name) != replacing { fail folder.error(table_name, :changed) }
}

// A crash leaves the old table or the whole of this one.
pub fn Draft.publish(take self, folder: io.Folder, replacing: io.Stat?) -> TableFile {
  @prepare(folder, replacing)
  folder.rename(draft_name, table_name)
  take @table
}
