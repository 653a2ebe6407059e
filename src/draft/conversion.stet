// Fills a draft with the items of an older table, each in its long form.
part of draft

// These two do for the older table what `source_page` and `source_holds` do for the source of a
// copy or of growth. They have to be a separate pair, because a conversion may have both at once:
// if its draft runs out of room, growth reads that draft by `source_page`. With one pair, the
// claims below would suppose that the draft's pages are the older table's. They aren't, so the
// claims would say nothing about any conversion that grows.
fn older_page(source: TableFile, number: Size) -> Page { source.page_or_spare(number) }

spec fn older_holds(table: [Page]) -> Bool {
  every older_page(_, number) returned page { page == page_of(table, number) }
}

// It holds one page in memory at a time, and adds to `clashes` each place that it leaves out.
pub fn Draft.converted(folder: io.Folder, source: TableFile, edit clashes: Set<Clash>) -> Draft {
  claim if succeeds { not result.has_short_forms() }
  claim if succeeds { older_page never failed }
  claim before older_page(from, _) { from.file.name == source.file.name }
  claim every table: List<Page> {
    if succeeds
        and older_holds(table)
        and drafts_are_faithful()
        and is_sound(source.layout, table) {
      result.is_made_from(source.layout, table) and every record: Record {
        if stores(source.layout, table, record) { result.accounts_for(record, clashes) }
      }
    }
  }

  var draft = begin(folder, Layout { ..source.layout, has_short_forms: false })
  draft.write_without_short_forms(source)

  // A long form has other pages than its short one, so each of those records is placed afresh.
  for number in 0..source.layout.bucket_pages() + 1 {
    invariant not draft.has_short_forms()
    invariant older_page never failed
    invariant every table: List<Page> {
      if older_holds(table) and drafts_are_faithful() and is_sound(source.layout, table) {
        draft.is_made_from(source.layout, table) and every done in 0..number {
          every record in page_of(table, done) { draft.accounts_for(record, clashes) }
        }
      }
    }

    draft.join_page(folder, older_page(source, number), edit clashes)
  }

  draft
}

// The draft is sound. It has each record of the older table that wasn't in short form, and no
// record that isn't the long form of one of that table's.
spec fn Draft.is_made_from(self, layout: Layout, table: [Page]) -> Bool {
  @is_sound()
    and (every record: Record {
      if stores(layout, table, record) and not is_short_form(record.barcode) { @has(record) }
    })
    and every record: Record {
      if @has(record) {
        any saved: Record {
          stores(layout, table, saved) and in_long_form(saved) == record
        }
      }
    }
}

// The record's item is in the record's place, or else a clash names that and the place it's in.
spec fn Draft.accounts_for(self, record: Record, clashes: Set<Clash>) -> Bool {
  @has(in_long_form(record)) or any clash in clashes {
    clash.dropped == record and @has(clash.kept) and clash.kept.barcode == long_form(record.barcode)
  }
}

fn Draft.write_without_short_forms(edit self, source: TableFile) {
  proved require @table.layout == Layout { ..source.layout, has_short_forms: false }
  proved require @pages.size == 0
  claim @table.layout == old @table.layout
  claim if succeeds { older_page never failed }
  claim every table: List<Page> {
    if succeeds and older_holds(table) and is_sound(source.layout, table) {
      @is_sound() and every record: Record {
        @has(record) == (stores(source.layout, table, record) and not is_short_form(record.barcode))
      }
    }
  }

  for number in 0..source.layout.bucket_pages() + 1 {
    invariant @table.layout == old @table.layout and @pages.size == number
    invariant every table: List<Page> {
      if older_holds(table) {
        every done in 0..number {
          lacks_short_forms(page_of(table, done), page_of(@pages, done))
        }
      }
    }

    page = older_page(source, number)
    @write(number, page.filter(record => not is_short_form(record.barcode)))
  }
}

// `kept` is the page without its short forms.
spec fn lacks_short_forms(page: [Record], kept: [Record]) -> Bool {
  kept.size <= page.size and every record: Record {
    kept.has(record) == (page.has(record) and not is_short_form(record.barcode))
  }
}

fn Draft.join_page(edit self, folder: io.Folder, page: [Record], edit clashes: Set<Clash>) {
  claim @has_short_forms() == (old self).has_short_forms()
  claim every clash in old clashes { clashes.has(clash) }
  claim if succeeds and drafts_are_faithful() and (old self).is_sound() {
    @has_joined(old self, page, clashes)
  }

  for done, record in page {
    invariant @has_short_forms() == (old self).has_short_forms()
    invariant every clash in old clashes { clashes.has(clash) }
    invariant if drafts_are_faithful() and (old self).is_sound() {
      @has_joined(old self, page[..done], clashes)
    }

    if is_short_form(record.barcode) { @join(folder, record, edit clashes) }
  }
}

// The draft has only gained long forms of these records, and accounts for each short one.
spec fn Draft.has_joined(self, start: Draft, records: [Record], clashes: Set<Clash>) -> Bool {
  @is_sound()
    and (every record: Record {
      if start.has(record) { @has(record) }
    })
    and (every record: Record {
      if @has(record) {
        start.has(record) or any saved in records { in_long_form(saved) == record }
      }
    })
    and every record in records {
      if is_short_form(record.barcode) { @accounts_for(record, clashes) }
    }
}

// Adds a record in its long form, unless the item is already there.
fn Draft.join(edit self, folder: io.Folder, record: Record, edit clashes: Set<Clash>) {
  claim @has_short_forms() == (old self).has_short_forms()
  claim every clash in old clashes { clashes.has(clash) }
  claim if succeeds and drafts_are_faithful() and (old self).is_sound() {
    @is_sound()
      and @accounts_for(record, clashes)
      and (every other: Record {
        if (old self).has(other) { @has(other) }
      })
      and every other: Record {
        if @has(other) { (old self).has(other) or other == in_long_form(record) }
      }
  }

  long = in_long_form(record)
  kept = @lookup(long.barcode) else return @put(folder, long)
  if kept != long { clashes.add(Clash { kept, dropped: record }) }
}
