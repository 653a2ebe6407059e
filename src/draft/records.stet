// Looks up, puts and deletes one record in a draft, by the same plans as in the real table.
part of draft

fn Draft.lookup(self, barcode: Barcode) -> Record? {
  claim every read_page(number) returned page {
    page == page_of(@pages, number) or not drafts_read_back()
  }

  with Pages = self { cuckoo.lookup(@table.layout, barcode) }
}

fn Draft.plan_put(self, record: Record) -> List<Step>? {
  // If drafts read back, the plan was made from the pages that have been written.
  claim every read_page(number) returned page {
    page == page_of(@pages, number) or not drafts_read_back()
  }

  with Pages = self { cuckoo.plan_put(@table.layout, record) }
}

// Returns false if there's no room until the table grows.
fn Draft.try_put(edit self, record: Record) -> Bool {
  claim never uses files except [Draft.page, Draft.write]
  claim @table.layout == old @table.layout
  claim if succeeds and not result { @pages == old @pages }
  claim if succeeds and drafts_read_back() and (old self).is_sound() and result {
    is_update(@table.layout, old @pages, @pages, record.barcode, record)
  }

  claim if succeeds and drafts_read_back() and (old self).is_sound() {
    waiting = page_of(old @pages, reserve).size
    if result {
      page_of(@pages, reserve).size <= waiting + 1
    } else {
      waiting == @table.layout.reserve_slots
    }
  }

  steps = @plan_put(record) else return false
  @carry_out(steps, proof_only(record.barcode), proof_only(some(record)))
  true
}

// This is only here for `drafts_are_faithful`, which compares a draft's records before and after it
// grows. A call of `doubled` wouldn't do for that, since it's given the file without `pages`.
fn Draft.grown(self, folder: io.Folder) -> Draft { Draft.doubled(folder, @table) }

// Drafts have read back, and each that grew has kept its records, as `doubled` proves of one that
// reads back.
spec fn drafts_are_faithful() -> Bool {
  drafts_read_back()
    and every Draft.grown(draft, _) returned larger {
      if draft.is_sound() {
        larger.is_sound() and every record: Record { larger.has(record) == draft.has(record) }
      }
    }
}

pub fn Draft.put(edit self, folder: io.Folder, record: Record) {
  claim @has_short_forms() == (old self).has_short_forms()
  claim if succeeds and drafts_are_faithful() and (old self).is_sound() {
    @is_sound() and every other: Record {
      @has(other)
        == if other.barcode == record.barcode { other == record } else { (old self).has(other) }
    }
  }

  while not @try_put(record) {
    invariant if drafts_are_faithful() and (old self).is_sound() {
      @is_sound() and every other: Record { @has(other) == (old self).has(other) }
    }

    self = @grown(folder)
  }
}

fn Draft.plan_delete(self, barcode: Barcode) -> List<Step> {
  claim every read_page(number) returned page {
    page == page_of(@pages, number) or not drafts_read_back()
  }

  with Pages = self { cuckoo.plan_delete(@table.layout, barcode) }
}

fn Draft.delete(edit self, barcode: Barcode) {
  claim @table.layout == old @table.layout
  claim if succeeds and drafts_read_back() and (old self).is_sound() {
    is_update(@table.layout, old @pages, @pages, barcode, none)
  }

  steps = @plan_delete(barcode)
  prove if drafts_read_back() and @is_sound() { @can_take(steps, barcode, none) }
  @carry_out(steps, proof_only(barcode), proof_only(none))
}

// Writes the steps of a plan that gives the barcode this entry, which is none for a delete.
fn Draft.carry_out(
  edit self,
  steps: [Step],
  barcode: ProofOnly<Barcode>,
  entry: ProofOnly<Record?>,
) {
  claim @table.layout == old @table.layout
  claim if succeeds and drafts_read_back() and (old self).can_take(steps, barcode, entry) {
    is_update(@table.layout, old @pages, @pages, barcode, entry)
      and page_of(@pages, reserve).size
        <= page_of(old @pages, reserve).size + steps.count(step => step.number == reserve)
  }

  spec start = @pages
  for done, step in steps {
    invariant if drafts_read_back() and (old self).can_take(steps, barcode, entry) {
      @is_sound()
        and if done == steps.size {
          is_update(@table.layout, start, @pages, barcode, entry)
        } else {
          has_same_records(@table.layout, start, @table.layout, @pages)
            and is_safe_plan(@table.layout, @pages, steps[done..], barcode, entry)
        }
    }

    invariant if drafts_read_back() and (old self).can_take(steps, barcode, entry) {
      page_of(@pages, reserve).size
        <= page_of(start, reserve).size + steps[..done].count(earlier => earlier.number == reserve)
    }

    spec before = @pages
    @write(step.number, step.applied_to(@page(step.number)))
    prove if drafts_read_back() and step.number < before.size { @pages == after_step(before, step) }
  }
}

spec fn Draft.can_take(self, steps: [Step], barcode: Barcode, entry: Record?) -> Bool {
  @is_sound() and is_safe_plan(@table.layout, @pages, steps, barcode, entry)
}
