// Makes a reset's changes in a draft.
part of draft

pub fn Draft.apply(edit self, folder: io.Folder, changes: [Change]) {
  // Each item on the list ends up where the list says, and no other item changes.
  claim if succeeds
      and drafts_are_faithful()
      and (old self).is_sound()
      and has_each_item_once(changes) {
    @is_changed_from(old self, changes)
  }

  for done, change in changes {
    invariant if drafts_are_faithful() and (old self).is_sound() and has_each_item_once(changes) {
      @is_changed_from(old self, changes[..done])
    }

    match change.after() {
      some(record) => @put(folder, record)
      none => @delete(change.item().barcode)
    }
  }
}

spec fn Draft.is_changed_from(self, start: Draft, changes: [Change]) -> Bool {
  @is_sound() and every record: Record {
    @has(record)
      == ((any change in changes { change.after() == record })
        or (start.has(record)
          and every change in changes { change.item().barcode != record.barcode }))
  }
}
