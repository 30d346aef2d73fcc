// Beginning and ending drafts, which are the files that have unsaved writes.

part of cardfs

// Throws away a file's unsaved writes, for good, and makes no call to the card. A file that's on
// the card goes back to its saved contents. Any other is removed, and its handles fail as gone.
//
// It fails as changed if a call has found changes that `wake` has yet to report. It can't take back
// a sync or a replace that failed but reached the card, which `wake` then finds.
pub fn Volume.discard(edit self, at: Str) fails Error uses nothing {
  // With nothing to report, it succeeds just when `open` would. Then nothing of that file's is left
  // for a sync to save.
  claim if old @news.has_changes {
    fails Error.changed
  } else {
    succeeds == (Volume.find_file(old self, at) returned _)
  }

  claim if fails { identical(self, old self) }
  claim every Volume.find_file(_, _) returned id { @has_discarded(old self, id) }

  @news.check_reported()
  id = @find_file(at)
  if @take_draft(id) is some(draft) { @failed_saves.note_discarded(id, draft.lineage) }
}

// Makes the draft of a file that's on the card, from the pages that have been loaded.
fn Volume.begin_draft(edit self, take record: Record, take pages: Map<Int, Page>) {
  taken_over = @failed_saves.to_take_over(record.id)
  @add_draft(Draft.of_saved_file(record, pages, taken_over))
}

// Undoes `begin_draft`, when the change that it was for has failed.
fn Volume.abandon_draft(edit self, id: Tag) {
  if @take_draft(id) is some(draft) { @failed_saves.note_abandoned(draft.lineage) }
}

fn Volume.add_draft(edit self, take draft: Draft) {
  @homes.begin_draft(@store.catalog.shape.data_per_region)
  if draft.is_new() { @new_names.add(draft.record) }
  id = draft.record.id
  @drafts[id] = draft
}

// Removes a file's draft, if it has one, and gives back its homes and its new name.
fn Volume.take_draft(edit self, id: Tag) -> Draft? {
  claim if (old self).is_current() { @is_current() }
  claim not @drafts.has(id)
  claim every other: Tag {
    other == id or identical(@drafts.get(other), (old @drafts).get(other))
  }

  var draft = try @drafts.swap_remove(id)
  draft.release(edit @homes)
  if draft.is_new() { @new_names.remove(draft.record) }
  draft
}
