// Giving one file the contents of another, in one save.

part of cardfs

// Gives the target the source's contents, unsaved writes included, and removes the source. That's
// saved before it returns, all or nothing. The target stays the same file, and its own unsaved
// writes are discarded. Other files' stay unsaved.
//
// It fails as outdated if another machine has edited either file since its handle was opened. If
// the card fails, the next `wake` reports the target as updated and the source as removed if the
// replace reached it after all.
pub fn Volume.replace(edit self, target: Handle, source: Handle) fails Error uses Card {
  @catch_up_to_change()
  target_id = @file_of(target)
  source_id = @file_of(source)
  if target_id == source_id { fail :same_file }
  if @open_files[target].is_outdated or @open_files[source].is_outdated { fail :outdated }
  @make_room_to_replace(target_id, source_id)
  @save_replacement(target_id, source_id)
}

// Finds homes for all of the source's unsaved pages, or fails and changes nothing.
fn Volume.make_room_to_replace(edit self, target: Tag, source: Tag) fails Error {
  draft = @drafts.get(source) else return
  needed = draft.homeless_pages()
  if needed + draft.homes().size > @store.catalog.used.size - @store.catalog.used.count {
    fail :full
  }

  if draft.is_new() and @store.catalog.record(target) is none and @spare_records() == 0 {
    fail :too_many_files
  }

  if needed == 0 { return }

  // No other draft is being saved, so they can wait for new homes. The target's are taken first.
  for id in [target] + @drafts.keys() {
    if needed <= @homes.free_blocks(@store.catalog.used) { break }
    if id != source and edit @drafts.get(id) is some(other) { other.release(edit @homes) }
  }

  _ = @drafts[source].find_homes(edit @homes, @store.catalog.used)
}

fn Volume.save_replacement(edit self, target: Tag, source: Tag) fails Error {
  version = @tags.next()
  record = Record { ..@record(target), version, size: @record(source).size }
  if edit @drafts.get(source) is some(draft) { _ = draft.exchange_homes(draft.homes().sorted()) }

  // The source's blocks stay where they are, and only their owner changes.
  var runs = copy @store.catalog.runs_of(source), data = List<Placed>()
  if @drafts.get(source) is some(draft) {
    runs = draft.runs(runs, @store.catalog.shape)
    add_pages(edit data, draft)
  }

  // The source goes first, since a new target may need its record.
  var updates = List<Update>()
  if @store.catalog.record(source) is not none { updates.push(:remove(source)) }
  updates.push(:put(record, runs.map(run => Run { ..run, file: target })))
  @store.save(updates, data, @tags.next()) catch e {
    @note_failed_replace(Replacement { target, version }, source)
    fail e
  }

  if @drafts.has(source) { @cache_saved_draft(source) }
  _ = @take_draft(target)
}

// It may have reached the card, where it mustn't be taken for another machine's work.
fn Volume.note_failed_replace(edit self, replacement: Replacement, source: Tag) {
  @failed_versions.add(replacement.version)
  if edit @drafts.get(replacement.target) is some(draft) { draft.note_failed_replace(replacement) }
  if edit @drafts.get(source) is some(draft) { draft.note_failed_replace(replacement) }
}

// Whether the card has the result of a failed replace, whose target or source was just this draft.
fn Volume.is_replaced(self, draft: Draft) -> Bool {
  Replacement { target, version } = draft.lineage.replacement else return false
  @store.catalog.file(target)?.version == version
    and (draft.record.id == target or @store.catalog.file(draft.record.id) is none)
}
