// Giving one file the contents of another, in one save.

part of cardfs

// Gives the target the source's contents, unsaved writes included, and removes the source. That's
// saved before it returns, all or nothing. The target stays the same file, and its own unsaved
// writes are discarded. Other files' stay unsaved.
//
// It fails as outdated if another machine has edited either file since its handle was opened. If
// the card fails, the next `wake` reports the target as updated and the source as removed if the
// replace reached it after all.
pub fn Volume.replace(edit self, target: Handle, source: Handle) fails Error uses Card {
  // It only saves over files whose handles aren't outdated, and has lost no unsaved write by then.
  claim before Volume.save_replacement(volume, target_id, source_id) {
    volume.is_up_to_date(target, target_id) and volume.is_up_to_date(source, source_id)
  }

  claim before Volume.save_replacement(volume, _, _) {
    if (old self).is_current() { volume.keeps_work_of(old self) }
  }

  claim succeeds == (Volume.save_replacement returned _)
  claim if fails and (old self).is_current() { @keeps_work_of(old self) }

  @catch_up_to_change()
  target_id = @file_of(target)
  source_id = @file_of(source)
  if target_id == source_id { fail :same_file }
  if @open_files[target].is_outdated or @open_files[source].is_outdated { fail :outdated }

  spec caught_up = self
  @make_room_to_replace(target_id, source_id)
  proof work_outlasts_rehoming(old self, caught_up, self)
  spec ready = self
  @save_replacement(target_id, source_id) catch e {
    proof work_outlasts_rehoming(old self, ready, self)
    fail e
  }
}

spec fn Volume.is_up_to_date(self, handle: Handle, id: Tag) -> Bool {
  @open_files.get(handle) is some(file) and file.id == id and not file.is_outdated
}

// Finds homes for all of the source's unsaved pages, or fails and changes nothing.
fn Volume.make_room_to_replace(edit self, target: Tag, source: Tag) fails Error {
  claim are_alike(@drafts, old @drafts)
  claim if fails { identical(self, old self) }

  draft = @drafts.get(source) else return
  needed = draft.homeless_pages()
  if needed + draft.homes().size > @store.catalog.used.size - @store.catalog.used.count {
    fail :full
  }

  if draft.is_new() and @store.catalog.record(target) is none and @spare_records() == 0 {
    fail :too_many_files
  }

  if needed == 0 { return }

  // No other draft is being saved, so they can wait for new homes. The target's are taken first.
  for id in [target] + @drafts.keys() {
    invariant are_alike(@drafts, old @drafts)

    if needed <= @homes.free_blocks(@store.catalog.used) { break }
    if id != source and edit @drafts.get(id) is some(other) { other.release(edit @homes) }
  }

  _ = @drafts[source].find_homes(edit @homes, @store.catalog.used)
}

fn Volume.save_replacement(edit self, target: Tag, source: Tag) fails Error {
  proved require target != source
  claim @tags.follows(old @tags) and identical(@open_files, old @open_files)
  claim if (old self).is_current() { @is_current() }

  // It's one save, which removes the source and gives the target its unsaved pages.
  claim Store.save.calls.size == 1
  claim before Store.save(_, updates, data, _) {
    (updates.has(:remove(source)) or not (old self).has_record(source))
      and updates.last() is some(:put(record, runs))
      and record.id == target
      and if (old @drafts).get(source) is some(draft) { has_pages(runs, data, draft) }
  }

  // The target keeps its place, and gets the source's size.
  claim if succeeds {
    @store.catalog.record(target) is some(now)
      and (old self).find_record(target) is some(was)
      and now.parent == was.parent
      and now.name == was.name
      and now.size == (old self).find_record(source)?.size
  }

  // No other file changes, on the card or in memory. If it fails, nor do those two.
  claim if succeeds {
    every id: Tag {
      if id == target or id == source {
        not @drafts.has(id)
      } else {
        identical(@drafts.get(id), (old @drafts).get(id))
          and @store.catalog.record(id) == (old self).store.catalog.record(id)
      }
    }
  }

  claim if fails {
    are_alike(@drafts, old @drafts) and @store.catalog.has_records_of(old @store.catalog)
  }

  version = @tags.next()
  record = Record { ..@record(target), version, size: @record(source).size }
  if edit @drafts.get(source) is some(draft) { _ = draft.exchange_homes(draft.homes().sorted()) }
  prove are_alike(@drafts, old @drafts)

  // The source goes first, since a new target may need its record.
  var updates = List<Update>(), data = List<Placed>()
  if @store.catalog.record(source) is not none { updates.push(:remove(source)) }

  // Its blocks stay where they are, and only their owner changes.
  var runs = copy @store.catalog.runs_of(source)
  if @drafts.get(source) is some(draft) {
    runs = draft.runs(runs, @store.catalog.shape)
    add_pages(edit data, draft)
  }

  updates.push(:put(record, given_to(target, runs)))
  @store.save(updates, data, @tags.next()) catch e {
    @note_failed_replace(Replacement { target, version }, source)
    fail e
  }

  prove every id: Tag {
    id == target or id == source or @store.catalog.record(id) == (old self).store.catalog.record(id)
  }

  if @drafts.has(source) { @cache_saved_draft(source) }
  _ = @take_draft(target)
}

fn given_to(file: Tag, runs: [Run]) -> List<Run> {
  claim every run in result { run.file == file }
  claim every index: Int {
    every block: Int { places(result, index, block) == places(runs, index, block) }
  }

  runs.map(run => Run { ..run, file })
}

// It may have reached the card, where it mustn't be taken for another machine's work.
fn Volume.note_failed_replace(edit self, replacement: Replacement, source: Tag) {
  claim are_alike(@drafts, old @drafts)

  @failed_saves.add(replacement.version)
  if edit @drafts.get(replacement.target) is some(draft) { draft.note_failed_replace(replacement) }
  if edit @drafts.get(source) is some(draft) { draft.note_failed_replace(replacement) }
}
