// The terms of the volume's claims, and a lemma about them.

part of cardfs

// Whether each handle that's still open has its file and both of its marks.
spec fn Volume.keeps_handles_of(self, before: Volume) -> Bool {
  @keeps_handles_for_good(before) and every handle, was in before.open_files {
    if was.is_overtaken and @open_files.get(handle) is some(now) { now.is_overtaken }
  }
}

// The part of that which outlasts `wake` too: a handle has the file that it had, and one that was
// outdated still is. If that file had unsaved writes, the handle may instead have a file that this
// machine has made since.
spec fn Volume.keeps_handles_for_good(self, before: Volume) -> Bool {
  @tags.follows(before.tags) and every handle, was in before.open_files {
    if @open_files.get(handle) is some(now) {
      (now.is_outdated or not was.is_outdated)
        and if now.id != was.id {
          before.drafts.has(was.id) and @tags.has_made(now.id) and not before.tags.has_made(now.id)
        }
    }
  }
}

spec fn Volume.has_same_handles(self, before: Volume) -> Bool {
  every handle: Handle { @open_files.has(handle) == before.open_files.has(handle) }
}

// Whether the file has a version that the earlier volume hadn't seen, and hadn't tried to save.
spec fn Volume.is_edited_elsewhere(self, before: Volume, id: Tag, failed: Set<Tag>) -> Bool {
  @version_of(id) is some(version)
    and version != before.version_of(id)
    and not failed.has(version)
    and if before.drafts.get(id) is some(draft) {
      version != draft.lineage.attempt and version != draft.lineage.replacement?.version
    }
}

// Whether the handles that have got a mark are just those whose files were edited elsewhere.
spec fn Volume.has_marked_handles_of(self, before: Volume) -> Bool {
  every handle, now in @open_files {
    before.open_files.get(handle) is some(was)
      and now.is_outdated
        == (was.is_outdated or @is_edited_elsewhere(before, now.id, before.failed_saves.versions))
      and now.is_overtaken
        == (was.is_overtaken or @is_edited_elsewhere(before, now.id, before.failed_saves.recent))
  }
}

// Whether each draft was made from the version of its file that the catalog has, or is of a new
// file if it has none. None has the id of a folder, which saving it would replace.
spec fn Volume.is_current(self) -> Bool {
  every id, draft in @drafts {
    draft.lineage.base == @version_of(id) and not @has_folder(id)
  }
}

// A folder is no version of any file.
spec fn Volume.version_of(self, id: Tag) -> Tag? {
  if @has_folder(id) { none } else { @store.catalog.record(id)?.version }
}

spec fn Volume.has_record(self, id: Tag) -> Bool { @store.catalog.record(id) is not none }

spec fn Volume.has_folder(self, id: Tag) -> Bool { @store.catalog.record(id)?.kind == :folder }

// Whether each file that had unsaved writes is still in memory, unless the card is done with it.
spec fn Volume.keeps_work_of(self, before: Volume) -> Bool {
  every id, draft in before.drafts {
    (@is_done_with(id, draft) and @leads_handles(before, id, id))
      or any heir: Tag { @has_heir(heir, draft) and @leads_handles(before, id, heir) }
  }
}

// Whether the card has the draft's last try at saving, or the result of a replace that it was the
// target or the source of, with no edit since.
spec fn Volume.is_done_with(self, id: Tag, draft: Draft) -> Bool {
  is_saved_as(draft, @version_of(id))
    or (draft.lineage.replacement is some(replacement)
      and @version_of(replacement.target) == replacement.version
      and (id == replacement.target or @version_of(id) is none))
}

// Whether the version is from the draft's last try at saving, with no edit since.
spec fn is_saved_as(draft: Draft, version: Tag?) -> Bool {
  version is not none
    and version == draft.lineage.attempt
    and not draft.lineage.is_edited_since_attempt
}

// Whether this file's draft has every byte of the earlier one, and saving it would replace nobody
// else's work.
spec fn Volume.has_heir(self, heir: Tag, was: Draft) -> Bool {
  @drafts.get(heir) is some(now) and is_heir(now, was, @version_of(heir)) and not @has_folder(heir)
}

spec fn is_heir(now: Draft, was: Draft, on_card: Tag?) -> Bool {
  is_same_file = now.record.id == was.record.id
  now.has_contents_of(was)
    and now.lineage.base == on_card
    and ((is_same_file and on_card == was.lineage.base)
      or (is_same_file
        and on_card is not none
        and on_card == was.lineage.attempt
        and now.relies_on_try_of(was))
      or (not is_same_file and on_card is none and now.stands_alone()))
}

// Whether this file has lost its unsaved writes, and no other has. What's saved and what's open are
// as they were, and so is everything else if it had none.
spec fn Volume.has_discarded(self, before: Volume, id: Tag) -> Bool {
  not @drafts.has(id)
    and (every other: Tag {
      other == id or identical(@drafts.get(other), before.drafts.get(other))
    })
    and identical(@store, before.store)
    and identical(@open_files, before.open_files)
    and (before.drafts.has(id) or identical(self, before))
}

// Whether the handles that had one file now have the other, unless they're closed.
spec fn Volume.leads_handles(self, before: Volume, from: Tag, to: Tag) -> Bool {
  every handle, was in before.open_files {
    if was.id == from and @open_files.get(handle) is some(now) { now.id == to }
  }
}

// Whether the drafts are of the same files and versions, and have the same bytes.
spec fn are_alike(drafts: Map<Tag, Draft>, before: Map<Tag, Draft>) -> Bool {
  every id: Tag {
    if before.get(id) is some(was) {
      drafts.get(id) is some(now) and is_like(now, was)
    } else {
      not drafts.has(id)
    }
  }
}

spec fn is_like(now: Draft, was: Draft) -> Bool {
  now.has_contents_of(was)
    and now.record.id == was.record.id
    and now.lineage.base == was.lineage.base
    and now.relies_on_no_more_than(was)
}

// Whether no unsaved page has a home that's in use on the card.
spec fn Volume.has_free_homes(self) -> Bool {
  every _, draft in @drafts { draft.avoids(@store.catalog.used) }
}

// Whether a save of these updates and this data puts each of the draft's unsaved pages in its file.
spec fn saves_pages(updates: [Update], data: [Placed], draft: Draft) -> Bool {
  any update in updates {
    update is :put(record, runs) and record.id == draft.record.id and has_pages(runs, data, draft)
  }
}

spec fn has_pages(runs: [Run], data: [Placed], draft: Draft) -> Bool {
  every index, page in draft.pages {
    page.place is :saved(_) or any placed in data {
      placed.bytes == page.bytes and places(runs, index, placed.block)
    }
  }
}

proof fn work_outlasts_rehoming(before: Volume, merged: Volume, after: Volume) {
  require are_alike(after.drafts, merged.drafts)
  require after.store.catalog.has_records_of(merged.store.catalog)
  require identical(after.open_files, merged.open_files)
  claim if merged.is_current() { after.is_current() }
  claim if merged.keeps_work_of(before) { after.keeps_work_of(before) }

  prove every _, draft in before.drafts {
    every heir: Tag {
      if merged.has_heir(heir, draft) { after.has_heir(heir, draft) }
    }
  }
}
