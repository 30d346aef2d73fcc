// Catching up with what other machines did to the card.

part of cardfs

// Brings the volume up to date. An untouched card costs one read. If this fails, as it does when
// the slot is empty or has another card, the volume is as it was and can be woken again.
//
// Every other call that goes to the card checks it first in the same way, so forgetting to wake
// loses nothing. What such a call finds is in the next report.
pub fn Volume.wake(edit self) -> Report fails Error uses Card {
  claim Card.write never called
  claim if Store.look returned none { Card.read.calls.size == 1 and Card.flush never called }

  // It reads nothing but the header and the changed ledgers, once.
  claim never uses Card.read except [Store.look, Store.reload]
  claim Store.look.calls.size == 1 and Store.reload.calls.size <= 1

  claim @has_same_handles(old self)

  // After a reload, no unsaved page has a home that was taken.
  claim if succeeds and Store.reload called { @has_free_homes() }

  @catch_up()

  // Only a change overtakes a handle, so an untouched card takes no time for each.
  if @news.has_changes { clear_overtaken(edit @open_files) }

  // This machine may have made room itself, which doesn't count as a change to the card.
  var homeless = @homeless_blocks()
  if homeless > 0 {
    spec caught_up = self
    @news.blocks_relocated += @find_homes()
    proof work_outlasts_rehoming(old self, caught_up, self)
    homeless = @homeless_blocks()
  }

  @news.take_report(homeless)
}

fn Volume.catch_up_to_change(edit self) fails Error {
  claim @keeps_handles_of(old self)
  claim if (old self).is_current() { @is_current() and @keeps_work_of(old self) }

  @catch_up()
  @news.check_reported()
}

fn Volume.catch_up(edit self) fails Error {
  claim @keeps_handles_of(old self) and @has_same_handles(old self)
  claim if (old self).is_current() { @is_current() and @keeps_work_of(old self) }
  claim if succeeds and Store.reload called { @has_free_homes() }
  claim every id, _ in @drafts { (old @drafts).has(id) or not @has_record(id) }
  claim if (old self).is_current() { @has_marked_handles_of(old self) }

  sighting = @store.look() else return
  old_paths = @watched_paths()
  reloaded = @store.reload(sighting)
  @news.note_reload(reloaded)
  @mark_handles(reloaded.edited)
  @failed_saves.note_edits(reloaded.edited)

  // A cached block is still right if its region is unchanged, or else if its file is.
  for region in reloaded.regions {
    for run in @store.catalog.ledgers[region].runs {
      if reloaded.edited.has(run.file) { @cache.forget(run) }
    }
  }

  displaced = @merge_drafts(old_paths, reloaded.edited)
  new_ids = @set_all_aside(displaced, old_paths)
  prove every _, heir in new_ids { @tags.has_made(heir) }
  redirect(edit @open_files, new_ids)

  // Each draft has found its place, and relocating its pages doesn't change that.
  prove every id, draft in old @drafts {
    if displaced.has(id) {
      new_ids.get(id) is some(heir)
        and @has_heir(heir, draft)
        and @leads_handles(old self, id, heir)
    } else {
      (@is_done_with(id, draft) or @has_heir(id, draft)) and @leads_handles(old self, id, id)
    }
  }

  prove @is_current() and @keeps_work_of(old self)
  spec merged = self
  @relocate()
  proof work_outlasts_rehoming(old self, merged, self)
}

// Finds new homes for the unsaved pages whose space was taken.
fn Volume.relocate(edit self) {
  claim are_alike(@drafts, old @drafts) and @has_free_homes()

  for _, edit draft in @drafts {
    invariant are_alike(@drafts, old @drafts)
    invariant every id, each in @drafts { _rest.has(id) or each.avoids(@store.catalog.used) }

    draft.give_up_taken_homes(edit @homes, @store.catalog.used)
  }

  @news.blocks_relocated += @find_homes()
}

// Returns the path of each file that's open or has unsaved writes.
fn Volume.watched_paths(self) -> Map<Tag, Text> {
  claim every id, _ in @drafts { result.has(id) }

  ids = @drafts.keys() + @open_files.map((_, file) => file.id)
  Map.of(ids.filter(id => @has_file(id)), id => (id, @path_to(id)))
}

// Notes what became of each watched file, and returns the drafts that need new places.
fn Volume.merge_drafts(edit self, old_paths: Map<Tag, Text>, edited: Set<Tag>) -> Set<Tag> {
  proved require every id, _ in @drafts { old_paths.has(id) }
  claim every id: Tag { @is_merged(id, (old @drafts).get(id), result.has(id)) }

  var displaced = Set<Tag>()
  for id, old_path in old_paths {
    invariant every each: Tag {
      if _rest.has(each) {
        identical(@drafts.get(each), (old @drafts).get(each)) and not displaced.has(each)
      } else {
        @is_merged(each, (old @drafts).get(each), displaced.has(each))
      }
    }

    if @drafts.get(id) is some(draft) and draft.lineage.is_replaced(id, @store.catalog) {
      _ = @take_draft(id)
    }

    if not @drafts.has(id) {
      @notice_changes(id, old_path, edited.has(id))
    } else if @merge_draft(id) {
      @news.edited_files.swap_remove(id)  // Any edit on the card was this machine's own.
      @notice_changes(id, old_path, false)
    } else {
      displaced.add(id)
    }
  }

  displaced
}

spec fn Volume.is_merged(self, id: Tag, before: read Draft?, is_displaced: Bool) -> Bool {
  was = before else return not @drafts.has(id) and not is_displaced
  now = @drafts.get(id) else return @is_done_with(id, was) and not is_displaced
  if is_displaced { now.has_contents_of(was) } else { @has_heir(id, was) }
}

// Fits a draft to the card as it is now. Returns false if it needs a new place, and then it has no
// name until it's set aside.
fn Volume.merge_draft(edit self, id: Tag) -> Bool {
  claim @is_merged(id, (old @drafts).get(id), not result)
  claim every other: Tag {
    other == id or identical(@drafts.get(other), (old @drafts).get(other))
  }

  theirs = @store.catalog.file(id)
  verdict = @drafts[id].lineage.verdict(theirs?.version)
  if verdict == :already_saved {
    _ = @take_draft(id)
    return true
  }

  edit draft = @drafts[id]
  if verdict == :keep and draft.is_new() and @store.catalog.is_free(draft.record) { return true }
  if draft.is_new() { @new_names.remove(draft.record) }

  saved = theirs else return false
  draft.move_to(saved.parent, saved.name)
  if verdict == :replace_own_save { draft.rebase(edit @homes) }
  verdict != :split
}

// Returns the new id of each of these drafts.
fn Volume.set_all_aside(edit self, ids: Set<Tag>, old_paths: Map<Tag, Text>) -> Map<Tag, Tag> {
  proved require every id in ids { @drafts.has(id) }
  claim @tags.follows(old @tags)
  claim every id: Tag {
    if ids.has(id) {
      result.get(id) is some(heir) and @has_new_heir(old self, id, heir)
    } else {
      not result.has(id)
    }
  }

  claim every id, draft in old @drafts { ids.has(id) or identical(@drafts.get(id), draft) }
  claim every id, draft in @drafts {
    ((old @drafts).has(id) and not ids.has(id)) or (draft.is_new() and not @has_record(id))
  }

  var new_ids = Map<Tag, Tag>()
  for id in ids {
    invariant @tags.follows(old @tags)
    invariant every each: Tag {
      if _rest.has(each) { @drafts.has(each) }
    }

    invariant every each: Tag {
      if ids.has(each) and not _rest.has(each) {
        new_ids.get(each) is some(heir)
          and @has_new_heir(old self, each, heir)
          and not _rest.has(heir)
      } else {
        not new_ids.has(each)
      }
    }

    invariant every each, draft in old @drafts {
      (ids.has(each) and not _rest.has(each)) or identical(@drafts.get(each), draft)
    }

    invariant every each, draft in @drafts {
      ((old @drafts).has(each) and (_rest.has(each) or not ids.has(each)))
        or (draft.is_new() and not @has_record(each))
    }

    new_ids[id] = @set_aside(id, old_paths[id])
  }

  new_ids
}

// Whether an earlier draft is now that of a file whose id has been made since.
spec fn Volume.has_new_heir(self, before: Volume, id: Tag, heir: Tag) -> Bool {
  before.drafts.get(id) is some(was)
    and @drafts.get(heir) is some(now)
    and now.has_contents_of(was)
    and heir != id
    and now.is_new()
    and now.stands_alone()
    and not @has_record(heir)
    and @tags.has_made(heir)
    and not before.tags.has_made(heir)
}

// Makes a draft a new file, as near its old place as possible, and returns its id. What's on the
// card keeps its name, since other machines may have seen it there.
fn Volume.set_aside(edit self, id: Tag, old_path: Str) -> Tag {
  claim @tags.follows(old @tags) and @has_new_heir(old self, id, result)
  claim not (old @drafts).has(result) and not @drafts.has(id)
  claim every other: Tag {
    other == id or other == result or identical(@drafts.get(other), (old @drafts).get(other))
  }

  new_id = @new_id()
  var draft = @drafts.swap_remove(id) else panic("only a draft is displaced")
  parent = if @store.catalog.is_folder(draft.record.parent) {
    draft.record.parent
  } else {
    tag.root
  }

  wanted = draft.record.name
  has_rival = parent == draft.record.parent and @store.catalog.names.get(parent, wanted) is not none
  draft.move_to(parent, merge.free_name(wanted, name => @child(parent, name) is not none))
  draft.detach(new_id)
  @add_draft(draft)
  @news.notices.push(
    if has_rival {
      :kept_both(@path_in(parent, wanted), @path_to(new_id))
    } else {
      :rescued(old_path, @path_to(new_id))
    }
  )

  new_id
}

fn Volume.notice_changes(edit self, id: Tag, old_path: Str, is_edited: Bool) {
  if not @has_file(id) { return @news.notices.push(:removed(old_path)) }
  new_path = @path_to(id)
  if new_path != old_path { @news.notices.push(:moved(old_path, new_path)) }
  if is_edited { @news.notices.push(:updated(new_path)) }
}
