// Catching up with what other machines did to the card.

part of cardfs

// What has happened since `wake` last returned.
pub data Report {
  regions_reloaded: Int = 0,
  // Unsaved blocks that were given new homes.
  blocks_relocated: Int = 0,
  // Unsaved blocks that there's no room for now. They wait in memory until some is made.
  blocks_homeless: Int = 0,
  notices: List<Notice> = [],
}

// What became of a file that was open or had unsaved writes. Each Text is a path.
pub type Notice =
  // It, or a folder above it, was moved from the first path to the second.
  | moved(Text, Text)
  // It had no unsaved writes, and now has the other machine's contents.
  | updated(Text)
  // It had no unsaved writes, and was removed. Its handles fail as gone.
  | removed(Text)
  // Both machines changed it, or both used its name. The other machine's version is at the first
  // path. This machine's, which its handles follow, is now at the second.
  | kept_both(Text, Text)
  // It or its folder was removed. It had unsaved writes, so it's back as a new file at the second
  // path.
  | rescued(Text, Text)

Notice is Shown {
  fn text(self) -> Text {
    match self {
      :moved(from, to) => "{from} was moved to {to}"
      :updated(at) => "{at} has new contents"
      :removed(at) => "{at} was removed"
      :kept_both(theirs, mine) => "{theirs} is the other machine's, and this one's is now {mine}"
      :rescued(from, to) => "{from} was removed, and its unsaved version is now {to}"
    }
  }
}

// Brings the volume up to date. An untouched card costs one read. If this fails, as it does when
// the slot is empty or has another card, the volume is as it was and can be woken again.
//
// Every other call that goes to the card checks it first in the same way, so forgetting to wake
// loses nothing. What such a call finds is in the next report.
pub fn Volume.wake(edit self) -> Report fails Error uses Card {
  claim Card.write never called
  claim if Store.look returned none { Card.read.calls.size == 1 and Card.flush never called }

  @catch_up()
  @unreported_edits.clear()
  @news.blocks_homeless = @homeless_blocks()

  // This machine may have made room itself, which doesn't count as a change to the card.
  if @news.blocks_homeless > 0 {
    @news.blocks_relocated += @find_homes()
    @news.blocks_homeless = @homeless_blocks()
  }

  replace(edit @news, Report {})
}

fn Volume.catch_up(edit self) fails Error {
  claim @keeps_handles_of(old self) and @has_same_handles(old self)

  sighting = @store.look() else return
  old_paths = @watched_paths()
  reloaded = @store.reload(sighting)
  @news.regions_reloaded += reloaded.regions.size
  @unreported_edits.add_all(reloaded.edited)

  // A cached block is still right if its region is unchanged, or else if its file is.
  for region in reloaded.regions {
    for run in @store.catalog.ledgers[region].runs {
      if reloaded.edited.has(run.file) { @cache.forget(run) }
    }
  }

  var displaced = List<Tag>()
  for id, old_path in old_paths {
    invariant every each in displaced { (old @drafts).has(each) }
    invariant every each, _ in @drafts { (old @drafts).has(each) }

    if not @drafts.has(id) {
      @notice_changes(id, old_path, reloaded.edited.has(id))
    } else if @merge_draft(id) {
      @unreported_edits.swap_remove(id)  // Any edit on the card was this machine's own.
      @notice_changes(id, old_path, false)
    } else {
      displaced.push(id)
    }
  }

  @set_aside(displaced, old_paths)
  for _, edit draft in @drafts { draft.give_up_taken_homes(edit @homes, @store.catalog.used) }
  @news.blocks_relocated += @find_homes()
}

// Returns the path of each file that's open or has unsaved writes.
fn Volume.watched_paths(self) -> Map<Tag, Text> {
  ids = @drafts.keys() + @open_files.map((_, file) => file.id)
  Map.of(ids.filter(id => @find_record(id) is not none), id => (id, @path_to(id)))
}

// Fits a draft to the card as it is now. Returns false if it needs a new place, and then it has no
// name until it's set aside.
fn Volume.merge_draft(edit self, id: Tag) -> Bool {
  theirs = @store.catalog.record(id)
  verdict = merge.verdict(@drafts[id].lineage, theirs?.version)
  if verdict == :already_saved {
    _ = @take_draft(id)
    return true
  }

  edit draft = @drafts[id]
  if verdict == :keep and draft.is_new() and @store.catalog.is_free(draft.record) { return true }
  if draft.is_new() { @new_names.remove(draft.record) }

  saved = theirs else return false
  draft.move_to(saved.parent, saved.name)
  if verdict == :replace_own_save { draft.detach(id, saved.version) }
  verdict != :split
}

// Makes each of these drafts a new file, as near its old place as possible, and takes its handles
// along. What's on the card keeps its name, since other machines may have seen it there.
fn Volume.set_aside(edit self, ids: [Tag], old_paths: Map<Tag, Text>) {
  claim @tags.follows(old @tags) and @has_same_handles(old self)
  claim every handle, was in old @open_files {
    if @open_files.get(handle) is some(now) and now.id != was.id {
      ids.has(was.id) and @tags.has_made(now.id) and not (old @tags).has_made(now.id)
    }
  }

  var new_ids = Map<Tag, Tag>()
  for id in ids {
    invariant @tags.follows(old @tags)
    invariant every each, heir in new_ids {
      ids.has(each) and @tags.has_made(heir) and not (old @tags).has_made(heir)
    }

    var draft = @drafts.swap_remove(id) else panic("only a draft is displaced")
    parent = if @store.catalog.is_folder(draft.record.parent) {
      draft.record.parent
    } else {
      tag.root
    }

    rival = if parent == draft.record.parent {
      @store.catalog.names.get(parent, draft.record.name)
    } else {
      none
    }

    draft.move_to(
      parent,
      merge.free_name(draft.record.name, name => @child(parent, name) is not none),
    )

    new_id = @tags.next()
    new_ids[id] = new_id
    draft.detach(new_id, none)
    @add_draft(draft)
    @news.notices.push(
      if rival is some(theirs) {
        :kept_both(@path_to(theirs), @path_to(new_id))
      } else {
        :rescued(old_paths[id], @path_to(new_id))
      }
    )
  }

  redirect(edit @open_files, new_ids)
}

fn redirect(edit open_files: Map<Handle, OpenFile>, new_ids: Map<Tag, Tag>) {
  claim every handle: Handle {
    if (old open_files).get(handle) is some(was) {
      open_files.get(handle)?.id == (new_ids.get(was.id) else was.id)
    } else {
      not open_files.has(handle)
    }
  }

  for _, edit file in open_files {
    if new_ids.get(file.id) is some(new_id) { file.id = new_id }
  }
}

fn Volume.notice_changes(edit self, id: Tag, old_path: Str, is_edited: Bool) {
  if @find_record(id) is none { return @news.notices.push(:removed(old_path)) }
  new_path = @path_to(id)
  if new_path != old_path { @news.notices.push(:moved(old_path, new_path)) }
  if is_edited { @news.notices.push(:updated(new_path)) }
}
