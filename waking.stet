// Catching up with what other machines did to the card.

part of cardfs

// What has happened since `wake` last returned.
pub data Report {
  regions_reloaded: Int = 0,
  // Unsaved blocks that were given new homes.
  blocks_relocated: Int = 0,
  // Unsaved blocks that there's no room for now. They wait in memory until some is made.
  blocks_homeless: Int = 0,
  notices: List<Notice> = [],
}

// What became of a file that was open or had unsaved writes. Each Text is a path.
pub type Notice =
  // It, or a folder above it, was moved from the first path to the second.
  | moved(Text, Text)
  // It had no unsaved writes, and now has the other machine's contents.
  | updated(Text)
  // It had no unsaved writes, and was removed. Its handles fail as gone.
  | removed(Text)

Notice is Shown {
  fn text(self) -> Text {
    match self {
      :moved(from, to) => "{from} was moved to {to}"
      :updated(at) => "{at} has new contents"
      :removed(at) => "{at} was removed"
    }
  }
}

// Brings the volume up to date. An untouched card costs one read. If this fails, as it does when
// the slot is empty or has another card, the volume is as it was and can be woken again.
//
// Every other call that goes to the card checks it first in the same way, so forgetting to wake
// loses nothing. What such a call finds is in the next report.
pub fn Volume.wake(edit self) -> Report fails Error uses Card {
  claim Card.write never called

  @catch_up()
  @unreported_edits.clear()
  @news.blocks_homeless = @homeless_blocks()
  replace(edit @news, Report {})
}

fn Volume.catch_up(edit self) fails Error {
  sighting = @store.look() else return
  old_paths = @watched_paths()
  reloaded = @store.reload(sighting)
  @news.regions_reloaded += reloaded.regions.size
  @unreported_edits.add_all(reloaded.edited)

  // A cached block is still right if its region is unchanged, or else if its file is.
  for region in reloaded.regions {
    for run in @store.catalog.ledgers[region].runs {
      if reloaded.edited.has(run.file) { @cache.forget(run) }
    }
  }

  for id, old_path in old_paths {
    if @drafts.has(id) { @merge_draft(id) }
    @notice_changes(id, old_path, reloaded.edited.has(id))
  }

  for _, edit draft in @drafts { draft.give_up_taken_homes(edit @homes, @store.catalog.used) }
  @news.blocks_relocated += @find_homes()
}

// Returns the path of each file that's open or has unsaved writes.
fn Volume.watched_paths(self) -> Map<Tag, Text> {
  ids = @drafts.keys() + @open_files.map((_, file) => file.id)
  Map.of(ids.filter(id => @find_record(id) is not none), id => (id, @path_to(id)))
}

fn Volume.merge_draft(edit self, id: Tag) {
  theirs = @store.catalog.record(id) else return
  @drafts[id].move_to(theirs.parent, theirs.name)
}

fn Volume.notice_changes(edit self, id: Tag, old_path: Str, is_edited: Bool) {
  if @find_record(id) is none { return @news.notices.push(:removed(old_path)) }
  new_path = @path_to(id)
  if new_path != old_path { @news.notices.push(:moved(old_path, new_path)) }
  if is_edited { @news.notices.push(:updated(new_path)) }
}
