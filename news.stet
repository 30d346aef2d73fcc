// What `wake` reports, and what it has yet to.

part of cardfs

// What has happened since `wake` last returned.
pub data Report {
  regions_reloaded: Int = 0,
  // Unsaved blocks that were given new homes.
  blocks_relocated: Int = 0,
  // Unsaved blocks that there's no room for now. They wait in memory until some is made.
  blocks_homeless: Int = 0,
  notices: List<Notice> = [],
}

// What became of a file that was open or had unsaved writes. Each Text is a path.
pub type Notice =
  // It, or a folder above it, was moved from the first path to the second.
  | moved(Text, Text)
  // It has no unsaved writes, and now has the other machine's contents, or those from a write or a
  // replace that failed here but reached the card.
  | updated(Text)
  // It was removed, and has no unsaved writes to rescue. Its handles fail as gone.
  | removed(Text)
  // Both machines changed it, or both used its name. The other machine's version is at the first
  // path. This machine's, which its handles follow, is now at the second.
  | kept_both(Text, Text)
  // It or its folder was removed. It had unsaved writes, so it's back as a new file at the second
  // path.
  | rescued(Text, Text)

Notice is Shown {
  fn text(self) -> Text {
    match self {
      :moved(from, to) => "{from} was moved to {to}"
      :updated(at) => "{at} has new contents"
      :removed(at) => "{at} was removed"
      :kept_both(theirs, mine) => "{theirs} is the other machine's, and this one's is now {mine}"
      :rescued(from, to) => "{from} was removed, and its unsaved version is now {to}"
    }
  }
}

// What calls have found since `wake` last returned.
type News {
  // Whether any region of the card has changed. A header that was only mended doesn't count.
  has_changes: Bool = false,
  // The files whose contents aren't what the caller last knew.
  edited_files: Set<Tag> = Set(),
  regions_reloaded: Int = 0,
  blocks_relocated: Int = 0,
  notices: List<Notice> = [],
}
  claim @regions_reloaded >= 0 and @has_changes == (@regions_reloaded > 0)

fn News.note_reload(edit self, reloaded: Reloaded) {
  if not reloaded.regions.is_empty() { @has_changes = true }
  @regions_reloaded += reloaded.regions.size
  @edited_files.add_all(reloaded.edited)
}

// If the card has changed unannounced, a path or a file may not be what the caller thinks it is.
fn News.check_reported(self) fails Error {
  if @has_changes { fail :changed }
}

fn News.take_report(edit self, blocks_homeless: Int) -> Report {
  News { regions_reloaded, blocks_relocated, notices, .. } = replace(edit self, News {})
  Report { regions_reloaded, blocks_relocated, blocks_homeless, notices }
}
