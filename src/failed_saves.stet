// Tells whether a version on the card is this machine's own failed save.
//
// A save that fails may have reached the card even so, where it mustn't pass for another machine's
// work. Each try has a version of its own, which is remembered in one of two places:
//
// - A draft keeps its last tries in its `Lineage`, which decides what becomes of that draft.
// - `FailedSaves` keeps the tries that have to outlast their drafts, or never had one. It decides
//   whether a file's handles are marked, and hands a discarded draft's try on to the next draft.

import ./catalog { Catalog }
import ./tag { Tag }

// The versions that a draft knows of.
pub type Lineage {
  // The version on the card that it was made from, or none if the file isn't on the card.
  pub readonly base: Tag?,
  // The version that it last tried to save. That save failed, but may have reached the card.
  pub readonly attempt: Tag? = none,
  pub readonly is_edited_since_attempt: Bool = false,
  // The last replace that failed with it as the target or the source, unless it's been edited
  // since.
  pub readonly replacement: Replacement? = none,
}

// A replace, and the version that it gives its target.
pub data Replacement { target: Tag, version: Tag }

// A try that's taken over from a discarded draft has none of this draft's writes, so this one
// counts as edited since.
pub fn Lineage.new(base: Tag?, taken_over: Tag? = none) -> Lineage {
  claim result.base == base and result.attempt == taken_over and result.replacement is none
  claim result.is_edited_since_attempt == (taken_over is not none)

  Lineage { base, attempt: taken_over, is_edited_since_attempt: taken_over is not none }
}

// This forgets the earlier tries.
pub fn Lineage.note_attempt(edit self, version: Tag) {
  self = Lineage { base: @base, attempt: version }
}

pub fn Lineage.note_failed_replace(edit self, replacement: Replacement) {
  @replacement = replacement
}

pub fn Lineage.note_edit(edit self) {
  @is_edited_since_attempt = true
  @replacement = none
}

// Whether the card has the result of a failed replace, whose target or source was just this draft.
pub fn Lineage.is_replaced(self, file: Tag, card: Catalog) -> Bool {
  Replacement { target, version } = @replacement else return false
  card.file(target)?.version == version and (file == target or card.file(file) is none)
}

pub type Verdict =
  // Nobody else has changed the file, so the draft stands.
  | keep
  // The card has just what the draft does.
  | already_saved
  // The card has an earlier state of this draft, which the draft can replace.
  | replace_own_save
  // The file was edited or removed elsewhere, so the draft has to become a file of its own.
  | split

// Decides what becomes of the draft, given the version of its file that the card now has.
pub fn Lineage.verdict(self, on_card: Tag?) -> Verdict {
  // A draft only replaces the version that it was made from, or one that it saved itself.
  claim if result is :keep | :replace_own_save {
    on_card == @base or (on_card is not none and on_card == @attempt)
  }

  // A draft is only dropped if the card has every write in it.
  claim if result == :already_saved {
    on_card is not none and on_card == @attempt and not @is_edited_since_attempt
  }

  // There's never a second copy of a file that nobody else changed.
  claim if on_card == @base { result == :keep }
  claim if on_card is not none and on_card == @attempt { result != :split }

  if on_card == @base { return :keep }
  if on_card is none or on_card != @attempt { return :split }
  if @is_edited_since_attempt { :replace_own_save } else { :already_saved }
}

pub type FailedSaves {
  // The versions that replaces, writes to large files and discarded drafts failed to save.
  pub readonly versions: Set<Tag> = Set(),
  // Those of them that are from since any edit was last found. The others can only turn up on a
  // copy of the card, and may lack an edit that has been read since.
  pub readonly recent: Set<Tag> = Set(),
  // A discarded draft's last try, by file, until that file's next draft takes it over.
  discarded: Map<Tag, Tag> = Map(),
}

pub fn FailedSaves.new() -> FailedSaves { FailedSaves {} }

pub fn FailedSaves.add(edit self, version: Tag) {
  @versions.add(version)
  @recent.add(version)
}

// The draft was made for one change, which failed.
pub fn FailedSaves.note_abandoned(edit self, draft: Lineage) {
  if draft.attempt is some(version) { @add(version) }
}

pub fn FailedSaves.note_discarded(edit self, file: Tag, draft: Lineage) {
  version = draft.attempt else return
  @add(version)
  @discarded[file] = version
}

// The try that the file's next draft takes over, so that it may replace that without a conflict.
pub fn FailedSaves.to_take_over(self, file: Tag) -> Tag? { try @discarded.get(file) }

// This waits until the next draft's first change has succeeded, since it's abandoned otherwise.
pub fn FailedSaves.note_taken_over(edit self, file: Tag) { @discarded.swap_remove(file) }

// The machine has caught up, and found that these files have other versions.
pub fn FailedSaves.note_edits(edit self, files: Set<Tag>) {
  if not files.is_empty() { @recent.clear() }
}
