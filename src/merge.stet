// Decides what becomes of a draft once the card has changed.

import ./geometry { max_name_size }
import ./path { Name }
import ./tag { Tag }

// The versions that a draft knows of.
pub data Lineage {
  // The version on the card that it was made from, or none if the file isn't on the card.
  base: Tag?,
  // The version that it last tried to save. That save failed, but may have reached the card.
  attempt: Tag? = none,
  is_edited_since_attempt: Bool = false,
}

pub type Verdict =
  // Nobody else has changed the file, so the draft stands.
  | keep
  // The card has just what the draft does.
  | already_saved
  // The card has an earlier state of this draft, which the draft can replace.
  | replace_own_save
  // The file was edited or removed elsewhere, so the draft has to become a file of its own.
  | split

pub fn verdict(lineage: Lineage, on_card: Tag?) -> Verdict {
  // A draft only replaces the version that it was made from, or one that it saved itself.
  claim if result is :keep | :replace_own_save {
    on_card == lineage.base or (on_card is not none and on_card == lineage.attempt)
  }

  // A draft is only dropped if the card has every write in it.
  claim if result == :already_saved {
    on_card is not none and on_card == lineage.attempt and not lineage.is_edited_since_attempt
  }

  // There's never a second copy of a file that nobody else changed.
  claim if on_card == lineage.base { result == :keep }
  claim if on_card is not none and on_card == lineage.attempt { result != :split }

  if on_card == lineage.base { return :keep }
  if on_card is none or on_card != lineage.attempt { return :split }
  if lineage.is_edited_since_attempt { :replace_own_save } else { :already_saved }
}

// Returns the name if it's free, or else the first of "log (conflict 1).txt" and so on that is.
pub fn free_name(name: Name, is_taken: fn(Str) -> Bool) -> Name {
  var candidate = copy name, number = 0
  while is_taken(candidate) {
    number += 1
    candidate = conflict_name(name, number)
  }

  candidate
}

// Keeps the extension, so that the same program opens the copy, and shortens the rest to fit.
fn conflict_name(name: Str, number: Int) -> Name {
  mark = " (conflict {number})"
  room = max_name_size - mark.size
  if name.cut_last('.') is (stem, some(extension))
      and not stem.is_empty()
      and extension.size < room {
    "{stem.first_bytes(room - extension.size - 1)}{mark}.{extension}"
  } else {
    "{name.first_bytes(room)}{mark}"
  }
}
