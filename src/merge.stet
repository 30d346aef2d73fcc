// Names a conflict's copy, and finds the pairs of names that a conflict could give.

import ./error { Error }
import ./geometry { max_name_size }
import ./path { Name }

// Returns the name if it's free, or else the first of "log (conflict 1).txt" and so on that is.
pub fn free_name(name: Name, is_taken: fn(Str) -> Bool) -> Name {
  var candidate = copy name, number = 0
  while is_taken(candidate) {
    number += 1
    candidate = conflict_name(name, number)
  }

  candidate
}

fn conflict_name(name: Str, number: Int) -> Name {
  mark = " (conflict {number})"
  Frame { before, after, .. } = frame_for(name, mark.size)
  "{before}{mark}{after}"
}

// A copy's name, without its mark. Marks of one size all get the same frame from a name.
data Frame { before: Str, mark_size: Int, after: Str }

// Keeps the extension, so that the same program opens the copy, and shortens the rest to fit.
fn frame_for(name: Str, mark_size: Int) -> Frame {
  room = max_name_size - mark_size
  if name.cut_last('.') is (stem, some(extension))
      and not stem.is_empty()
      and extension.size < room {
    Frame {
      before: stem.first_bytes(room - extension.size - 1),
      mark_size,
      after: name[stem.size..],
    }
  } else {
    Frame { before: name.first_bytes(room), mark_size, after: "" }
  }
}

// Returns what's around a mark that ends at this offset of the name, if one does.
fn frame_at(name: Str, end: Size) -> Frame? {
  (before, rest) = (try name[..end].strip_suffix(")")).cut_last_text(" (conflict ")
  digits = try rest
  if digits.starts_with("0") or digits.bytes.parse_digits(10) is none { return none }
  Frame { before, mark_size: end - before.size, after: name[end..] }
}

// Visits each two of the names where a conflict on the first could give the second, in no order,
// and perhaps twice. They aren't collected, since long names may nearly all pair with each other.
pub fn visit_conflicts(names: [Str], visit: fn(Str, Str) fails Error) fails Error {
  var copies = Map<Frame, Set<Str>>(), mark_sizes = Set<Int>()
  for name in names {
    // A mark comes last, or just before the extension.
    for end in [name.size, name.cut_last('.').0.size] {
      frame = frame_at(name, end) else continue
      copies.get_or_insert(frame, Set()).add(name)
      mark_sizes.add(frame.mark_size)
    }
  }

  for mark_size in mark_sizes {
    for name in names {
      for other in copies.get(frame_for(name, mark_size)) else continue {
        // A name of the greatest length may be shortened into itself.
        if other != name { visit(name, other) }
      }
    }
  }
}
