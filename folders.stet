// Listing folders, and changing the tree. Each change is saved before its call returns.

part of cardfs

pub data Entry { name: Text, kind: Kind, size: Size }

// Returns what's in a folder, in order of name. The top folder's path is "" or "/".
pub fn Volume.list(self, folder: Str) -> List<Entry> fails Error {
  entries = @children(@find_folder(path.split(folder))).map(child => {
    record = @record(child)
    Entry { name: record.name, kind: record.kind, size: record.size }
  })

  entries.sorted_by(entry => entry.name[..])
}

// Returns the paths of each original and its copy, in order of the copy's and then the original's.
// It goes by name alone: they're two files in one folder, saved or not, and a conflict on the first
// could give the second's name.
//
// A few thousand long names can make more pairs than memory holds, so it fails as too large if the
// paths come to more than `limit` bytes.
pub fn Volume.conflicts(self, limit: Size = default_read_limit) -> List<(Text, Text)> fails Error
    uses nothing {
  var pairs = List<(Text, Text)>(), size = 0, folders: List<Tag> = [tag.root]
  while folders.pop() is some(folder) {
    var names = List<Str>()
    for id in @children(folder) {
      record = @record(id)
      if record.kind == :folder { folders.push(id) } else { names.push(record.name) }
    }

    merge.visit_conflicts(names, (original, other) => {
      pair = (@path_in(folder, original), @path_in(folder, other))
      size += pair.0.size + pair.1.size
      if size > limit { fail :too_large }
      pairs.push(pair)
    })
  }

  pairs.sort_by(((original, other)) => (other[..], original[..]))
  pairs.dedup()
  pairs
}

pub fn Volume.make_folder(edit self, at: Str) fails Error uses Card {
  @catch_up()
  record = @new_record(at, :folder)
  @store.save([:put(record, [])], [], @tags.next())
}

// Renames or moves a file or a folder. It never replaces another.
pub fn Volume.rename(edit self, from: Str, to: Str) fails Error uses Card {
  id = @find_to_change(from)
  (parent, name) = @free_place(to)
  if @is_inside(parent, id) { fail :into_itself }

  if @store.catalog.record(id) is some(saved) {
    moved = Record { ..saved, parent, name }
    @store.save([:put(moved, copy @store.catalog.runs_of(id))], [], @tags.next())
  }

  if edit @drafts.get(id) is some(draft) {
    if draft.is_new() { @new_names.remove(draft.record) }
    draft.move_to(parent, name)
    if draft.is_new() { @new_names.add(draft.record) }
  }
}

// Removes an empty folder, or a file along with its unsaved writes. Its handles then fail as gone.
pub fn Volume.remove(edit self, at: Str) fails Error uses Card {
  id = @find_to_change(at)
  spec caught_up = self
  if @store.catalog.names.has_children(id) or @new_names.has_children(id) { fail :not_empty }
  if @store.catalog.record(id) is not none { @store.save([:remove(id)], [], @tags.next()) }

  // The other drafts' files are as they were.
  prove every other: Tag {
    other == id or @store.catalog.record(other) == caught_up.store.catalog.record(other)
  }

  _ = @take_draft(id)
}

fn Volume.find_to_change(edit self, at: Str) -> Tag fails Error {
  claim @keeps_handles_of(old self)
  claim if (old self).is_current() { @is_current() and @keeps_work_of(old self) }

  names = path.split(at)
  if names.is_empty() { fail :bad_path }
  @catch_up_to_change()
  @find(names)
}
