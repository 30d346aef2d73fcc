// Paths and folders. The calls that change them are saved before they return.

part of cardfs

pub data Entry { name: Text, kind: Kind, size: Size }

// Returns what's in a folder, in order of name. The top folder's path is "" or "/".
pub fn Volume.list(self, folder: Str) -> List<Entry> fails Error {
  entries = @children(@find_folder(path.split(folder))).map(child => {
    record = @record(child)
    Entry { name: record.name, kind: record.kind, size: record.size }
  })

  entries.sorted_by(entry => entry.name[..])
}

// Returns the paths of each original and its copy, in order of the copy's and then the original's.
// It goes by name alone: they're two files in one folder, saved or not, and a conflict on the first
// could give the second's name.
//
// A few thousand long names can make more pairs than memory holds, so it fails as too large if the
// paths come to more than `limit` bytes.
pub fn Volume.conflicts(self, limit: Size = default_read_limit) -> List<(Text, Text)> fails Error
    uses nothing {
  var pairs = List<(Text, Text)>(), size = 0, folders: List<Tag> = [tag.root]
  while folders.pop() is some(folder) {
    var names = List<Str>()
    for id in @children(folder) {
      record = @record(id)
      if record.kind == :folder { folders.push(id) } else { names.push(record.name) }
    }

    merge.visit_conflicts(names, (original, other) => {
      pair = (@path_in(folder, original), @path_in(folder, other))
      size += pair.0.size + pair.1.size
      if size > limit { fail :too_large }
      pairs.push(pair)
    })
  }

  pairs.sort_by(((original, other)) => (other[..], original[..]))
  pairs.dedup()
  pairs
}

pub fn Volume.make_folder(edit self, at: Str) fails Error uses Card {
  @catch_up()
  record = @new_record(at, :folder)
  @store.save([:put(record, [])], [], @tags.next())
}

// Renames or moves a file or a folder. It never replaces another.
pub fn Volume.rename(edit self, from: Str, to: Str) fails Error uses Card {
  id = @find_to_change(from)
  (parent, name) = @free_place(to)
  if @is_inside(parent, id) { fail :into_itself }

  if @store.catalog.record(id) is some(saved) {
    moved = Record { ..saved, parent, name }
    @store.save([:put(moved, copy @store.catalog.runs_of(id))], [], @tags.next())
  }

  if edit @drafts.get(id) is some(draft) {
    if draft.is_new() { @new_names.remove(draft.record) }
    draft.move_to(parent, name)
    if draft.is_new() { @new_names.add(draft.record) }
  }
}

// Removes an empty folder, or a file along with its unsaved writes. Its handles then fail as gone.
pub fn Volume.remove(edit self, at: Str) fails Error uses Card {
  id = @find_to_change(at)
  spec caught_up = self
  if @store.catalog.names.has_children(id) or @new_names.has_children(id) { fail :not_empty }
  if @store.catalog.record(id) is not none { @store.save([:remove(id)], [], @tags.next()) }

  // The other drafts' files are as they were.
  prove every other: Tag {
    other == id or @store.catalog.record(other) == caught_up.store.catalog.record(other)
  }

  _ = @take_draft(id)
}

fn Volume.find_to_change(edit self, at: Str) -> Tag fails Error {
  claim @keeps_handles_of(old self)
  claim if (old self).is_current() { @is_current() and @keeps_work_of(old self) }

  names = path.split(at)
  if names.is_empty() { fail :bad_path }
  @catch_up_to_change()
  @find(names)
}

// Returns the record as this machine sees it, with its unsaved changes.
fn Volume.find_record(self, id: Tag) -> read Record? {
  if @drafts.get(id) is some(draft) { draft.record } else { @store.catalog.record(id) }
}

fn Volume.record(self, id: Tag) -> read Record {
  @find_record(id) else panic("an id comes from a folder or a live handle")
}

fn Volume.path_to(self, id: Tag) -> Text {
  record = @record(id)
  @path_in(record.parent, record.name)
}

// The folders come from the catalog alone, since a draft that's being set aside may have one's id.
fn Volume.path_in(self, folder: Tag, name: Str) -> Text {
  var names: List<Str> = [name], at = folder
  while at != tag.root {
    record = @store.catalog.record(at) else panic("every folder is on the card")
    names.push(record.name)
    at = record.parent
  }

  names.reversed().join("/")
}

fn Volume.children(self, folder: Tag) -> List<Tag> {
  @store.catalog.names.children(folder) + @new_names.children(folder)
}

fn Volume.child(self, folder: Tag, name: Str) -> Tag? {
  @store.catalog.names.get(folder, name) else @new_names.get(folder, name)
}

fn Volume.find(self, names: [Str]) -> Tag fails Error {
  var id = tag.root
  for name in names {
    if not @store.catalog.is_folder(id) { fail :not_a_folder }
    id = @child(id, name) else fail :not_found
  }

  id
}

fn Volume.find_file(self, at: Str) -> Tag fails Error {
  id = @find(path.split(at))
  if @store.catalog.is_folder(id) { fail :not_a_file }
  id
}

fn Volume.find_folder(self, names: [Str]) -> Tag fails Error {
  id = @find(names)
  if not @store.catalog.is_folder(id) { fail :not_a_folder }
  id
}

// Returns the folder and the name for something that's to be put at a path.
fn Volume.free_place(self, at: Str) -> (Tag, Text) fails Error {
  names = path.split(at)
  name = names.last() else fail :bad_path
  parent = @find_folder(names[..names.size - 1])
  if @child(parent, name) is not none { fail :exists }
  (parent, name)
}

fn Volume.new_record(edit self, at: Str, kind: Kind) -> Record fails Error {
  (parent, name) = @free_place(at)
  if @spare_records() <= @new_names.size { fail :too_many_files }
  Record { id: @new_id(), parent, name, kind, version: @tags.next() }
}

// A forged card may have ids that this mount has yet to make, and a handle keeps one after that.
fn Volume.new_id(edit self) -> Tag {
  claim @tags.follows(old @tags) and @tags.has_made(result) and not (old @tags).has_made(result)
  claim not @drafts.has(result) and not @has_record(result)
  claim every _, file in @open_files { file.id != result }

  var id = @tags.next()
  while @find_record(id) is not none or @forged_ids.has(id) { id = @tags.next() }

  id
}

// How many more records the card has room for.
fn Volume.spare_records(self) -> Int {
  @store.catalog.shape.max_records() - @store.catalog.names.size
}

fn Volume.is_inside(self, folder: Tag, ancestor: Tag) -> Bool {
  var id = folder
  while id != tag.root and id != ancestor { id = @record(id).parent }
  id == ancestor
}
