// Paths and folders. The calls that change them are saved before they return.

part of cardfs

pub data Entry { name: Text, kind: Kind, size: Size }

// Returns what's in a folder, in order of name. The top folder's path is "" or "/".
pub fn Volume.list(self, folder: Str) -> List<Entry> fails Error {
  id = @find_folder(path.split(folder))
  @store.catalog.names.children(id)
    .map(child => {
      record = @record(child)
      Entry { name: record.name, kind: record.kind, size: record.size }
    })
    .sorted_by(entry => entry.name[..])
}

pub fn Volume.make_folder(edit self, at: Str) fails Error uses Card {
  @catch_up()
  record = @new_record(at, :folder)
  @store.save([:put(record, [])], [], @tags.next())
}

// Renames or moves a file or a folder. It never replaces another.
pub fn Volume.rename(edit self, from: Str, to: Str) fails Error uses Card {
  id = @find_to_change(from)
  (parent, name) = @free_place(to)
  if @is_inside(parent, id) { fail :into_itself }

  moved = Record { ..@record(id), parent, name }
  @store.save([:put(moved, copy @store.catalog.runs_of(id))], [], @tags.next())
}

// Removes a file or an empty folder.
pub fn Volume.remove(edit self, at: Str) fails Error uses Card {
  id = @find_to_change(at)
  if @store.catalog.names.has_children(id) { fail :not_empty }
  @store.save([:remove(id)], [], @tags.next())
}

// If the card has changed unannounced, the path may not mean what the caller thinks it does.
fn Volume.find_to_change(edit self, at: Str) -> Tag fails Error {
  names = path.split(at)
  if names.is_empty() { fail :bad_path }
  @catch_up()
  if @news.regions_reloaded > 0 { fail :changed }
  @find(names)
}

fn Volume.record(self, id: Tag) -> read Record {
  @store.catalog.record(id) else panic("an id comes from a folder")
}

fn Volume.child(self, folder: Tag, name: Str) -> Tag? { @store.catalog.names.get(folder, name) }

fn Volume.find(self, names: [Str]) -> Tag fails Error {
  var id = tag.root
  for name in names {
    if not @store.catalog.is_folder(id) { fail :not_a_folder }
    id = @child(id, name) else fail :not_found
  }

  id
}

fn Volume.find_folder(self, names: [Str]) -> Tag fails Error {
  id = @find(names)
  if not @store.catalog.is_folder(id) { fail :not_a_folder }
  id
}

// Returns the folder and the name for something that's to be put at a path.
fn Volume.free_place(self, at: Str) -> (Tag, Text) fails Error {
  names = path.split(at)
  name = names.last() else fail :bad_path
  parent = @find_folder(names[..names.size - 1])
  if @child(parent, name) is not none { fail :exists }
  (parent, name)
}

fn Volume.new_record(edit self, at: Str, kind: Kind) -> Record fails Error {
  (parent, name) = @free_place(at)
  if @spare_records() <= 0 { fail :too_many_files }
  Record { id: @tags.next(), parent, name, kind, version: @tags.next() }
}

fn Volume.spare_records(self) -> Int {
  @store.catalog.shape.max_records() - @store.catalog.names.size
}

fn Volume.is_inside(self, folder: Tag, ancestor: Tag) -> Bool {
  var id = folder
  while id != tag.root and id != ancestor { id = @record(id).parent }
  id == ancestor
}
