// From a path to an id, and back. New files count, though they aren't on the card yet.

part of cardfs

fn Volume.find(self, names: [Str]) -> Tag fails Error { @store.catalog.find(names, @new_names) }

fn Volume.find_file(self, at: Str) -> Tag fails Error {
  id = @find(path.split(at))
  if @store.catalog.is_folder(id) { fail :not_a_file }
  id
}

fn Volume.find_folder(self, names: [Str]) -> Tag fails Error {
  id = @find(names)
  if not @store.catalog.is_folder(id) { fail :not_a_folder }
  id
}

// Returns the folder and the name for something that's to be put at a path.
fn Volume.free_place(self, at: Str) -> (Tag, Text) fails Error {
  names = path.split(at)
  name = names.last() else fail :bad_path
  parent = @find_folder(names[..names.size - 1])
  if @child(parent, name) is not none { fail :exists }
  (parent, name)
}

fn Volume.child(self, folder: Tag, name: Str) -> Tag? {
  @store.catalog.names.get(folder, name) else @new_names.get(folder, name)
}

fn Volume.children(self, folder: Tag) -> List<Tag> {
  @store.catalog.names.children(folder) + @new_names.children(folder)
}

fn Volume.path_to(self, id: Tag) -> Text {
  record = @record(id)
  @path_in(record.parent, record.name)
}

// The folders come from the catalog alone, since a draft that's being set aside may have one's id.
fn Volume.path_in(self, folder: Tag, name: Str) -> Text {
  var names: List<Str> = [name], at = folder
  while at != tag.root {
    record = @store.catalog.record(at) else panic("every folder is on the card")
    names.push(record.name)
    at = record.parent
  }

  names.reversed().join("/")
}

fn Volume.is_inside(self, folder: Tag, ancestor: Tag) -> Bool {
  var id = folder
  while id != tag.root and id != ancestor { id = @record(id).parent }
  id == ancestor
}
