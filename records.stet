// Records as this machine sees them, with its unsaved changes: finding one by id, and making one.

part of cardfs

fn Volume.find_record(self, id: Tag) -> read Record? {
  if @drafts.get(id) is some(draft) { draft.record } else { @store.catalog.record(id) }
}

fn Volume.record(self, id: Tag) -> read Record {
  @find_record(id) else panic("an id comes from a folder or a live handle")
}

fn Volume.has_file(self, id: Tag) -> Bool { @drafts.has(id) or @store.catalog.file(id) is not none }

fn Volume.new_record(edit self, at: Str, kind: Kind) -> Record fails Error {
  (parent, name) = @free_place(at)
  if @spare_records() <= @new_names.size { fail :too_many_files }
  Record { id: @new_id(), parent, name, kind, version: @tags.next() }
}

// A forged card may have ids that this mount has yet to make, and a handle keeps one after that.
fn Volume.new_id(edit self) -> Tag {
  claim @tags.follows(old @tags) and @tags.has_made(result) and not (old @tags).has_made(result)
  claim not @drafts.has(result) and not @has_record(result)
  claim every _, file in @open_files { file.id != result }

  var id = @tags.next()
  while @find_record(id) is not none or @forged_ids.has(id) { id = @tags.next() }

  id
}

// How many more records the card has room for.
fn Volume.spare_records(self) -> Int {
  @store.catalog.shape.max_records() - @store.catalog.names.size
}
