// Handles, and the marks that another machine's edit leaves on them.

part of cardfs

// Stands for one file for as long as it's open, whatever happens to the file's name or record.
pub type Handle { tag: Tag }

Handle is Equal

// Both marks are set when this machine finds that another has edited the file.
data OpenFile {
  id: Tag,
  read_up_to: Size = 0,
  // `replace` refuses it, for good.
  is_outdated: Bool = false,
  // `read` refuses it, until `wake` has reported the edit.
  is_overtaken: Bool = false,
}

fn Volume.new_handle(edit self, id: Tag) -> Handle {
  claim not (old @open_files).has(result) and @open_files.get(result)?.id == id
  claim @tags.follows(old @tags)
  claim every other: Handle {
    other == result or @open_files.get(other) == (old @open_files).get(other)
  }

  if @tags.will_make(id) { @forged_ids.add(id) }
  handle = Handle { tag: @tags.next() }
  @open_files[handle] = OpenFile { id }
  handle
}

fn Volume.file_of(self, handle: Handle) -> Tag fails Error {
  claim succeeds
    == (@open_files.get(handle) is some(file)
      and (@drafts.has(file.id) or @version_of(file.id) is not none))
  claim if succeeds {
    @open_files.get(handle)?.id == result and @find_record(result)?.id == result
  }

  id = @open_files.get(handle)?.id else fail :closed
  if not @has_file(id) { fail :gone }
  id
}

fn Volume.is_overtaken(self, handle: Handle) -> Bool {
  @open_files.get(handle)?.is_overtaken else false
}

// Marks the handles of the files that have just been found edited, unless by this machine itself.
fn Volume.mark_handles(edit self, edited: Set<Tag>) {
  claim every handle: Handle { @has_marked(old self, handle, edited) }

  for _, edit file in @open_files {
    invariant every handle: Handle {
      if _rest.has(handle) {
        @open_files.get(handle) == (old @open_files).get(handle)
      } else {
        @has_marked(old self, handle, edited)
      }
    }

    // If a draft's file was edited elsewhere, its handles follow it to a new file instead.
    if not edited.has(file.id) or @drafts.has(file.id) { continue }
    version = @store.catalog.file(file.id)?.version else continue
    if not @failed_saves.versions.has(version) { file.is_outdated = true }
    if not @failed_saves.recent.has(version) { file.is_overtaken = true }
  }
}

spec fn Volume.has_marked(self, before: Volume, handle: Handle, edited: Set<Tag>) -> Bool {
  was = before.open_files.get(handle) else return not @open_files.has(handle)
  @open_files.get(handle) is some(now)
    and now.id == was.id
    and now.is_outdated
      == (was.is_outdated or before.is_their_edit(was.id, edited, before.failed_saves.versions))
    and now.is_overtaken
      == (was.is_overtaken or before.is_their_edit(was.id, edited, before.failed_saves.recent))
}

spec fn Volume.is_their_edit(self, id: Tag, edited: Set<Tag>, own_versions: Set<Tag>) -> Bool {
  edited.has(id)
    and not @drafts.has(id)
    and @store.catalog.file(id) is some(record)
    and not own_versions.has(record.version)
}

fn clear_overtaken(edit open_files: Map<Handle, OpenFile>) {
  for _, edit file in open_files { file.is_overtaken = false }
}

fn redirect(edit open_files: Map<Handle, OpenFile>, new_ids: Map<Tag, Tag>) {
  claim every handle: Handle {
    if (old open_files).get(handle) is some(was) {
      open_files.get(handle) == OpenFile { ..was, id: new_ids.get(was.id) else was.id }
    } else {
      not open_files.has(handle)
    }
  }

  claim every handle, file in open_files {
    (old open_files).get(handle)?.id == file.id or any _, new_id in new_ids { new_id == file.id }
  }

  for _, edit file in open_files {
    if new_ids.get(file.id) is some(new_id) { file.id = new_id }
  }
}
