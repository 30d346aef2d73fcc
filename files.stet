// Opening, closing and reading files.

part of cardfs

// Makes an empty file, which the next `sync` saves.
pub fn Volume.create(edit self, at: Str) -> Handle fails Error {
  record = @new_record(at, :file)
  @add_draft(Draft.of_new_file(record))
  @new_handle(record.id)
}

pub fn Volume.open(edit self, at: Str) -> Handle fails Error { @new_handle(@find_file(at)) }

// Closing doesn't save the file. Its unsaved writes are kept for the next `sync`.
pub fn Volume.close(edit self, handle: Handle) fails Error {
  if @open_files.swap_remove(handle) is none { fail :closed }
}

// Returns where the file is now.
pub fn Volume.path_of(self, handle: Handle) -> Text fails Error { @path_to(@file_of(handle)) }

pub fn Volume.size_of(self, handle: Handle) -> Size fails Error { @record(@file_of(handle)).size }

// Returns how many bytes were read, which is fewer than asked for only at the end of the file.
//
// Once any call has found that another machine edited the file while this handle was open, it fails
// as changed until `wake` has reported that. So the pieces that it reads never mix two versions.
pub fn Volume.read(edit self, handle: Handle, at: Size, edit into: [u8]) -> Size fails Error
    uses Card {
  claim before Volume.read_range(volume, id, _, _, _) { volume.open_files.get(handle)?.id == id }
  claim before Volume.read_range(volume, _, _, _, _) {
    volume.open_files.get(handle) is some(opened) and not opened.is_overtaken
  }

  // An earlier call may have found the edit, or this one may.
  if @news.has_changes and @is_overtaken(handle) { fail :changed }
  id = @prepare_to_read(handle, at, at + into.size)
  size = min(into.size, max(0, @record(id).size - at))
  edit file = @open_files[handle]
  if file.is_overtaken { fail :changed }

  is_sequential = replace(edit file.read_up_to, at + size) == at
  @read_range(id, at, edit into[..size], if is_sequential { @cache.read_ahead() } else { 0 })
  size
}

// Fails as too large if the file has more than `limit` bytes, which may be more than `size_of`
// said.
pub fn Volume.read_all(edit self, handle: Handle, limit: Size = default_read_limit) -> List<u8>
    fails Error uses Card {
  claim before Volume.read_range(volume, id, _, _, _) { volume.open_files.get(handle)?.id == id }
  claim if succeeds { result.size <= limit }

  id = @prepare_to_read(handle, 0, @size_of(handle))
  if @record(id).size > limit { fail :too_large }
  var bytes = List.filled(@record(id).size, u8(0))
  @read_range(id, 0, edit bytes, 0)
  bytes
}

// The card's blocks may belong to other files by now, so it's checked before any of them is read.
fn Volume.prepare_to_read(edit self, handle: Handle, from: Int, to: Int) -> Tag fails Error {
  claim @keeps_handles_of(old self)
  claim if (old self).is_current() { @is_current() and @keeps_work_of(old self) }
  claim if succeeds { @open_files.get(handle)?.id == result }
  claim every each, _ in @drafts { (old @drafts).has(each) or not @has_record(each) }

  id = @file_of(handle)
  if @drafts.has(id) { return id }
  runs = @store.catalog.runs_between(id, from / block_size, to.ceil_div(block_size))
  if from >= to or runs.all(run => @cache.has_all(run)) { return id }
  @catch_up()
  @file_of(handle)
}

fn Volume.read_range(edit self, id: Tag, at: Size, edit into: [u8], ahead: Size) fails Error {
  if @drafts.get(id) is some(draft) { return draft.read(at, edit into) }

  end_block = (at + into.size).ceil_div(block_size) + ahead
  @cache.read_runs(@store.catalog.runs_between(id, at / block_size, end_block), at, edit into)
}
