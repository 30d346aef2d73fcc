// Open files. What's written stays in memory until `sync`.

part of cardfs

type Edit = write(Size, [u8]) | resize(Size)

// Makes an empty file, which the next `sync` saves.
pub fn Volume.create(edit self, at: Str) -> Handle fails Error {
  record = @new_record(at, :file)
  @add_draft(Draft.of_new_file(record))
  @new_handle(record.id)
}

pub fn Volume.open(edit self, at: Str) -> Handle fails Error { @new_handle(@find_file(at)) }

// Closing doesn't save the file. Its unsaved writes are kept for the next `sync`.
pub fn Volume.close(edit self, handle: Handle) fails Error {
  if @open_files.swap_remove(handle) is none { fail :closed }
}

fn Volume.has_file(self, id: Tag) -> Bool { @drafts.has(id) or @store.catalog.file(id) is not none }

// Returns where the file is now.
pub fn Volume.path_of(self, handle: Handle) -> Text fails Error { @path_to(@file_of(handle)) }

pub fn Volume.size_of(self, handle: Handle) -> Size fails Error { @record(@file_of(handle)).size }

// Returns how many bytes were read, which is fewer than asked for only at the end of the file.
//
// Once any call has found that another machine edited the file while this handle was open, it fails
// as changed until `wake` has reported that. So the pieces that it reads never mix two versions.
pub fn Volume.read(edit self, handle: Handle, at: Size, edit into: [u8]) -> Size fails Error
    uses Card {
  claim before Volume.read_range(volume, id, _, _, _) { volume.open_files.get(handle)?.id == id }
  claim before Volume.read_range(volume, _, _, _, _) { not volume.is_overtaken(handle) }

  // An earlier call may have found the edit, or this one may.
  if @is_overtaken(handle) { fail :changed }
  id = @prepare_to_read(handle, at, at + into.size)
  if @is_overtaken(handle) { fail :changed }

  size = min(into.size, max(0, @record(id).size - at))
  is_sequential = replace(edit @open_files[handle].read_up_to, at + size) == at
  @read_range(id, at, edit into[..size], if is_sequential { @cache.read_ahead() } else { 0 })
  size
}

// Fails as too large if the file has more than `limit` bytes, which may be more than `size_of`
// said.
pub fn Volume.read_all(edit self, handle: Handle, limit: Size = default_read_limit) -> List<u8>
    fails Error uses Card {
  claim before Volume.read_range(volume, id, _, _, _) { volume.open_files.get(handle)?.id == id }
  claim if succeeds { result.size <= limit }

  id = @prepare_to_read(handle, 0, @size_of(handle))
  if @record(id).size > limit { fail :too_large }
  var bytes = List.filled(@record(id).size, u8(0))
  @read_range(id, 0, edit bytes, 0)
  bytes
}

// The card's blocks may belong to other files by now, so it's checked before any of them is read.
fn Volume.prepare_to_read(edit self, handle: Handle, from: Int, to: Int) -> Tag fails Error {
  claim @keeps_handles_of(old self)
  claim if (old self).is_current() { @is_current() and @keeps_work_of(old self) }
  claim if succeeds { @open_files.get(handle)?.id == result }
  claim every each, _ in @drafts { (old @drafts).has(each) or not @has_record(each) }

  id = @file_of(handle)
  if @drafts.has(id) { return id }
  runs = @store.catalog.runs_between(id, from / block_size, to.ceil_div(block_size))
  if from < to and not runs.all(run => @cache.has_all(run)) { @catch_up() }
  @file_of(handle)
}

fn Volume.read_range(edit self, id: Tag, at: Size, edit into: [u8], ahead: Size) fails Error {
  if @drafts.get(id) is some(draft) { return draft.read(at, edit into) }

  end_block = (at + into.size).ceil_div(block_size) + ahead
  @cache.read_runs(@store.catalog.runs_between(id, at / block_size, end_block), at, edit into)
}

// Writes all of the bytes or none. A gap between the end of the file and `at` reads as zeros.
//
// A write to a file larger than `Options.max_held_bytes` is saved at once. If the card fails then,
// the next `wake` reports the file as updated if the write reached it after all.
pub fn Volume.write(edit self, handle: Handle, at: Size, bytes: [u8]) fails Error uses Card {
  _ = @file_of(handle)
  if bytes.is_empty() { return }
  if at + bytes.size > @capacity() { fail :too_large }
  @change(handle, :write(at, bytes))
}

pub fn Volume.append(edit self, handle: Handle, bytes: [u8]) fails Error uses Card {
  @write(handle, @size_of(handle), bytes)
}

// Cuts the file off, or adds zeros, which take no space until they are written to.
pub fn Volume.resize(edit self, handle: Handle, size: Size) fails Error uses Card {
  if size == @size_of(handle) { return }
  if size > @capacity() { fail :too_large }
  @change(handle, :resize(size))
}

// Throws away a file's unsaved writes, for good, and makes no call to the card. A file that's on
// the card goes back to its saved contents. Any other is removed, and its handles fail as gone.
//
// It fails as changed if a call has found changes that `wake` has yet to report. It can't take back
// a sync or a replace that failed but reached the card, which `wake` then finds.
pub fn Volume.discard(edit self, at: Str) fails Error uses nothing {
  // With nothing to report, it succeeds just when `open` would. Then nothing of that file's is left
  // for a sync to save.
  claim if old @news.has_changes {
    fails Error.changed
  } else {
    succeeds == (Volume.find_file(old self, at) returned _)
  }

  claim if fails { identical(self, old self) }
  claim every Volume.find_file(_, _) returned id { @has_discarded(old self, id) }

  @news.check_reported()
  id = @find_file(at)
  if @take_draft(id) is some(draft) { @failed_saves.note_discarded(id, draft.lineage) }
}

fn Volume.change(edit self, handle: Handle, change: Edit) fails Error {
  claim @keeps_handles_of(old self)
  claim if (old self).is_current() { @is_current() }
  claim before Volume.save_drafts(volume, _) {
    if (old self).is_current() { volume.is_current() }
  }

  claim before Volume.apply(volume, id, _) { volume.open_files.get(handle)?.id == id }

  id = @file_of(handle)
  if @drafts.has(id) { return @apply(id, change) }

  kept_size = if change is :resize(size) { min(size, @record(id).size) } else { @record(id).size }
  is_held = kept_size <= @max_held_bytes
  if is_held { _ = @prepare_to_read(handle, 0, kept_size) } else { @catch_up() }
  record = copy (@store.catalog.file(id) else fail :gone)

  // The caller chose its offset without knowing of the other machine's edit.
  if @news.edited_files.has(id) { fail :changed }

  var pages = Map<Int, Page>()
  if is_held {
    @take_pages(id, 0, kept_size.ceil_div(block_size), edit pages)
  } else {
    for index in partly_changed_pages(change, record.size) {
      @take_pages(id, index, index + 1, edit pages)
    }
  }

  prove not @drafts.has(id) and record.id == id and @version_of(id) == record.version
  @add_draft(Draft.of_saved_file(record, pages, @failed_saves.to_take_over(id)))
  prove if (old self).is_current() { @is_current() }
  {
    @apply(id, change)
    if not is_held {
      if change is :write(at, _) and at == record.size { @line_up_append(id, at) }
      @save_drafts([id])
    }
  } catch e {
    // Dropping one draft leaves the others current.
    prove if (old self).is_current() { @is_current() }
    if @take_draft(id) is some(draft) { @failed_saves.note_abandoned(draft.lineage) }
    fail e
  }

  @failed_saves.note_taken_over(id)
}

// A save takes time for each of its file's runs, so appends mustn't each add one.
fn Volume.line_up_append(edit self, id: Tag, at: Size) {
  claim if (old self).is_current() { @is_current() }

  first = at / block_size
  last = @store.catalog.runs_between(id, first - 1, first).first()?.block else return
  @drafts[id].line_up(last, edit @homes, @store.catalog.used)
}

// Returns the pages of which a change may keep some bytes and replace others.
fn partly_changed_pages(change: Edit, file_size: Size) -> Set<Int> {
  (from, to) = match change {
    :write(at, bytes) => (at, at + bytes.size)
    :resize(size) => (size, size)
  }

  edges = [min(from, file_size), from, to].filter(offset => offset % block_size != 0)
  Set.of(edges.map(offset => offset / block_size))
}

fn Volume.apply(edit self, id: Tag, change: Edit) fails Error {
  claim if (old self).is_current() { @is_current() }

  edit draft = @drafts[id]
  match change {
    :write(at, bytes) => draft.write(at, bytes, edit @homes, @store.catalog.used)
    :resize(size) => draft.resize(size, edit @homes, @store.catalog.used)
  }
}

fn Volume.take_pages(edit self, id: Tag, from: Int, to: Int, edit pages: Map<Int, Page>)
    fails Error {
  claim identical(self, Volume { ..old self, cache: @cache })

  for run in @store.catalog.runs_between(id, from, to) {
    for i, bytes in take @cache.take_blocks(run) {
      pages[run.index + i] = Page { bytes, place: :saved(run.block + i) }
    }
  }
}
