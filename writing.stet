// Changing a file's contents. They stay in memory until `sync`, unless it's too large to hold.

part of cardfs

type Edit = write(Size, [u8]) | resize(Size)

// Writes all of the bytes or none. A gap between the end of the file and `at` reads as zeros.
//
// A write to a file larger than `Options.max_held_bytes` is saved at once. If the card fails then,
// the next `wake` reports the file as updated if the write reached it after all.
pub fn Volume.write(edit self, handle: Handle, at: Size, bytes: [u8]) fails Error uses Card {
  _ = @file_of(handle)
  if bytes.is_empty() { return }
  if at + bytes.size > @capacity() { fail :too_large }
  @change(handle, :write(at, bytes))
}

pub fn Volume.append(edit self, handle: Handle, bytes: [u8]) fails Error uses Card {
  @write(handle, @size_of(handle), bytes)
}

// Cuts the file off, or adds zeros, which take no space until they are written to.
pub fn Volume.resize(edit self, handle: Handle, size: Size) fails Error uses Card {
  if size == @size_of(handle) { return }
  if size > @capacity() { fail :too_large }
  @change(handle, :resize(size))
}

fn Volume.change(edit self, handle: Handle, change: Edit) fails Error {
  claim @keeps_handles_of(old self)
  claim if (old self).is_current() { @is_current() }
  claim before Volume.save_drafts(volume, _) {
    if (old self).is_current() { volume.is_current() }
  }

  claim before Volume.apply(volume, id, _) { volume.open_files.get(handle)?.id == id }

  id = @file_of(handle)
  if @drafts.has(id) { return @apply(id, change) }

  kept_size = if change is :resize(size) { min(size, @record(id).size) } else { @record(id).size }
  if kept_size <= @max_held_bytes {
    _ = @prepare_to_read(handle, 0, kept_size)
    @change_and_hold(id, change, kept_size)
  } else {
    @catch_up()
    @change_and_save(id, change)
  }

  @failed_saves.note_taken_over(id)
}

// Loads all of a saved file that the change keeps, as a draft that waits for `sync`.
fn Volume.change_and_hold(edit self, id: Tag, change: Edit, kept_size: Size) fails Error {
  record = @record_to_change(id)
  var pages = Map<Int, Page>()
  @take_pages(id, 0, kept_size.ceil_div(block_size), edit pages)

  @begin_draft(record, pages)
  @apply(id, change) catch e {
    @abandon_draft(id)
    fail e
  }
}

// Loads only the pages at the change's edges, as a draft that's gone when this returns.
fn Volume.change_and_save(edit self, id: Tag, change: Edit) fails Error {
  record = @record_to_change(id)
  var pages = Map<Int, Page>()
  for index in partly_changed_pages(change, record.size) {
    @take_pages(id, index, index + 1, edit pages)
  }

  @begin_draft(record, pages)
  {
    @apply(id, change)
    if change is :write(at, _) and at == record.size { @line_up_append(id, at) }
    @save_drafts([id])
  } catch e {
    @abandon_draft(id)
    fail e
  }
}

// Catching up may just have found that the file was removed, or edited. The caller chose its offset
// without knowing of that edit.
fn Volume.record_to_change(self, id: Tag) -> Record fails Error {
  record = @store.catalog.file(id) else fail :gone
  if @news.edited_files.has(id) { fail :changed }
  record
}

fn Volume.apply(edit self, id: Tag, change: Edit) fails Error {
  claim if (old self).is_current() { @is_current() }

  edit draft = @drafts[id]
  match change {
    :write(at, bytes) => draft.write(at, bytes, edit @homes, @store.catalog.used)
    :resize(size) => draft.resize(size, edit @homes, @store.catalog.used)
  }
}

fn Volume.take_pages(edit self, id: Tag, from: Int, to: Int, edit pages: Map<Int, Page>)
    fails Error {
  claim identical(self, Volume { ..old self, cache: @cache })

  for run in @store.catalog.runs_between(id, from, to) {
    for i, bytes in take @cache.take_blocks(run) {
      pages[run.index + i] = Page { bytes, place: :saved(run.block + i) }
    }
  }
}

// Returns the pages of which a change may keep some bytes and replace others.
fn partly_changed_pages(change: Edit, file_size: Size) -> Set<Int> {
  (from, to) = match change {
    :write(at, bytes) => (at, at + bytes.size)
    :resize(size) => (size, size)
  }

  edges = [min(from, file_size), from, to].filter(offset => offset % block_size != 0)
  Set.of(edges.map(offset => offset / block_size))
}

// A save takes time for each of its file's runs, so appends mustn't each add one.
fn Volume.line_up_append(edit self, id: Tag, at: Size) {
  claim if (old self).is_current() { @is_current() }

  first = at / block_size
  last = @store.catalog.runs_between(id, first - 1, first).first()?.block else return
  @drafts[id].line_up(last, edit @homes, @store.catalog.used)
}
