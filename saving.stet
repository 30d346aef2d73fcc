// Saving drafts to the card.

part of cardfs

// The bytes that the card has for files, when it's empty.
pub fn Volume.capacity(self) -> Int { @store.catalog.shape.data_blocks() * block_size }

// The bytes that are neither used nor promised to unsaved writes. Overwriting takes space too,
// since the old block stays on the card until the new one is saved.
pub fn Volume.free_bytes(self) -> Int { @homes.free_blocks(@store.catalog.used) * block_size }

// Returns the paths of the files that are new or have unsaved writes, in order.
pub fn Volume.unsaved_files(self) -> List<Text> { @drafts.map((id, _) => @path_to(id)).sorted() }

// Saves every new file and unsaved write, in one step. If another machine has used up the space or
// the records that they need, it saves the files that still fit, keeps the rest, and fails.
pub fn Volume.sync(edit self) fails Error uses Card {
  claim if succeeds { @drafts.is_empty() and not @store.has_older_header() }

  // It never saves over a file that had no unsaved writes, such as one that was discarded.
  claim before Store.save(saver, updates, _, _) {
    if (old self).is_current() {
      every update in updates {
        (old @drafts).has(update.id()) or saver.catalog.record(update.id()) is none
      }
    }
  }

  if @drafts.is_empty() and not @store.has_older_header() { return }
  @catch_up()

  // A save that failed may have reached only one header, and a bad block there would undo it.
  if @drafts.is_empty() and @store.has_older_header() { @save_drafts([]) }

  // A save frees the blocks that it replaces, which may make room for the drafts that are left.
  while not @drafts.is_empty() {
    invariant if (old self).is_current() { @is_current() }
    invariant if @drafts.is_empty() { not @store.has_older_header() }
    invariant if (old self).is_current() {
      every id, draft in @drafts { (old @drafts).has(id) or draft.is_new() }
    }

    _ = @find_homes()
    ready = @ready_drafts()
    if ready.is_empty() {
      fail if @homeless_blocks() > 0 { :full } else { :too_many_files }
    }

    @deal_homes(ready)
    prove if (old self).is_current() {
      @is_current() and every id, draft in @drafts { (old @drafts).has(id) or draft.is_new() }
    }

    @save_drafts(ready)
  }
}

// Homes were given in the order of the writes. Dealing them out again keeps each file together.
fn Volume.deal_homes(edit self, ids: [Tag]) {
  claim are_alike(@drafts, old @drafts)

  blocks = ids.flat_map(id => @drafts[id].homes()).sorted()
  var dealt = 0
  for id in ids {
    invariant are_alike(@drafts, old @drafts)

    dealt += @drafts[id].exchange_homes(blocks[dealt..])
  }
}

fn Volume.homeless_blocks(self) -> Int { @drafts.map((_, draft) => draft.homeless_pages()).sum() }

// Finds homes for the unsaved pages that have none, and returns how many it found.
fn Volume.find_homes(edit self) -> Int {
  claim are_alike(@drafts, old @drafts)
  claim if (old self).has_free_homes() { @has_free_homes() }

  // A file is saved whole or not at all, so one that can't be mustn't hold on to scarce space.
  is_scarce = @homeless_blocks() > @homes.free_blocks(@store.catalog.used)
  new_files_wait = is_scarce and @spare_records() == 0
  if is_scarce {
    for _, edit draft in @drafts {
      if draft.homeless_pages() > 0 or (new_files_wait and draft.is_new()) {
        draft.release(edit @homes)
      }
    }
  }

  var found = 0
  for _, edit draft in @drafts {
    invariant are_alike(@drafts, old @drafts)
      and if (old self).has_free_homes() { @has_free_homes() }

    if new_files_wait and draft.is_new() { continue }
    found += draft.find_homes(edit @homes, @store.catalog.used)
  }

  found
}

// Returns the drafts that have all of their homes, and a record.
fn Volume.ready_drafts(self) -> List<Tag> {
  var ready = List<Tag>(), spare_records = @spare_records()
  for id, draft in @drafts {
    if draft.homeless_pages() > 0 or (draft.is_new() and spare_records == 0) { continue }
    if draft.is_new() { spare_records -= 1 }
    ready.push(id)
  }

  ready
}

fn Volume.save_drafts(edit self, ids: [Tag]) fails Error {
  claim @tags.follows(old @tags) and identical(@open_files, old @open_files)
  claim if (old self).is_current() { @is_current() }
  claim if succeeds { not @store.has_older_header() }

  // A file's contents only ever replace the version that they were made from.
  claim before Store.save(saver, updates, _, _) {
    if (old self).is_current() {
      every update in updates {
        update is :put(record, _)
          and (old @drafts).get(record.id) is some(draft)
          and saver.catalog.record(record.id)?.version == draft.lineage.base
          and saver.catalog.record(record.id)?.kind != :folder
      }
    }
  }

  claim before Store.save(_, updates, data, _) {
    every id in ids {
      (old @drafts).get(id) is some(draft) and saves_pages(updates, data, draft)
    }
  }

  // It makes no draft, and only drops one once the catalog has it.
  claim every id, _ in @drafts { (old @drafts).has(id) }
  claim if fails { are_alike(@drafts, old @drafts) }
  claim if succeeds {
    every id, draft in old @drafts {
      if ids.has(id) {
        not @drafts.has(id) and @store.catalog.record(id)?.size == draft.record.size
      } else {
        @drafts.get(id) is some(now) and is_like(now, draft)
      }
    }
  }

  @begin_saves(ids)

  var updates = List<Update>(), data = List<Placed>()
  for done, id in ids {
    invariant catalog.keep_to_their_files(updates) and updates.size == done
    invariant every i, update in updates {
      update is :put(record, _) and @drafts.get(ids[i]) is some(each) and record == each.record
    }

    invariant every i, update in updates {
      update is :put(_, runs) and @drafts.get(ids[i]) is some(each) and has_pages(runs, data, each)
    }

    draft = @drafts[id]
    updates.push(:put(draft.record, draft.runs(@store.catalog.runs_of(id), @store.catalog.shape)))
    add_pages(edit data, draft)
  }

  prove every i, id in ids {
    (old @drafts).get(id) is some(draft)
      and updates[i] is :put(_, runs)
      and has_pages(runs, data, draft)
  }

  @store.save(updates, data, @tags.next())

  prove every each: Tag {
    ids.has(each) or @store.catalog.record(each) == (old self).store.catalog.record(each)
  }

  spec saved = @drafts
  for done, id in ids {
    invariant every each: Tag {
      if ids[..done].has(each) {
        not @drafts.has(each)
      } else {
        identical(@drafts.get(each), saved.get(each))
      }
    }

    @cache_saved_draft(id)
  }
}

fn Volume.begin_saves(edit self, ids: [Tag]) {
  claim @tags.follows(old @tags) and are_alike(@drafts, old @drafts)

  for id in ids {
    invariant @tags.follows(old @tags) and are_alike(@drafts, old @drafts)

    @drafts[id].begin_save(@tags.next())
  }
}

fn add_pages(edit data: List<Placed>, draft: Draft) {
  from draft

  claim (old data).is_prefix_of(data)
  claim every _, page in draft.pages {
    page.place is :saved(_)
      or (page.place is :promised(block)
        and any placed in data { placed.block == block and placed.bytes == page.bytes })
  }

  if draft.homeless_pages() > 0 {
    panic("a draft is only saved once all of its pages have homes")
  }

  promises = draft.promises()
  for done, (index, block) in promises {
    invariant (old data).is_prefix_of(data) and data.size == old data.size + done
    invariant every i in 0..done {
      data[old data.size + i].block == promises[i].1
        and data[old data.size + i].bytes == draft.pages[promises[i].0].bytes
    }

    data.push(Placed { block, bytes: draft.pages[index].bytes })
  }
}

// Forgets a draft that has just been saved, and keeps its pages for reading.
fn Volume.cache_saved_draft(edit self, id: Tag) {
  claim not @drafts.has(id)
  claim every other: Tag {
    other == id or identical(@drafts.get(other), (old @drafts).get(other))
  }

  for (_, page) in take @drafts[id].take_pages().into_list() {
    if page.place is :promised(block) { @homes.release(block) }
    if page.place is :saved(block) | :promised(block) { @cache.put(block, page.bytes) }
  }

  _ = @take_draft(id)
}
