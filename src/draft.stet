// A file with unsaved writes.
//
// Another machine may reuse any of the file's saved blocks while this one sleeps. So a draft that
// outlasts a call holds the whole file, and not only the pages that were written.

import ../card { block_size }
import ./error { Error }
import ./failed_saves { Lineage, Replacement }
import ./geometry { Geometry }
import ./ledger { Record, Run }
import ./path { Name }
import ./space { Bitmap, Homes }
import ./tag { Tag }

// The block that has a page already, or the one that's promised to it.
pub type Place = saved(Size) | promised(Size) | homeless

pub data Page {
  bytes: List<u8>,
  place: Place,
  // Where the draft's last try at saving put it, unless it has been written to since.
  tried_in: Size? = none,
}

pub type Draft {
  pub readonly record: Record,
  pub readonly lineage: Lineage,
  // By index in the file. One that's missing is all zeros. Bytes past the file's end mean nothing.
  pub readonly pages: Map<Int, Page>,
  // How many of the base's blocks haven't been cut off.
  kept_blocks: Size,
}
  // The version that it last tried to save is the one in its record.
  claim @lineage.attempt is none or @lineage.attempt == @record.version
  // If it says that it hasn't been edited since that try, it hasn't.
  claim every pub method except [begin_save, note_failed_replace, take_pages] {
    if @lineage.attempt is not none and not @lineage.is_edited_since_attempt {
      @lineage == old @lineage and @has_contents_of(old self)
    }
  }
  // The same goes for a replace that it remembers.
  claim every pub method except [note_failed_replace, take_pages] {
    if @lineage.replacement is not none {
      @lineage.replacement == old @lineage.replacement and @has_contents_of(old self)
    }
  }
  // It stays the draft of one version of one file, until it's detached or rebased.
  claim every pub method except [detach, rebase] {
    @record.id == old @record.id and @lineage.base == old @lineage.base
  }
  // Moving it, saving it, and losing or finding homes never change a byte of it.
  claim every pub method except [write, resize, take_pages] { @has_contents_of(old self) }
  // Nothing that's unsaved comes to count as saved, unless the last try turns out to have saved it.
  claim every pub method except [rebase] { @relies_on_no_more_than(old self) }
  // A page that says where that try put it still has the bytes that it had then.
  claim every pub method except [begin_save] { @keeps_tries_of(old self) }

spec fn Draft.keeps_tries_of(self, before: Draft) -> Bool {
  every index, page in @pages {
    if page.tried_in is not none {
      before.pages.get(index) is some(was)
        and was.tried_in == page.tried_in
        and was.bytes == page.bytes
    }
  }
}

pub spec fn Draft.relies_on_no_more_than(self, before: Draft) -> Bool {
  @kept_blocks <= before.kept_blocks and every index, page in @pages {
    if page.place is :saved(_) { before.pages.get(index)?.place == page.place }
  }
}

// Whether it relies on none of its base's blocks.
pub spec fn Draft.stands_alone(self) -> Bool {
  @kept_blocks == 0 and every _, page in @pages { page.place is not :saved(_) }
}

// Whether it relies only on blocks where the earlier draft's last try put pages that it still had.
pub spec fn Draft.relies_on_try_of(self, before: Draft) -> Bool {
  (every index, page in @pages {
    if page.place is :saved(block) { before.pages.get(index)?.tried_in == block }
  })
    and (@kept_blocks == 0 or any index, page in before.pages {
      page.tried_in is not none and @kept_blocks <= index + 1
    })
}

pub spec fn Draft.has_contents_of(self, other: Draft) -> Bool {
  @record.size == other.record.size and has_same_bytes(@pages, other.pages)
}

// Whether none of its homes is a block that's in use.
pub spec fn Draft.avoids(self, used: Bitmap) -> Bool {
  every _, page in @pages {
    if page.place is :promised(block) { block < used.size and not used.has(block) }
  }
}

spec fn has_same_bytes(pages: Map<Int, Page>, others: Map<Int, Page>) -> Bool {
  every index: Int { pages.get(index)?.bytes == others.get(index)?.bytes }
}

pub fn Draft.of_new_file(take record: Record) -> Draft {
  Draft { record, lineage: Lineage(none), pages: Map(), kept_blocks: 0 }
}

// `taken_over` is a version that a discarded draft failed to save, and that this one may replace.
pub fn Draft.of_saved_file(
  take record: Record,
  take pages: Map<Int, Page>,
  taken_over: Tag? = none,
) -> Draft {
  lineage = Lineage(record.version, taken_over)

  // A draft's record always has the version of its last try, so that the version which is
  // remembered is the one that was written. This one is never saved, since `begin_save` gives it a
  // new one.
  if taken_over is some(version) { record.version = version }
  Draft { lineage, kept_blocks: record.size.ceil_div(block_size), record, pages }
}

pub fn Draft.is_new(self) -> Bool { @lineage.base is none }

pub fn Draft.move_to(edit self, parent: Tag, take name: Name) {
  @record.parent = parent
  @record.name = name
}

// Each try at saving has a version of its own, so that a version always means the same blocks.
pub fn Draft.begin_save(edit self, version: Tag) {
  claim @lineage.attempt == version
  claim every _, page in @pages { page.tried_in == block_of(page.place) }

  @record.version = version
  @lineage.note_attempt(version)
  for _, edit page in @pages { page.tried_in = block_of(page.place) }
}

fn block_of(place: Place) -> Size? {
  if place is :saved(block) | :promised(block) { block } else { none }
}

pub fn Draft.note_failed_replace(edit self, replacement: Replacement) {
  claim @lineage.base == old @lineage.base and @lineage.attempt == old @lineage.attempt
  claim @lineage.is_edited_since_attempt == old @lineage.is_edited_since_attempt
  claim @lineage.replacement == replacement

  @lineage.note_failed_replace(replacement)
}

// Makes its last try at saving its base, since that reached the card after all. Only the pages that
// have been written since stay unsaved. If the try was a discarded draft's, that's all of them.
pub fn Draft.rebase(edit self, edit homes: Homes) {
  claim @record.id == old @record.id and @lineage == Lineage(old @lineage.attempt)
  claim @relies_on_try_of(old self)

  @lineage = Lineage(@lineage.attempt)
  @kept_blocks = 0
  for index, edit page in @pages {
    if page.tried_in is some(block) {
      if page.place is :promised(home) { homes.release(home) }
      page.place = :saved(block)

      // Cutting the file off anywhere before this page would have dropped it.
      @kept_blocks = max(@kept_blocks, index + 1)
    } else if page.place is :saved(_) {
      page.place = :homeless
    }
  }
}

// Makes this the draft of a new file. The blocks that it shared with its old base may have been
// reused, so those pages have to be saved again too.
pub fn Draft.detach(edit self, id: Tag) {
  claim @record.id == id and @lineage == Lineage(none)
  claim @stands_alone()

  @record.id = id
  @lineage = Lineage(none)
  @kept_blocks = 0
  for _, edit page in @pages {
    if page.place is :saved(_) { page.place = :homeless }
  }
}

// The bytes have to be inside the file.
pub fn Draft.read(self, at: Size, edit into: [u8]) {
  var done = 0
  while done < into.size {
    decreases into.size - done

    offset = (at + done) % block_size
    size = min(block_size - offset, into.size - done)
    edit target = into[done..done + size]
    if @pages.get((at + done) / block_size) is some(page) {
      target.copy_from(page.bytes[offset..offset + size])
    } else {
      target.fill(0)
    }

    done += size
  }
}

// Writes all of the bytes, or fails and changes nothing.
pub fn Draft.write(edit self, at: Size, bytes: [u8], edit homes: Homes, used: Bitmap) fails Error {
  require bytes.size > 0
  claim if fails { identical(self, old self) and identical(homes, old homes) }

  end = at + bytes.size
  var needed = 0
  for index in at / block_size..end.ceil_div(block_size) { needed += Int(@needs_home(index)) }
  if at > @record.size and @partial_page() is some(last) and last < at / block_size {
    needed += Int(@needs_home(last))
  }

  if needed > homes.free_blocks(used) { fail :full }
  if at > @record.size { @clear_past_end(edit homes, used) }

  var done = 0
  while done < bytes.size {
    decreases bytes.size - done

    offset = (at + done) % block_size
    size = min(block_size - offset, bytes.size - done)
    edit page = @unsaved_page((at + done) / block_size, edit homes, used)
    page.bytes[offset..offset + size].copy_from(bytes[done..done + size])
    done += size
  }

  @record.size = max(@record.size, end)
  @lineage.note_edit()
}

// Cuts the file off, which needs no space, or adds zeros to it.
pub fn Draft.resize(edit self, size: Size, edit homes: Homes, used: Bitmap) fails Error {
  claim if fails { identical(self, old self) and identical(homes, old homes) }

  if size > @record.size {
    if @partial_page() is some(last) and @needs_home(last) and homes.free_blocks(used) == 0 {
      fail :full
    }

    @clear_past_end(edit homes, used)
  } else {
    blocks = size.ceil_div(block_size)
    for index, page in @pages {
      if index >= blocks and page.place is :promised(block) { homes.release(block) }
    }

    @pages.retain((index, _) => index < blocks)
    @kept_blocks = min(@kept_blocks, blocks)
  }

  @record.size = size
  @lineage.note_edit()
}

// The index of the page that the file ends in the middle of, unless that's a hole.
fn Draft.partial_page(self) -> Int? {
  index = @record.size / block_size
  if @record.size % block_size != 0 and @pages.has(index) { index } else { none }
}

// Bytes that were cut off mustn't come back when the file grows.
fn Draft.clear_past_end(edit self, edit homes: Homes, used: Bitmap) {
  last = @partial_page() else return
  end = @record.size % block_size
  @unsaved_page(last, edit homes, used).bytes[end..].fill(0)
}

fn Draft.needs_home(self, index: Int) -> Bool {
  (@pages.get(index) else return true).place is :saved(_)
}

// Returns a page that's about to be written to.
fn Draft.unsaved_page(edit self, index: Int, edit homes: Homes, used: Bitmap) -> edit Page {
  if @needs_home(index) {
    edit page = @pages.get_or_insert_by(index, () => {
      Page { bytes: List.filled(block_size, u8(0)), place: :homeless }
    })

    page.place = new_home(edit homes, used)
  }

  @pages[index].tried_in = none
  @pages[index]
}

pub spec fn Draft.is_promised(self, index: Int, block: Int) -> Bool {
  @pages.get(index) is some(page) and page.place is :promised(home) and home == block
}

// Returns the index and the home of each page that has been promised one, in order of index.
pub fn Draft.promises(self) -> List<(Int, Size)> {
  claim every (index, block) in result { @is_promised(index, block) }
  claim every index, page in @pages {
    if page.place is :promised(block) { result.has((index, block)) }
  }

  @pages
    .filter_map((index, page) => {
      if page.place is :promised(block) { (index, block) } else { none }
    })
    .sorted()
}

pub fn Draft.homes(self) -> List<Size> { @promises().map(((_, block)) => block) }

// Gives its promised pages the first of these homes instead, in order, and returns how many it
// took.
pub fn Draft.exchange_homes(edit self, blocks: [Size]) -> Size {
  promises = @promises()
  for i, (index, _) in promises { @pages[index].place = :promised(blocks[i]) }
  promises.size
}

// Moves the homes of its whole pages so that they carry on from block `last`, if they can. A last
// page that's partly filled stays out of the way. The next append has to save that in another
// block, which would leave a gap in the line.
pub fn Draft.line_up(edit self, last: Size, edit homes: Homes, used: Bitmap) {
  whole = @promises().filter(((index, _)) => index < @record.size / block_size)
  if whole.is_empty() { return }
  for (_, block) in whole { homes.release(block) }

  var next = homes.room_after(last, whole.size, used)
  for (index, _) in whole {
    block = homes.reserve_from(next, used) else panic("as many blocks were just given back")
    @pages[index].place = :promised(block)
    next = block + 1
  }
}

pub fn Draft.take_pages(edit self) -> Map<Int, Page> { replace(edit @pages, Map()) }

pub fn Draft.homeless_pages(self) -> Int { @pages.count((_, page) => page.place == :homeless) }

// Finds homes for all of its homeless pages or none, and returns how many it found.
pub fn Draft.find_homes(edit self, edit homes: Homes, used: Bitmap) -> Int {
  claim if (old self).avoids(used) { @avoids(used) }

  needed = @homeless_pages()
  if needed > homes.free_blocks(used) { return 0 }
  for _, edit page in @pages {
    if page.place == :homeless { page.place = new_home(edit homes, used) }
  }

  needed
}

fn new_home(edit homes: Homes, used: Bitmap) -> Place {
  :promised(homes.reserve(used) else panic("the free blocks were counted"))
}

// Gives back the homes that are now in use on the card.
pub fn Draft.give_up_taken_homes(edit self, edit homes: Homes, used: Bitmap) {
  claim @avoids(used)

  @release_where(edit homes, block => used.has(block))
}

// Gives back all of its homes.
pub fn Draft.release(edit self, edit homes: Homes) {
  claim every _, page in @pages { page.place is not :promised(_) }

  @release_where(edit homes, _ => true)
}

fn Draft.release_where(edit self, edit homes: Homes, is_lost: fn(Size) -> Bool) {
  for _, edit page in @pages {
    :promised(block) = page.place else continue
    if not is_lost(block) { continue }
    homes.release(block)
    page.place = :homeless
  }
}

// Whether the runs put this index of the file in this block.
pub spec fn places(runs: [Run], index: Int, block: Int) -> Bool {
  any run in runs {
    run.index <= index < run.index + run.count and block - run.block == index - run.index
  }
}

// Whether each block of the runs is a page's home, or one of the base's that's been kept.
spec fn Draft.owns(self, runs: [Run], base_runs: [Run]) -> Bool {
  (every run in runs { run.file == @record.id }) and every index: Int {
    every block: Int {
      if places(runs, index, block) {
        @is_promised(index, block) or (index < @kept_blocks and places(base_runs, index, block))
      }
    }
  }
}

spec fn places_all(runs: [Run], promises: [(Int, Size)]) -> Bool {
  every (index, block) in promises { places(runs, index, block) }
}

// Returns the file's runs as they will be once it's saved, given those of its base.
pub fn Draft.runs(self, base_runs: [Run], shape: Geometry) -> List<Run> {
  claim @owns(result, base_runs)
  claim every index, page in @pages {
    if page.place is :promised(block) { places(result, index, block) }
  }

  promises = @promises()
  var runs = List<Run>(), next = 0
  for run in base_runs {
    invariant 0 <= next <= promises.size
      and @owns(runs, base_runs)
      and places_all(runs, promises[..next])

    end = min(run.index + run.count, @kept_blocks)
    var from = run.index
    while next < promises.size and promises[next].0 < end {
      invariant from >= run.index
      invariant 0 <= next <= promises.size
        and @owns(runs, base_runs)
        and places_all(runs, promises[..next])

      (index, block) = promises[next]
      @add_run(edit runs, from, run.block + from - run.index, index - from, shape)
      @add_run(edit runs, index, block, 1, shape)
      from = max(from, index + 1)
      next += 1
    }

    @add_run(edit runs, from, run.block + from - run.index, end - from, shape)
  }

  for done, (index, block) in promises[next..] {
    invariant @owns(runs, base_runs) and places_all(runs, promises[..next + done])

    @add_run(edit runs, index, block, 1, shape)
  }

  runs
}

// Joins it to the last run, if it carries on from that one in the same region.
fn Draft.add_run(self, edit runs: List<Run>, index: Int, block: Int, count: Int, shape: Geometry) {
  claim if every run in old runs { run.file == @record.id } {
    every run in runs { run.file == @record.id }
  }

  claim every i: Int {
    every b: Int {
      places(runs, i, b)
        == (places(old runs, i, b) or (index <= i < index + count and b - block == i - index))
    }
  }

  if count <= 0 { return }
  if edit runs.last() is some(last)
      and last.index + last.count == index
      and last.block + last.count == block
      and shape.region_of(last.block) == shape.region_of(block) {
    last.count += count
  } else {
    runs.push(Run { file: @record.id, index, block, count })
  }
}
