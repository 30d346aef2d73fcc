// The card's ledgers in memory, with indexes over them. It only ever holds what is saved, so there
// is no unsaved bookkeeping that could go stale. Replacing a ledger costs time for that ledger
// alone.

part proofs/catalog

import ../card { block_size }
import ./error { Error }
import ./geometry { Geometry, Region }
import ./ledger { Ledger, Record, Run }
import ./names { Names }
import ./space { Bitmap, run_batch }
import ./tag { Tag }

// New records go in a region this many at a time, so that no ledger grows long while others are
// empty, and files that are made together are still saved together.
const record_batch = 64

data Entry { record: Record, region: Region }

pub type Catalog {
  pub readonly shape: Geometry,
  pub readonly ledgers: List<Ledger>,
  pub readonly names: Names = Names(),
  pub readonly used: Bitmap,
  entries: Map<Tag, Entry> = Map(),
  // Each file's runs, in order of their indexes.
  runs: Map<Tag, List<Run>> = Map(),
}
  claim @ledgers.size == @shape.regions and @used.size == @shape.data_blocks()
  // No block has two owners.
  claim every region, ledger in @ledgers { ledger.belongs_in(@shape, region) }
  // An id only ever leads to its own record and its own blocks.
  claim every id, entry in @entries { entry.record.id == id }
  claim is_filed(@runs)

// Whether the indexes of records, runs and used blocks say just what the ledgers do.
pub spec fn Catalog.is_indexed(self) -> Bool { @indexes(@ledgers) }

spec fn Catalog.indexes(self, ledgers: [Ledger]) -> Bool {
  @indexes_records(ledgers) and @indexes_runs(ledgers) and @indexes_blocks(ledgers)
}

spec fn Catalog.indexes_records(self, ledgers: [Ledger]) -> Bool {
  every entry: Entry {
    (@entries.get(entry.record.id) == entry) == has_entry(ledgers, entry)
  }
}

spec fn Catalog.indexes_runs(self, ledgers: [Ledger]) -> Bool {
  every run: Run { @has_run(run) == has_run(ledgers, run) }
}

spec fn Catalog.indexes_blocks(self, ledgers: [Ledger]) -> Bool {
  every block in 0..@used.size {
    @used.has(block) == any run: Run { has_run(ledgers, run) and covers(run, block) }
  }
}

pub spec fn Catalog.has_run(self, run: Run) -> Bool { lists(@runs, run) }

// Whether one of the file's runs puts each of the part's blocks where the part does.
pub spec fn Catalog.gives(self, file: Tag, part: Run) -> Bool {
  any run: Run {
    @has_run(run)
      and run.file == file
      and run.index <= part.index
      and part.index + part.count <= run.index + run.count
      and part.block - run.block == part.index - run.index
  }
}

spec fn has_entry(ledgers: [Ledger], entry: Entry) -> Bool {
  entry.region < ledgers.size and ledgers[entry.region].records.has(entry.record)
}

spec fn has_run(ledgers: [Ledger], run: Run) -> Bool {
  any ledger in ledgers { ledger.runs.has(run) }
}

spec fn covers(run: Run, block: Int) -> Bool { run.block <= block < run.block + run.count }

// A change to save. `put` has all of the file's runs, in order of their indexes.
pub type Update = put(Record, List<Run>) | remove(Tag)

pub spec fn Update.id(self) -> Tag {
  match self {
    :put(record, _) => record.id
    :remove(id) => id
  }
}

pub spec fn is_named(updates: [Update], id: Tag) -> Bool {
  any update in updates { update.id() == id }
}

// Whether each update has only its own file's runs.
pub spec fn keep_to_their_files(updates: [Update]) -> Bool {
  every update in updates {
    if update is :put(record, runs) {
      every run in runs { run.file == record.id }
    }
  }
}

// What a replacement of ledgers did.
pub data Replaced {
  old_ledgers: Map<Region, Ledger>,
  // The files that are new, or whose contents have changed.
  edited: Set<Tag>,
}

// The entries and runs that one set of ledgers has, and another lacks.
data Difference { entries: List<Entry> = [], runs: List<Run> = [] }

pub fn Catalog.new(shape: Geometry) -> Catalog {
  claim result.is_indexed() and result.shape == shape
  claim every ledger in result.ledgers { ledger == Ledger {} }

  Catalog {
    shape,
    ledgers: List.filled(shape.regions, Ledger {}),
    used: Bitmap(shape.data_blocks()),
  }
}

pub fn Catalog.record(self, id: Tag) -> read Record? { (try @entries.get(id)).record }

// Returns none for a folder, even one that has the id that a file had.
pub fn Catalog.file(self, id: Tag) -> read Record? {
  record = try @record(id)
  if record.kind == :file { record } else { none }
}

pub fn Catalog.is_folder(self, id: Tag) -> Bool { id == tag.root or @record(id)?.kind == :folder }

// Follows a path's names down from the top folder. `unsaved` has the files that aren't on the card.
pub fn Catalog.find(self, names: [Str], unsaved: Names = Names()) -> Tag fails Error {
  var id = tag.root
  for name in names {
    if not @is_folder(id) { fail :not_a_folder }
    id = (@names.get(id, name) else unsaved.get(id, name)) else fail :not_found
  }

  id
}

// Whether a new record's id is unused, and its folder is there and has nothing of that name.
pub fn Catalog.is_free(self, record: Record) -> Bool {
  @record(record.id) is none
    and @is_folder(record.parent)
    and @names.get(record.parent, record.name) is none
}

pub fn Catalog.runs_of(self, file: Tag) -> [Run] { @runs.get(file) else return [] }

// Returns the first of the regions that have about the fewest runs.
pub fn Catalog.quiet_region(self) -> Region {
  @ledgers.find_min_by(ledger => ledger.runs.size / run_batch) else panic("a card has a region")
}

// Returns the parts of a file's runs that hold its blocks from index `from` up to `to`.
pub fn Catalog.runs_between(self, file: Tag, from: Int, to: Int) -> List<Run> {
  claim every part in result { @gives(file, part) }

  runs = @runs_of(file)
  var parts = List<Run>()
  for run in runs[runs.partition_point(each => each.index + each.count <= from)..] {
    index = max(run.index, from)
    count = min(run.index + run.count, to) - index
    if count <= 0 { break }
    parts.push(Run { file, index, block: run.block + index - run.index, count })
  }

  parts
}

// Returns the ledgers that the updates would change, as they would be afterward. The card has to
// have room for each new record, once the updates before it are made.
pub fn Catalog.plan(self, updates: [Update]) -> Map<Region, Ledger> {
  proved require keep_to_their_files(updates)

  // Every other file keeps its record and its blocks, and the new records are all there.
  claim every region, ledger in result {
    region < @ledgers.size and is_same_but_for(updates, ledger, @ledgers[region])
  }

  claim has_new_records(result, updates)

  var fresh = Map<Region, Ledger>(), old_records = Set<Tag>(), old_runs = Set<Run>()
  var counts = @ledgers.map(ledger => Int(ledger.records.size))
  for done, update in updates {
    invariant is_only_of(updates, fresh) and has_new_records(fresh, updates[..done])
    invariant every id in old_records { is_named(updates, id) }
    invariant every run in old_runs { is_named(updates, run.file) }

    (id, runs): (Tag, [Run]) = match update {
      :put(record, new_runs) => (record.id, new_runs[..])
      :remove(removed) => (removed, [])
    }

    prove is_named(updates, id)
    home = @entries.get(id)?.region else { @take_record(edit counts) }
    edit ledger = fresh.get_or_insert(home, Ledger {})
    if update is :put(record, _) { ledger.records.push(record) } else { counts[home] -= 1 }
    old_records.add(id)

    for run in runs_only_in(@runs_of(id), runs, run => run.index) {
      invariant is_only_of(updates, fresh) and has_new_records(fresh, updates[..done + 1])
      invariant every earlier in old_runs { is_named(updates, earlier.file) }

      _ = fresh.get_or_insert(@shape.region_of(run.block), Ledger {})
      old_runs.add(run)
    }

    for run in runs_only_in(runs, @runs_of(id), run => run.index) {
      invariant is_only_of(updates, fresh) and has_new_records(fresh, updates[..done + 1])

      fresh.get_or_insert(@shape.region_of(run.block), Ledger {}).runs.push(run)
    }
  }

  spec additions = fresh
  for region, edit ledger in fresh {
    invariant every other: Region {
      if additions.get(other) is some(addition) and not _rest.has(other) {
        other < @ledgers.size
          and fresh.get(other) is some(whole)
          and is_same_but_for(updates, whole, @ledgers[other])
          and every record in addition.records { whole.records.has(record) }
      } else {
        fresh.get(other) == additions.get(other)
      }
    }

    carry_over(@ledgers[region], old_records, old_runs, edit ledger)
  }

  fresh
}

// Adds what's left of a ledger, without the old records and runs, to one that has the new ones.
fn carry_over(before: Ledger, old_records: Set<Tag>, old_runs: Set<Run>, edit ledger: Ledger) {
  claim every record: Record {
    ledger.records.has(record)
      == ((old ledger).records.has(record)
        or (before.records.has(record) and not old_records.has(record.id)))
  }

  claim every run: Run {
    ledger.runs.has(run)
      == ((old ledger).runs.has(run) or (before.runs.has(run) and not old_runs.has(run)))
  }

  ledger.records = before.records.filter(record => not old_records.has(record.id)) + ledger.records
  ledger.runs = before.runs.filter(run => not old_runs.has(run)) + ledger.runs
  ledger.runs.sort_by(run => run.block)
}

// Applies the updates, or returns none and changes nothing if the card would then make no sense.
pub fn Catalog.update(edit self, updates: [Update]) -> Replaced? {
  proved require @is_indexed() and keep_to_their_files(updates)
  claim @is_indexed() and @shape == old @shape
  claim if result is some(replaced) { is_undone_by(old @ledgers, @ledgers, replaced.old_ledgers) }
  claim if result is not none { @is_updated(old self, updates) }

  spec before = self
  fresh = @plan(updates)
  spec planned = fresh
  replaced = try @replace(fresh)
  proof plan_is_followed(before, self, planned, updates)
  replaced
}

// Whether it has the updates' new records, and every other file is just as it was.
pub spec fn Catalog.is_updated(self, before: Catalog, updates: [Update]) -> Bool {
  (every update in updates {
    if update is :put(record, _) { @record(record.id) == record }
  })
    and (every id: Tag { is_named(updates, id) or @record(id) == before.record(id) })
    and every run: Run {
      is_named(updates, run.file) or @has_run(run) == before.has_run(run)
    }
}

// Whether the ids are just those of the files that are new, or have another version.
pub spec fn Catalog.are_edited_since(self, before: Catalog, ids: Set<Tag>) -> Bool {
  every id: Tag {
    ids.has(id) == (@file(id) is some(record) and before.file(id)?.version != record.version)
  }
}

pub spec fn Catalog.has_records_of(self, other: Catalog) -> Bool {
  every id: Tag { @record(id) == other.record(id) }
}

pub spec fn is_undone_by(
  before: [Ledger],
  after: [Ledger],
  old_ledgers: Map<Region, Ledger>,
) -> Bool {
  every region: Region {
    before.get(region) == (old_ledgers.get(region) else after.get(region))
  }
}

// Picks the region for a new record, given how many each has.
fn Catalog.take_record(self, edit counts: [Int]) -> Region {
  limit = @shape.records_per_region
  region = counts.find_min_by(count => (count >= limit, count / record_batch))
    else panic("a card has a region")

  if counts[region] >= limit { panic("the caller checks that there's a record to spare") }
  counts[region] += 1
  region
}

// Puts in new ledgers for some regions. If the card would then make no sense as a whole, it returns
// none and changes nothing.
pub fn Catalog.replace(edit self, take fresh: Map<Region, Ledger>) -> Replaced? {
  proved require @is_indexed()
  claim @is_indexed()
  claim @shape == old @shape
  claim if result is none { @ledgers == old @ledgers and @has_records_of(old self) }
  claim if result is some(replaced) {
    every region: Region {
      if (old fresh).get(region) is some(ledger) {
        @ledgers.get(region) == ledger
          and replaced.old_ledgers.get(region) == (old @ledgers).get(region)
      } else {
        @ledgers.get(region) == (old @ledgers).get(region) and not replaced.old_ledgers.has(region)
      }
    }
  }

  claim if result is some(replaced) { @are_edited_since(old self, replaced.edited) }

  if not fresh.all((region, ledger) => ledger.fits(@shape, region)) { return none }
  (removed, added) = try @compare(fresh)
  if not @has_room_for(added.entries, removed.entries) { return none }

  var edited = Set<Tag>()
  for done, Entry { record, .. } in added.entries {
    invariant are_edits(self, added.entries[..done], edited)

    if record.kind == :file and @file(record.id)?.version != record.version {
      edited.add(record.id)
    }
  }

  spec before = self
  spec after = overlaid(@ledgers, fresh)
  proof ids_stay_unique(before, fresh, removed, added)
  touched = @apply(removed, added)
  proof applying_indexes(before, self, before.ledgers, after, removed, added)
  spec applied = self
  var rooted = Set.of([tag.root])
  if not touched.all(id => @is_sound(id, edit rooted)) {
    _ = @apply(added, removed)
    proof applying_indexes(applied, self, after, before.ledgers, added, removed)
    return none
  }

  proof edits_are_added(before, self, after, added, edited)
  swap_ledgers(edit @ledgers, edit fresh)
  prove @ledgers == after
  Replaced { old_ledgers: fresh, edited }
}

fn swap_ledgers(edit ledgers: [Ledger], edit fresh: Map<Region, Ledger>) {
  claim every region: Region {
    if (old fresh).get(region) is some(ledger) {
      ledgers.get(region) == ledger and fresh.get(region) == (old ledgers).get(region)
    } else {
      ledgers.get(region) == (old ledgers).get(region) and not fresh.has(region)
    }
  }

  for region, edit ledger in fresh {
    invariant every other: Region {
      if (old fresh).get(other) is some(given) and not _rest.has(other) {
        ledgers.get(other) == given and fresh.get(other) == (old ledgers).get(other)
      } else {
        ledgers.get(other) == (old ledgers).get(other)
          and fresh.get(other) == (old fresh).get(other)
      }
    }

    swap(edit ledgers[region], edit ledger)
  }
}

// Returns what the fresh ledgers remove and what they add, or none if they have an id twice.
fn Catalog.compare(self, fresh: Map<Region, Ledger>) -> (Difference, Difference)? {
  proved require @is_indexed()
  proved require every region, ledger in fresh { ledger.belongs_in(@shape, region) }
  claim if result is some((gone, come)) {
    lacks(@ledgers, overlaid(@ledgers, fresh), gone)
      and lacks(overlaid(@ledgers, fresh), @ledgers, come)
      and has_ids_once(fresh)
  }

  spec after = overlaid(@ledgers, fresh)
  var removed = Difference {}, added = Difference {}, seen = Set<Tag>()
  for region, ledger in fresh {
    invariant every entry: Entry {
      if _rest.has(entry.region) {
        not removed.entries.has(entry) and not added.entries.has(entry)
      } else {
        removed.entries.has(entry) == (has_entry(@ledgers, entry) and not has_entry(after, entry))
          and added.entries.has(entry)
            == (has_entry(after, entry) and not has_entry(@ledgers, entry))
          and (seen.has(entry.record.id) or not is_in(fresh, entry))
      }
    }

    invariant every first: Entry {
      every second: Entry {
        _rest.has(first.region) or _rest.has(second.region) or are_told_apart(fresh, first, second)
      }
    }

    invariant every run: Run {
      removed.runs.has(run)
          == (is_only_in(@ledgers, after, @shape, run) and not _rest.has(home_of(@shape, run)))
        and added.runs.has(run)
          == (is_only_in(after, @ledgers, @shape, run) and not _rest.has(home_of(@shape, run)))
    }

    if not add_ids(edit seen, ledger.records) { return none }
    @compare_records(region, ledger.records, edit removed.entries, edit added.entries)

    before = @ledgers[region]
    proof runs_are_at_home(before, @shape, region)
    proof runs_are_at_home(ledger, @shape, region)
    removed.runs.append(runs_only_in(before.runs, ledger.runs, run => run.block))
    added.runs.append(runs_only_in(ledger.runs, before.runs, run => run.block))
  }

  proof runs_are_found_at_home(@ledgers, @shape)
  proof runs_are_found_at_home(after, @shape)
  (removed, added)
}

// Returns false if one of the ids has been seen before.
fn add_ids(edit seen: Set<Tag>, records: [Record]) -> Bool {
  claim if result { are_added(old seen, seen, records) }

  for record in records {
    if not seen.add(record.id) { return false }
  }

  true
}

fn Catalog.compare_records(
  self,
  region: Region,
  records: [Record],
  edit removed: List<Entry>,
  edit added: List<Entry>,
) {
  proved require @is_indexed() and region < @ledgers.size
  spec before = @ledgers[region].records
  claim gains(old removed, removed, region, before, records)
  claim gains(old added, added, region, records, before)

  var kept = Set<Tag>()
  for done, record in records {
    invariant gains(old added, added, region, records[..done], before)
    invariant every earlier in before { kept.has(earlier.id) == records[..done].has(earlier) }

    prove before.has(record) == has_entry(@ledgers, Entry { record, region })
    prove every earlier in before { has_entry(@ledgers, Entry { record: earlier, region }) }
    if @entries.get(record.id) is some(entry)
        and entry.region == region
        and entry.record == record {
      kept.add(record.id)
    } else {
      added.push(Entry { record, region })
    }
  }

  for done, record in @ledgers[region].records {
    invariant gains(old removed, removed, region, before[..done], records)

    if not kept.has(record.id) { removed.push(Entry { record, region }) }
  }
}

// Returns the runs that the others lack. Both lists are in order of the key.
fn runs_only_in(runs: [Run], others: [Run], key: pure fn(Run) -> Int) -> List<Run> {
  claim every run in result { runs.has(run) }
  claim every run in runs { result.has(run) or others.has(run) }
  claim if rises(runs, key) and rises(others, key) {
    every run in result { not others.has(run) }
  }

  var only = List<Run>(), at = 0
  for done, run in runs {
    invariant if rises(runs, key) and rises(others, key) {
      (every each in only { not others.has(each) }) and every i in 0..at {
        every j in done..runs.size { key(others[i]) < key(runs[j]) }
      }
    }

    while at < others.size and key(others[at]) < key(run) { at += 1 }

    if at == others.size or others[at] != run { only.push(run) }
  }

  only
}

// Whether each added record's id and name will be its own, once the removed ones have gone.
fn Catalog.has_room_for(self, added: [Entry], removed: [Entry]) -> Bool {
  claim if result {
    every entry in added {
      if @entries.has(entry.record.id) { has_id(removed, entry.record.id) }
    }
  }

  leaving = Set.of(removed.map(entry => entry.record.id))
  var arriving = Set<(Tag, Str)>()
  for Entry { record, .. } in added {
    if @entries.has(record.id) and not leaving.has(record.id) { return false }
    if @names.get(record.parent, record.name) is some(id) and not leaving.has(id) { return false }
    if not arriving.add((record.parent, record.name[..])) { return false }
  }

  true
}

// Updates the indexes, and returns the ids whose records or runs changed.
fn Catalog.apply(edit self, removed: Difference, added: Difference) -> Set<Tag> {
  claim @shape == old @shape and @ledgers == old @ledgers
  claim is_applied(old self, self, removed, added)

  mark_blocks(edit @used, removed.runs, false)
  mark_blocks(edit @used, added.runs, true)
  var touched = exchange_runs(edit @runs, removed.runs, added.runs)
  exchange_entries(edit @entries, removed.entries, added.entries)
  for Entry { record, .. } in removed.entries {
    @names.remove(record)
    touched.add(record.id)
  }

  for Entry { record, .. } in added.entries {
    @names.add(record)
    touched.add(record.id)
  }

  touched
}

fn mark_blocks(edit used: Bitmap, runs: [Run], is_used: Bool) {
  claim used.size == old used.size
  claim every block in 0..used.size {
    used.has(block) == if any_covers(runs, block) { is_used } else { (old used).has(block) }
  }

  for run in runs { used.set(run.block, run.count, is_used) }
}

// Returns the files whose runs changed.
fn exchange_runs(edit runs: Map<Tag, List<Run>>, removed: [Run], added: [Run]) -> Set<Tag> {
  proved require is_filed(runs)
  claim is_filed(runs) and are_listed(old runs, runs, removed, added)

  var touched = Set<Tag>()
  for done, run in removed {
    invariant every earlier in removed[..done] { touched.has(earlier.file) }

    touched.add(run.file)
  }

  leaving = Set.of(removed)
  for file in touched {
    invariant is_filed(runs)
    invariant every run: Run {
      lists(runs, run) == (lists(old runs, run) and (_rest.has(run.file) or not removed.has(run)))
    }

    runs[file].retain(run => not leaving.has(run))
  }

  for done, run in added {
    invariant is_filed(runs) and are_listed(old runs, runs, removed, added[..done])

    runs.get_or_insert(run.file, []).push(run)
    touched.add(run.file)
  }

  for file in touched {
    invariant is_filed(runs) and are_listed(old runs, runs, removed, added)

    if runs[file].is_empty() {
      runs.swap_remove(file)
    } else {
      runs[file].sort_by(run => run.index)
    }
  }

  touched
}

fn exchange_entries(edit entries: Map<Tag, Entry>, removed: [Entry], added: [Entry]) {
  claim are_exchanged(old entries, entries, removed, added)

  for done, entry in removed {
    invariant are_exchanged(old entries, entries, removed[..done], [])

    entries.swap_remove(entry.record.id)
  }

  for entry in added { entries[entry.record.id] = entry }
}

// Only a folder has children, only a file has blocks, and everything is under the top folder.
// `rooted` remembers the folders that are known to be.
fn Catalog.is_sound(self, id: Tag, edit rooted: Set<Tag>) -> Bool {
  if @names.has_children(id) and not @is_folder(id) { return false }
  record = @record(id) else return not @runs.has(id)

  var end = 0
  for run in @runs_of(id) {
    if record.kind == :folder or run.index < end { return false }
    end = run.index + run.count
  }

  end <= record.size.ceil_div(block_size) and @reaches_root(record.parent, edit rooted)
}

fn Catalog.reaches_root(self, start: Tag, edit rooted: Set<Tag>) -> Bool {
  var chain = Set<Tag>(), folder = start
  while not rooted.has(folder) {
    record = @record(folder) else return false
    if record.kind != :folder or not chain.add(folder) { return false }
    folder = record.parent
  }

  rooted.add_all(chain)
  true
}
