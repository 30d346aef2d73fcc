// Three machines take random turns with one card, mostly without waking, and are compared with
// helpers/model.tests. The card may fail in any call, and lose power then or later. It may be
// copied, and changed for its copy, a file's record may be forged into a folder, and a machine may
// be restarted.
//
// The model takes these from the real run: whether a small cache spared a trip to the card, which
// of two files got a name that both wanted, whether a save that failed reached the card, and when
// there's no room for everything, which files were saved and how many blocks have homes.
import random { Rng }
import ../card { Card, block_size }
import ../cardfs { Error, Handle, Notice, Options, Report, Volume }
import ../simulated { SimulatedCard }
import ../src/catalog { Catalog }
import ../src/header { Header }
import ../src/store { Store }
import ../src/tag { Tag }
import ./helpers/forgery { as_folder, forge_records, record_at }
import ./helpers/machines { files_on_card, listing, random_size }
import ./helpers/model { Counter, Item, Saved, Step, Tree, View }
import ./helpers/spy { Call, Spy }

// The real volume, and the model of it.
type Machine {
  volume: Volume,
  handles: List<Handle> = [],
  view: View,
  // The header that it last saw, and how many stamps have differed since it last woke.
  header: Header,
  regions_changed: Int = 0,
  // If its cache can hold the whole card, the editions that have to be in it.
  cached: Set<Int>?,
}

// The real card, and the model of it.
type Slot {
  spy: Spy,
  saved: Saved = Saved {},
  // What a loss of power may go back to, if the last save failed and nobody has seen it since.
  earlier: Saved? = none,
}

// How often the games have met what they're for.
data Tally {
  saves: Int = 0,
  splits: Int = 0,
  replaces: Int = 0,
  failed_replaces: Int = 0,
  discards: Int = 0,
  discarded_attempts: Int = 0,
  notices: Int = 0,
  failed_saves: Int = 0,
  undone_saves: Int = 0,
  swaps: Int = 0,
  forgeries: Int = 0,
  refusals: Set<Error> = Set(),
}

type World { slot: Slot, shelf: Slot, counter: Counter = Counter {}, tally: Tally }

type Outcome = done | got(Text) | woke(Report) | refused(Error)

// Returns a path that's often wanted, or else one that's in use.
fn random_path(edit rng: Rng, view: View) -> Text {
  var paths: List<Text> = [
    "a", "b.txt", "c", "a (conflict 1)", "x", "y", "x/a", "x/b.txt", "y/a", "x/y",
  ]
  paths.extend(view.tree().listing().map(((at, _)) => at).filter(at => at.size < 100))
  paths[rng.below(paths.size)]
}

fn recent_handle(edit rng: Rng, view: View) -> Size {
  view.handles.size - 1 - rng.below(min(view.handles.size, 4))
}

// It's most likely one whose file is there.
fn live_handle(edit rng: Rng, view: View) -> Size {
  for _ in 0..8 {
    handle = rng.below(view.handles.size)
    _ = view.file_of(handle) catch _ { continue }
    return handle
  }

  recent_handle(edit rng, view)
}

fn random_step(edit rng: Rng, view: View) -> Step {
  at = random_path(edit rng, view)
  if view.handles.is_empty() { return :create(at) }
  handle = recent_handle(edit rng, view)
  letter = Char(u8(97 + rng.below(26)))
  match rng.below(37) {
    0..=1 => :create(at)
    2..=5 => :open(at)
    6..=12 =>
      :write(handle, random_size(edit rng), "{letter}".repeat(1 + random_size(edit rng) / 2))
    13..=14 => :resize(handle, random_size(edit rng))
    15..=17 => :read(handle, random_size(edit rng), random_size(edit rng))
    18 => :read_all(handle)
    19 => :make_folder(["x", "y", "x/y"][rng.below(3)])
    20..=21 => :rename(at, random_path(edit rng, view))
    22..=23 => :remove(at)
    24..=26 => :wake
    27..=29 => :sync
    30..=32 => :replace(live_handle(edit rng, view), live_handle(edit rng, view))
    33 => :discard(at)
    34 => :discard(rng.choice(view.unsaved_files()) else at)
    else => {
      // The model finds an unsaved file through a handle, so those stay open.
      older = rng.below(view.handles.size)
      if view.handles[older] is some(number) and view.drafts.has(number) {
        :sync
      } else {
        :close(older)
      }
    }
  }
}

// Most saves write their header at about the seventh call.
fn random_cut(edit rng: Rng) -> Size {
  if rng.chance(0.5) { 5 + rng.below(4) } else { rng.below(16) }
}

fn Machine.perform(edit self, step: Step) -> Outcome fails Error {
  match step {
    :create(at) => @handles.push(@volume.create(at))
    :open(at) => @handles.push(@volume.open(at))
    :close(i) => @volume.close(@handles[i])
    :write(i, at, text) => @volume.write(@handles[i], at, text)
    :resize(i, size) => @volume.resize(@handles[i], size)
    :read(i, at, size) => {
      var bytes = List.filled(size, u8('?'))
      count = @volume.read(@handles[i], at, edit bytes)
      return :got(bytes[..count].utf8_lossy())
    }
    :read_all(i) => return :got(@volume.read_all(@handles[i]).utf8_lossy())
    :discard(at) => @volume.discard(at)
    :make_folder(at) => @volume.make_folder(at)
    :rename(from, to) => @volume.rename(from, to)
    :remove(at) => @volume.remove(at)
    :replace(target, source) => @volume.replace(@handles[target], @handles[source])
    :wake => return :woke(@volume.wake())
    :sync => @volume.sync()
  }

  :done
}

// If there's a cut, the card fails after that many calls.
fn Machine.take_turn(edit self, edit world: World, step: Step, cut: Size?) {
  before = world.slot.bookkeeping()
  if cut is some(calls) { world.slot.spy.card.fail_after(calls) }
  outcome = with Card = edit world.slot.spy {
    @perform(step) catch e { Outcome.refused(e) }
  }

  world.slot.spy.card.stop_failing()
  if outcome is :refused(error) { world.tally.refusals.add(error) }
  calls = world.slot.spy.calls.take()
  is_cut = cut is some(limit) and calls.size > limit
  expect is_cut == (outcome == :refused(:card_failed))
  @check_calls(step, calls, before.header, is_cut)

  if @view.is_idle(step) {
    expect outcome == :done
  } else if not is_cut or not ends_in_catching_up(calls, before.header) {
    if not calls.is_empty() { @catch_up(edit world, before) }
    if step is :sync and @view.drafts.is_empty() {
      @follow_empty_sync(edit world, outcome, calls)
    } else if step is :sync {
      @follow_sync(edit world, outcome, before)
    } else {
      @follow(edit world, step, outcome, before)
    }
  }

  @check_view()
  world.slot.spy.headers_written.clear()
  if calls.any(call => call is :write(_)) { world.slot.check(before) }
}

fn ends_in_catching_up(calls: [Call], header: Header) -> Bool {
  calls[1..].all(call => call == :flush or reads_ledger(call, header))
}

// Checks that the step read the header first, and then just the ledgers whose stamps had changed.
fn Machine.check_calls(self, step: Step, calls: [Call], header: Header, is_cut: Bool) {
  if @view.goes_to_card(step) is some(goes) { expect goes == not calls.is_empty() }
  if step is :read(handle, _, _) | :read_all(handle) and @is_cached(handle) {
    expect calls.is_empty()
  }

  if calls.is_empty() { return }

  shape = header.geometry
  changed = @changed_regions(header).filter(region => header.stamps[region].change > 0)
  wanted =
    changed.map(region => Call.read(shape.ledger_address(region, header.stamps[region].side)))
  expect calls[0] == :read(0)
  read = calls.filter(call => reads_ledger(call, header))
  expect read == if is_cut { wanted.first_items(read.size) } else { wanted[..] }
  if step is :wake { expect ends_in_catching_up(calls, header) }
}

fn reads_ledger(call: Call, header: Header) -> Bool {
  shape = header.geometry
  call is :read(address)
    and address >= 2
    and (address - 2) % shape.region_blocks < 2 * shape.ledger_blocks
}

fn Machine.changed_regions(self, header: Header) -> List<Int> {
  regions = List.filled_by(header.stamps.size, region => Int(region))
  regions.filter(region => header.stamps[region] != @header.stamps[region])
}

fn Machine.is_cached(self, handle: Size) -> Bool {
  item = @view.item_of(handle) catch _ { return false }
  @cached is some(editions) and editions.has(item.edition)
}

fn Machine.catch_up(edit self, edit world: World, card: Bookkeeping) {
  @regions_changed += @changed_regions(card.header).size
  @header = card.header
  @view.has_older_header = card.has_older_header
  world.slot.earlier = none
  if edit @cached is some(editions) {
    trees = [@view.seen.tree, world.slot.saved.tree]
    editions.retain(edition => trees.all(tree => tree.has_edition(edition)))
  }

  world.tally.splits += @view.catch_up(
    world.slot.saved,
    edit world.counter,
    i => @volume.path_of(@handles[i]) catch _ { "" },
  )
}

// Takes the step in the model, which has to end as it did in the volume.
fn Machine.follow(edit self, edit world: World, step: Step, outcome: Outcome, before: Bookkeeping) {
  var view = copy @view
  tree = view.take_step(step, edit world.counter) catch error {
    expect outcome == :refused(error)
    return
  }

  // A draft takes its file's blocks out of the cache.
  if step is :write(handle, _, _) | :resize(handle, _) {
    if edit @cached is some(editions) { editions.swap_remove(@view.item_of(handle).edition) }
    if outcome == :refused(:full) {
      expect @view.blocks_needed(step) > @free_blocks()
      return
    }
  }

  if outcome == :refused(:card_failed) {
    if world.slot.spy.header() == before.header { return }
    saved = tree else panic("it saved")
    @view.note_failed_save(step, saved)
    world.fail_to_save(saved)
    if step is :replace(_, _) { world.tally.failed_replaces += 1 }
    return
  }

  match step {
    :read(handle, at, size) => {
      contents = view.item_of(handle).contents
      expect outcome == :got(contents[min(at, contents.size)..].first_bytes(size))
    }
    :read_all(handle) => {
      item = view.item_of(handle)
      expect outcome == :got(item.contents)
      if edit @cached is some(editions) and not view.drafts.has(view.file_of(handle)) {
        editions.add(item.edition)
      }
    }
    :replace(target, source) => {
      expect outcome == :done
      world.tally.replaces += 1

      // What was in memory for the source now serves the target.
      is_in_memory = @view.drafts.has(@view.file_of(source)) or @is_cached(source)
      if is_in_memory and edit @cached is some(editions) and tree is some(saved) {
        editions.add(saved.items[@view.file_of(target)].edition)
      }
    }
    :discard(_) => {
      expect outcome == :done
      world.tally.discards += @view.drafts.size - view.drafts.size
      world.tally.discarded_attempts += view.failed_editions.size - @view.failed_editions.size
    }
    :wake => {
      :woke(report) = outcome else panic("wake was refused")
      expect report.regions_reloaded == replace(edit @regions_changed, 0)
      expect in_order(report.notices) == in_order(@view.notices)
      expect (report.blocks_homeless > 0) == view.is_crowded
      expect report.blocks_homeless == @view.unsaved_blocks() - (@view.room() - @free_blocks())
      world.tally.notices += report.notices.size
    }
    else => expect outcome == :done
  }

  @view = view
  if tree is some(changed) { @save(edit world, changed) }
}

fn in_order(notices: [Notice]) -> List<Text> { notices.map(notice => "{notice}").sorted() }

fn Machine.save(edit self, edit world: World, tree: Tree) {
  world.slot.saved = Saved { tree, save: world.counter.next() }
  @view.seen = world.slot.saved
  @view.has_older_header = false
  @header = world.slot.spy.header()
}

// The card has the tree, though the machine that saved it was told that it had failed.
fn World.fail_to_save(edit self, tree: Tree) {
  @slot.earlier = replace(edit @slot.saved, Saved { tree, save: @counter.next() })
  @tally.failed_saves += 1
}

// With no file to save, a sync only writes if it has an older header to replace.
fn Machine.follow_empty_sync(edit self, edit world: World, outcome: Outcome, calls: [Call]) {
  if not @view.has_older_header {
    expect outcome == :done and not calls.any(call => call is :write(_))
  } else if outcome == :done {
    expect not world.slot.spy.has_older_header()
    @view.has_older_header = false
  } else {
    expect outcome == :refused(:card_failed)
    world.slot.earlier = world.slot.saved
  }
}

// A sync may take several saves, and only the last can have failed.
fn Machine.follow_sync(edit self, edit world: World, outcome: Outcome, before: Bookkeeping) {
  unsaved = @volume.unsaved_files()
  expect outcome is :done | :refused(:full | :too_many_files | :card_failed)
  expect (outcome == :done) == unsaved.is_empty()

  after = world.slot.bookkeeping()
  own = @view.tree()
  draft_count = @view.drafts.size
  all_fit = not @view.is_crowded and own.items.size <= @view.max_records
  var tree = copy world.slot.saved.tree, unconfirmed = List<(Int, Item)>()
  for number in @view.drafts.keys() {
    at = own.path(number)
    if after.version_at(at) == before.version_at(at) { continue }

    // Only the edition that this machine started from may be replaced.
    edit draft = @view.drafts[number]
    expect draft.item.edition == (tree.items.get(number)?.edition else 0)
    item = Item { ..draft.item, edition: world.counter.next() }
    if unsaved.has(at) {
      (draft.attempt, draft.is_edited) = (item.edition, false)
      draft.written_since = Set()
      unconfirmed.push((number, item))
    } else {
      @view.drafts.swap_remove(number)
      tree.items[number] = item
      if edit @cached is some(editions) { editions.add(item.edition) }
      world.tally.saves += 1
    }
  }

  if tree != world.slot.saved.tree { @save(edit world, tree) }

  // If there's room for everything, it's saved in one step.
  if all_fit {
    expect outcome is :done | :refused(:card_failed)
    expect outcome == :done
      or (unsaved.size == draft_count
        and (unconfirmed.is_empty() or unconfirmed.size == draft_count))
  }

  if outcome == :refused(:full) { expect @view.unsaved_blocks() > @view.room() }
  if outcome == :refused(:too_many_files) { expect @view.spare_records() == 0 }
  if outcome is :refused(:full | :too_many_files) {
    expect not @view.drafts.any((_, draft) => @view.has_room_for(draft))
  }

  if unconfirmed.is_empty() { return }

  expect outcome == :refused(:card_failed)
  @header =
    world.slot.spy.headers_written.last_where(header => header != after.header) else before.header
  for (number, item) in unconfirmed { tree.items[number] = item }
  world.fail_to_save(tree)
}

// Only a save that failed, and that no machine has seen, may be lost.
fn World.lose_power(edit self, seed: Int) {
  before = @slot.bookkeeping()
  earlier = @slot.earlier.take()
  @slot.spy.card.lose_power(seed)
  if @slot.spy.header() != before.header {
    @slot.saved = earlier else panic("a save was lost")
    @tally.undone_saves += 1
  }

  @slot.check(before)
}

// A copy is whole on its own card, whatever the original has yet to flush.
fn World.copy_card(edit self) {
  @shelf = Slot { ..@slot, earlier: none }
  with Card = edit @shelf.spy.card { expect Card.flush() == :done }
}

fn World.swap_cards(edit self, seed: Int) {
  @lose_power(seed)
  swap(edit @slot, edit @shelf)
  @tally.swaps += 1
}

fn World.forge_a_folder(edit self, edit rng: Rng) {
  files = @slot.saved.tree.items.filter((_, item) => item.kind == :file).keys()
  number = rng.choice(files) else return
  with Card = edit @slot.spy.card {
    forge_records([as_folder(record_at(@slot.saved.tree.path(number)))])
  }

  @slot.saved.tree.turn_into_folder(number)
  @slot.saved.save = @counter.next()
  @slot.earlier = none
  @tally.forgeries += 1
}

// A draft only remembers its last try at saving. If an earlier one turns up on another copy of the
// card, the rules don't say whose it is, so the games don't cut a second try then.
fn Machine.has_attempt_on(self, slot: Slot) -> Bool {
  @view.drafts.any((number, draft) => {
    (draft.attempt is not none and slot.saved.tree.items.get(number)?.edition == draft.attempt)
      or (draft.replaced_by is some(edition) and slot.saved.tree.has_edition(edition))
  })
}

fn Machine.free_blocks(self) -> Int { @volume.free_bytes() / block_size }

// Checks all that the volume answers from memory.
fn Machine.check_view(self) {
  unpromised = @view.room() - @view.unsaved_blocks()
  expect max(0, unpromised)
    <= @free_blocks()
    <= if @view.is_crowded { @view.room() } else { unpromised }

  tree = @view.tree()
  expect listing(@volume) == tree.listing()
  expect @volume.unsaved_files() == @view.unsaved_files()
  expect @volume.conflicts() == tree.conflicts()
  for i, handle in @handles {
    number = @view.file_of(i) catch error {
      expect @volume.path_of(handle) fails error
      continue
    }

    expect @volume.path_of(handle) == tree.path(number)
    expect @volume.size_of(handle) == tree.items[number].contents.size
  }
}

data Bookkeeping { header: Header, has_older_header: Bool, catalog: Catalog }

fn Bookkeeping.version_at(self, at: Str) -> Tag? {
  var id = tag.root
  for name in at.split('/') { id = try @catalog.names.get(id, name) }
  @catalog.record(id)?.version
}

// Mounting flushes the card, so this looks at a copy.
fn Slot.bookkeeping(edit self) -> Bookkeeping {
  catalog = with Card = copy @spy.card { Store.mount().catalog }
  Bookkeeping { header: @spy.header(), has_older_header: @spy.has_older_header(), catalog }
}

// Checks the card, as a machine that has never seen it finds it.
fn Slot.check(edit self, before: Bookkeeping) {
  with Card = copy @spy.card {
    expect listing(cardfs.mount()) == @saved.tree.listing()
    expect files_on_card() == @saved.tree.files()
  }

  // A region is stamped just when it changes, or else a wake would reload too much or too little.
  after = @bookkeeping()
  for region, ledger in after.catalog.ledgers {
    is_stamped = after.header.stamps[region] != before.header.stamps[region]
    expect is_stamped == (ledger != before.catalog.ledgers[region])
  }
}

fn World.mount(edit self, edit rng: Rng) -> Machine {
  header = @slot.spy.header()
  has_large_cache = rng.chance(0.4)
  cache_bytes = (if has_large_cache { header.geometry.data_blocks() } else { [0, 3][rng.below(2)] })
    * block_size
  max_held_bytes = [2, 100, 100][rng.below(3)] * block_size
  @slot.earlier = none
  Machine {
    volume: with Card = edit @slot.spy.card {
      cardfs.mount(Options { cache_bytes, max_held_bytes })
    },
    view: View {
      max_records: 8 * header.stamps.size,
      max_blocks: header.geometry.data_blocks(),
      max_held_bytes,
      seen: @slot.saved,
      has_older_header: @slot.spy.has_older_header(),
    },
    header,
    cached: if has_large_cache { Set() } else { none },
  }
}

fn play(seed: Int, step_count: Size, take tally: Tally = Tally {}) -> Tally {
  var rng = random.new(seed)
  (blocks, regions) = [(18, 2), (34, 1), (34, 4), (66, 4), (258, 4)][rng.below(5)]
  var slot = Slot { spy: Spy { card: SimulatedCard(blocks) } }
  with Card = edit slot.spy.card { cardfs.format(regions) }
  var world = World { slot, shelf: slot, tally }
  var machines = List.filled_by(3, _ => world.mount(edit rng))
  has_copy = rng.chance(0.5)

  var turn = 0
  for _ in 0..step_count {
    if rng.chance(0.25) { turn = rng.below(3) }
    edit machine = machines[turn]
    match rng.below(100) {
      0 => machine = world.mount(edit rng)
      1..=4 if has_copy => world.copy_card()
      5..=10 if has_copy => world.swap_cards(rng.below(1000))
      11 => world.forge_a_folder(edit rng)
      else => {}
    }

    step = random_step(edit rng, machine.view)

    // Most of these would be refused as changed, if nobody woke first.
    if step is :replace(_, _) | :discard(_) and rng.chance(0.7) {
      machine.take_turn(edit world, :wake, none)
    }

    is_cut = if step is :sync | :replace(_, _) {
      rng.chance(0.5) and not machine.has_attempt_on(world.shelf)
    } else {
      rng.chance(0.15)
    }

    machine.take_turn(edit world, step, if is_cut { random_cut(edit rng) } else { none })
    if rng.chance(if is_cut { 0.4 } else { 0.05 }) { world.lose_power(rng.below(1000)) }

    // Few files would be discarded before their failed save is found, if it were left to chance.
    if is_cut and rng.chance(0.15) and rng.choice(machine.view.unsaved_files()) is some(at) {
      machine.take_turn(edit world, :discard(at), none)
    }
  }

  // No promise of a block outlives its draft.
  with Card = edit world.slot.spy.card {
    for edit machine in machines {
      _ = machine.volume.wake()
      for at in machine.volume.unsaved_files() { machine.volume.remove(at) }
      expect machine.volume.free_bytes() == cardfs.mount().free_bytes()
    }
  }

  world.tally
}

test "machines that share a card agree with the model" (seed: Int) {
  set_time_limit(120s)
  _ = play(seed, 200)
}

test "long games meet every kind of refusal, and have many saves and conflicts" {
  set_time_limit(120s)
  var tally = Tally {}
  for seed in 0..30 { tally = play(seed, 1000, tally) }
  expect tally.saves > 200 and tally.splits > 30 and tally.notices > 100
  expect tally.failed_saves > 30 and tally.undone_saves > 5 and tally.swaps > 100
  expect tally.forgeries > 100
  expect tally.replaces > 50 and tally.failed_replaces > 15
  expect tally.discards > 200 and tally.discarded_attempts > 10
  expect Error.all.filter(error => not tally.refusals.has(error))
    == [:not_formatted, :damaged, :wrong_card, :bad_geometry, :too_large, :bad_path]
}
