// Three machines take random turns with one card, mostly without waking, and are compared with
// model.tests. It takes three things from the real volume: when it looked at the card, which files
// it has saved, and whether there was room.
import random { Rng }
import ../card { Card, block_size }
import ../cardfs { Entry, Error, Handle, Options, Volume }
import ../simulated { SimulatedCard }
import ./helpers { files_on_card }
import ./model { Counter, Item, Saved, Step, Tree, View }

// The real volume, and the model of it.
type Machine { volume: Volume, handles: List<Handle> = [], view: View }

// The real card, and the model of it.
type Slot { card: SimulatedCard, saved: Saved = Saved {} }

// How often the games have met what they're for.
data Tally { saves: Int = 0, splits: Int = 0, refusals: Set<Error> = Set() }

type World { slot: Slot, counter: Counter = Counter {}, tally: Tally }

// The card fails after this many calls, and then loses power as the seed chooses.
data Cut { calls: Size, seed: Int }

type Outcome = done | got(Text) | refused(Error)

// Returns a path that's often wanted, or else one that's in use.
fn random_path(edit rng: Rng, view: View) -> Text {
  var paths: List<Text> = [
    "a", "b.txt", "c", "a (conflict 1)", "x", "y", "x/a", "x/b.txt", "y/a", "x/y",
  ]
  paths.extend(view.tree().listing().map(((at, _)) => at).filter(at => at.size < 100))
  paths[rng.below(paths.size)]
}

fn random_size(edit rng: Rng) -> Size { rng.below(4) * block_size + [0, 0, 1, 4095][rng.below(4)] }

fn random_step(edit rng: Rng, view: View) -> Step {
  at = random_path(edit rng, view)
  if view.handles.is_empty() { return :create(at) }
  handle = view.handles.size - 1 - rng.below(min(view.handles.size, 4))
  letter = Char(u8(97 + rng.below(26)))
  match rng.below(32) {
    0..=1 => :create(at)
    2..=5 => :open(at)
    6..=12 =>
      :write(handle, random_size(edit rng), "{letter}".repeat(1 + random_size(edit rng) / 2))
    13..=14 => :resize(handle, random_size(edit rng))
    15..=18 => :read(handle, random_size(edit rng), random_size(edit rng))
    19 => :make_folder(["x", "y", "x/y"][rng.below(3)])
    20..=21 => :rename(at, random_path(edit rng, view))
    22..=23 => :remove(at)
    24..=26 => :wake
    27..=29 => :sync
    else => {
      // The model finds an unsaved file through a handle, so those stay open.
      older = rng.below(view.handles.size)
      if view.handles[older] is some(number) and view.drafts.has(number) {
        :sync
      } else {
        :close(older)
      }
    }
  }
}

fn Machine.perform(edit self, step: Step) -> Outcome fails Error {
  match step {
    :create(at) => @handles.push(@volume.create(at))
    :open(at) => @handles.push(@volume.open(at))
    :close(i) => @volume.close(@handles[i])
    :write(i, at, text) => @volume.write(@handles[i], at, text)
    :resize(i, size) => @volume.resize(@handles[i], size)
    :read(i, at, size) => {
      var bytes = List.filled(size, u8('?'))
      count = @volume.read(@handles[i], at, edit bytes)
      return :got(bytes[..count].utf8_lossy())
    }
    :make_folder(at) => @volume.make_folder(at)
    :rename(from, to) => @volume.rename(from, to)
    :remove(at) => @volume.remove(at)
    :wake => _ = @volume.wake()
    :sync => @volume.sync()
  }

  :done
}

fn Machine.take_turn(edit self, edit world: World, step: Step, cut: Cut?) {
  world.slot.card.take_traffic()
  if cut is some(Cut { calls, .. }) { world.slot.card.fail_after(calls) }
  outcome = with Card = edit world.slot.card {
    @perform(step) catch e { Outcome.refused(e) }
  }

  if cut is some(Cut { seed, .. }) {
    world.slot.card.lose_power(seed)
    world.slot.card.stop_failing()
    _ = with Card = edit world.slot.card { @volume.wake() }
  }

  traffic = world.slot.card.take_traffic()
  if cut is none and @view.is_idle(step) {
    expect outcome == :done and traffic.reads == 0
    return @check_view()
  }

  if traffic.reads > 0 {
    world.tally.splits += @view.catch_up(
      world.slot.saved,
      edit world.counter,
      i => @volume.path_of(@handles[i]) catch _ { "" },
    )
  }

  if outcome is :refused(error) { world.tally.refusals.add(error) }
  if cut is none { @follow(edit world, step, outcome) } else { @follow(edit world, :wake, :done) }

  @save_drafts(edit world)
  @check_view()
  if traffic.writes > 0 { world.slot.check() }
}

// Takes the step in the model, which has to end as it did in the volume.
fn Machine.follow(edit self, edit world: World, step: Step, outcome: Outcome) {
  if step is :sync {
    expect outcome is :done | :refused(:full | :too_many_files)
    expect (outcome == :done) == @volume.unsaved_files().is_empty()
    return
  }

  var view = copy @view
  tree = view.take_step(step, edit world.counter) catch error {
    expect outcome == :refused(error)
    return
  }

  if outcome == :refused(:full) and step is :write(_, _, _) | :resize(_, _) { return }
  if step is :read(handle, at, size) {
    contents = view.item_of(handle).contents
    expect outcome == :got(contents[min(at, contents.size)..].first_bytes(size))
  } else {
    expect outcome == :done
  }

  @view = view
  if tree is some(changed) { @save(edit world, changed) }
}

fn Machine.save(edit self, edit world: World, tree: Tree) {
  world.slot.saved = Saved { tree, save: world.counter.next() }
  @view.seen = world.slot.saved
}

// Moves the drafts that the real volume has saved to the model's card.
fn Machine.save_drafts(edit self, edit world: World) {
  unsaved = @volume.unsaved_files()
  for number in @view.drafts.keys() {
    if unsaved.has(@view.tree().path(number)) { continue }
    draft = @view.drafts.swap_remove(number) else continue

    // Only the edition that this machine started from may be replaced.
    var tree = copy world.slot.saved.tree
    expect draft.item.edition == (tree.items.get(number)?.edition else 0)
    tree.items[number] = Item { ..draft.item, edition: world.counter.next() }
    @save(edit world, tree)
    world.tally.saves += 1
  }
}

// Checks all that the volume answers from memory.
fn Machine.check_view(self) {
  tree = @view.tree()
  expect listing(@volume) == tree.listing()
  expect @volume.unsaved_files() == @view.unsaved_files()
  for i, handle in @handles {
    number = @view.file_of(i) catch error {
      expect @volume.path_of(handle) fails error
      continue
    }

    expect @volume.path_of(handle) == tree.path(number)
    expect @volume.size_of(handle) == tree.items[number].contents.size
  }
}

fn listing(volume: Volume) -> List<(Text, Entry)> {
  var found = List<(Text, Entry)>(), prefixes: List<Text> = [""]
  while prefixes.pop() is some(prefix) {
    for entry in volume.list(prefix.trim_suffix("/")) {
      if entry.kind == :folder { prefixes.push("{prefix}{entry.name}/") }
      found.push((prefix + entry.name, entry))
    }
  }

  found.sorted_by(((at, _)) => at[..])
}

// Checks the card, as a machine that has never seen it finds it.
fn Slot.check(edit self) {
  with Card = edit @card {
    expect listing(cardfs.mount()) == @saved.tree.listing()
    expect files_on_card() == @saved.tree.files()
  }
}

fn play(seed: Int, step_count: Size, take tally: Tally = Tally {}) -> Tally {
  var rng = random.new(seed), machines = List<Machine>()
  (blocks, regions) = [(18, 2), (34, 1), (34, 4), (66, 4), (258, 4)][rng.below(5)]
  var world = World { slot: Slot { card: SimulatedCard(blocks) }, tally }
  with Card = edit world.slot.card {
    cardfs.format(regions)
    for _ in 0..3 {
      cache_bytes = [0, 3, 100][rng.below(3)] * block_size
      max_held_bytes = [2, 100, 100][rng.below(3)] * block_size
      volume = cardfs.mount(Options { cache_bytes, max_held_bytes })
      machines.push(Machine { volume, view: View { max_records: 8 * regions } })
    }
  }

  var turn = 0
  for _ in 0..step_count {
    if rng.chance(0.25) { turn = rng.below(3) }
    edit machine = machines[turn]
    step = random_step(edit rng, machine.view)
    is_cut = step is :sync and rng.chance(0.33)
    cut = if is_cut { some(Cut { calls: rng.below(12), seed: rng.below(1000) }) } else { none }
    machine.take_turn(edit world, step, cut)
  }

  // No promise of a block outlives its draft.
  with Card = edit world.slot.card {
    for edit machine in machines {
      _ = machine.volume.wake()
      for at in machine.volume.unsaved_files() { machine.volume.remove(at) }
      expect machine.volume.free_bytes() == cardfs.mount().free_bytes()
    }
  }

  world.tally
}

test "machines that share a card agree with the model" (seed: Int) {
  set_time_limit(120s)
  _ = play(seed, 200)
}

test "long games meet every kind of refusal, and have many saves and conflicts" {
  set_time_limit(120s)
  var tally = Tally {}
  for seed in 0..6 { tally = play(seed, 1000, tally) }
  expect tally.saves > 200 and tally.splits > 30
  expect Error.all.filter(error => not tally.refusals.has(error))
    == [:not_formatted, :damaged, :wrong_card, :bad_geometry, :too_large, :bad_path]
}
