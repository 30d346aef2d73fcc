// Three machines take turns with one card, mostly without waking, and are compared with a model in
// which a file is just a number and its bytes. The model takes three things from the real volume:
// when it looked at the card, which files it has saved, and where it put a file that's new.
import random { Rng }
import ../card { Card, block_size }
import ../cardfs { Handle, Options, Volume }
import ../simulated { SimulatedCard }
import ./helpers { files_on_card }

// A draft's edition is that of the file that it was made from, or 0 if it's new.
data File { path: Text, contents: Text, edition: Int }

type Machine {
  volume: Volume,
  seen: Map<Int, File> = Map(),
  drafts: Map<Int, File> = Map(),
  handles: List<(Handle, Int)> = [],
}

type World { card: Map<Int, File> = Map(), last_number: Int = 0, splits: Int = 0, saves: Int = 0 }

type Step =
  | create(Text)
  | open(Text)
  | write(Size, Size, Text)
  | resize(Size, Size)
  | read(Size, Size, Size)
  | make_folder(Text)
  | rename(Text, Text)
  | remove(Text)
  | wake
  | sync
  | interrupted_sync(Size, Int)

// What the real volume answered.
type Outcome = done | opened(Handle) | got(Text) | refused(cardfs.Error)

fn random_path(edit rng: Rng) -> Text {
  paths: List<Text> = ["a", "b", "c", "a (conflict 1)", "x", "y", "x/a", "x/b", "y/a", "x/y"]
  paths[rng.below(paths.size)]
}

fn random_size(edit rng: Rng) -> Size { rng.below(4) * block_size + [0, 0, 1, 4095][rng.below(4)] }

fn random_step(edit rng: Rng, handle_count: Size) -> Step {
  if handle_count == 0 { return :create(random_path(edit rng)) }
  handle = handle_count - 1 - rng.below(min(handle_count, 4))
  letter = Char(u8(97 + rng.below(26)))
  match rng.below(30) {
    0..=1 => :create(random_path(edit rng))
    2..=5 => :open(random_path(edit rng))
    6..=12 =>
      :write(handle, random_size(edit rng), "{letter}".repeat(1 + random_size(edit rng) / 2))
    13..=14 => :resize(handle, random_size(edit rng))
    15..=18 => :read(handle, random_size(edit rng), random_size(edit rng))
    19 => :make_folder(if rng.chance(0.5) { "x" } else { "y" })
    20..=21 => :rename(random_path(edit rng), random_path(edit rng))
    22..=23 => :remove(random_path(edit rng))
    24..=26 => :wake
    27..=28 => :sync
    else => :interrupted_sync(rng.below(12), rng.below(1000))
  }
}

fn Machine.perform(edit self, step: Step) -> Outcome fails cardfs.Error {
  match step {
    :create(at) => return :opened(@volume.create(at))
    :open(at) => return :opened(@volume.open(at))
    :write(i, at, text) => @volume.write(@handles[i].0, at, text)
    :resize(i, size) => @volume.resize(@handles[i].0, size)
    :read(i, at, size) => {
      var bytes = List.filled(size, u8('?'))
      count = @volume.read(@handles[i].0, at, edit bytes)
      return :got(bytes[..count].utf8_lossy())
    }
    :make_folder(at) => @volume.make_folder(at)
    :rename(from, to) => @volume.rename(from, to)
    :remove(at) => @volume.remove(at)
    :wake => _ = @volume.wake()
    :sync | :interrupted_sync(_, _) => @volume.sync()
  }

  :done
}

fn Machine.attempt(edit self, edit slot: SimulatedCard, step: Step) -> Outcome {
  if step is :interrupted_sync(calls, _) { slot.fail_after(calls) }
  outcome = with Card = edit slot {
    @perform(step) catch e { Outcome.refused(e) }
  }

  if step is :interrupted_sync(_, seed) {
    slot.lose_power(seed)
    slot.stop_failing()
    _ = with Card = edit slot { @volume.wake() }
  } else {
    expect outcome != :refused(:card_failed)
  }

  outcome
}

fn World.next_number(edit self) -> Int {
  @last_number += 1
  @last_number
}

fn Machine.file(self, number: Int) -> read File? { @drafts.get(number) else @seen.get(number) }

// A draft of a file that has changed or gone becomes a new file, and its handles go with it.
fn Machine.catch_up(edit self, edit world: World) {
  @seen = world.card
  for number in @drafts.keys() {
    draft = copy @drafts[number]
    if draft.edition == (world.card.get(number)?.edition else 0) { continue }
    new_number = world.next_number()
    @drafts.swap_remove(number)
    @drafts[new_number] = File { ..draft, edition: 0 }
    for edit handle in @handles {
      if handle.1 == number { handle.1 = new_number }
    }

    world.splits += 1
  }
}

fn Machine.number_at(self, at: Str) -> Int? {
  (@drafts.keys() + @seen.keys()).first_where(number => @file(number)?.path == at)
}

fn Machine.draft(edit self, handle: Size) -> edit File {
  number = @handles[handle].1
  if not @drafts.has(number) { @drafts[number] = @seen[number] }
  @drafts[number]
}

fn resized(text: Str, size: Size) -> Text { text.first_bytes(size).pad_end(size, '\u{0}') }

// Takes a step that the real volume has accepted.
fn Machine.follow(edit self, edit world: World, step: Step, outcome: Outcome) {
  match (step, outcome) {
    (:create(at), :opened(handle)) => {
      expect @number_at(at) is none
      number = world.next_number()
      @drafts[number] = File { path: at, contents: "", edition: 0 }
      @handles.push((handle, number))
    }
    (:open(at), :opened(handle)) => @handles.push((handle, @number_at(at) else panic("no file")))
    (:write(i, at, text), _) => {
      edit draft = @draft(i)
      rest = draft.contents[min(at + text.size, draft.contents.size)..]
      draft.contents = resized(draft.contents, at) + text + rest
    }
    (:resize(i, size), _) => if @file(@handles[i].1)?.contents.size != size {
      edit draft = @draft(i)
      draft.contents = resized(draft.contents, size)
    }
    (:read(i, at, size), :got(text)) => {
      contents = @file(@handles[i].1)?.contents else panic("it read a file that's gone")
      expect text == contents[min(at, contents.size)..].first_bytes(size)
    }
    (:rename(from, to), _) => for _, edit file in world.card {
      if "{file.path}/".starts_with("{from}/") { file.path = to + file.path[from.size..] }
    }
    (:remove(at), _) => if @number_at(at) is some(number) {
      @drafts.swap_remove(number)
      world.card.swap_remove(number)
    }
    (:sync, _) => expect @volume.unsaved_files().is_empty()
    else => {}
  }

  if step is :rename(_, _) | :remove(_) { @seen = world.card }
}

// Checks every handle, and moves the drafts that the real volume has saved to the model's card.
fn Machine.settle(edit self, edit world: World) {
  unsaved = @volume.unsaved_files()
  for (handle, number) in @handles {
    if @file(number) is none {
      expect @volume.path_of(handle) fails :gone
      continue
    }

    at = @volume.path_of(handle)
    expect @volume.size_of(handle) == @file(number)?.contents.size
    if @seen.get(number) is some(saved) { expect at == saved.path }
    edit draft = @drafts.get(number) else continue
    draft.path = at
    if unsaved.has(at) { continue }

    // Only the edition that this machine started from may be replaced.
    expect draft.edition == (world.card.get(number)?.edition else 0)
    world.card[number] = File { ..draft, edition: world.next_number() }
    world.saves += 1
    @drafts.swap_remove(number)
    @seen = world.card
  }

  expect unsaved.size == @drafts.size
}

fn Machine.take_turn(edit self, edit slot: SimulatedCard, edit world: World, step: Step) {
  slot.take_traffic()
  outcome = @attempt(edit slot, step)
  traffic = slot.take_traffic()
  if traffic.reads > 0 { @catch_up(edit world) }
  if outcome is :refused(error) {
    expect error is not :damaged | :wrong_card | :closed
  } else {
    @follow(edit world, step, outcome)
  }

  @settle(edit world)
  if traffic.writes > 0 {
    found = with Card = edit slot { files_on_card() }
    expect found == world.card.map((_, file) => (file.path, file.contents)).sorted()
  }
}

fn play(seed: Int, step_count: Size) -> World {
  var rng = random.new(seed), world = World {}, machines = List<Machine>()
  var slot = SimulatedCard([34, 66, 258][rng.below(3)])
  with Card = edit slot {
    cardfs.format(4)
    for _ in 0..3 {
      cache_bytes = [0, 3, 100][rng.below(3)] * block_size
      max_held_bytes = [2, 100, 100][rng.below(3)] * block_size
      machines.push(Machine { volume: cardfs.mount(Options { cache_bytes, max_held_bytes }) })
    }
  }

  var turn = 0
  for _ in 0..step_count {
    if rng.chance(0.25) { turn = rng.below(3) }
    edit machine = machines[turn]
    machine.take_turn(edit slot, edit world, random_step(edit rng, machine.handles.size))
  }

  // No promise of a block outlives its draft.
  with Card = edit slot {
    for edit machine in machines {
      _ = machine.volume.wake()
      for at in machine.volume.unsaved_files() { machine.volume.remove(at) }
      expect machine.volume.free_bytes() == cardfs.mount().free_bytes()
    }
  }

  world
}

test "machines that share a card agree with the model" (seed: Int) {
  set_time_limit(120s)
  _ = play(seed, 200)
}

test "a long game has many saves and conflicts" {
  set_time_limit(120s)
  worlds = List.filled_by(6, seed => play(seed, 1000))
  expect worlds.sum(world => world.saves) > 200 and worlds.sum(world => world.splits) > 30
}
