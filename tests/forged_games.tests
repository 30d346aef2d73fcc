// One machine goes on working, while its card's bookkeeping is forged at random. It needn't notice
// a forgery. But no call may panic, lose an unsaved write, or leave a card that won't mount.
import random { Rng }
import ../card { Card }
import ../cardfs { Error, Handle, Options, Salvage, Volume }
import ../simulated { SimulatedCard }
import ../src/ledger { Ledger, Record, Run }
import ../src/tag { Tag }
import ./helpers/damage { flip_a_bit, ledger_address }
import ./helpers/forgery { forge, ledgers_on_card }
import ./helpers/machines { random_size }

const paths: List<Text> = ["a", "b", "c", "a/a", "a/b", "b/a", "a/a/a"]

fn one_of<T: Copy>(edit rng: Rng, choices: [T]) -> T { choices[rng.below(choices.size)] }

// Returns the top folder's id, a tag that the card has, or one that its maker would make later.
fn random_tag(edit rng: Rng, ledgers: [Ledger]) -> Tag {
  records = ledgers.flat_map(ledger => ledger.records)
  if records.is_empty() or rng.chance(0.1) { return tag.root }
  record = one_of(edit rng, records)
  known = if rng.chance(0.8) { record.id } else { record.version }
  if rng.chance(0.6) { return known }
  latest = records.map(each => each.version.serial).max() else panic("there's a record")
  Tag { ..known, serial: latest + u64(rng.below(12)) }
}

// Changes one thing about a record or a run. Most changes leave a card that still makes sense.
fn tamper(edit rng: Rng, edit ledgers: [Ledger]) {
  other = random_tag(edit rng, ledgers)
  region = rng.below(ledgers.size)
  if ledgers[region].records.is_empty() { return }
  var record = ledgers[region].records.swap_remove(rng.below(ledgers[region].records.size))
  id = record.id
  match rng.below(8) {
    0..=1 => record.kind = if record.kind == :file { :folder } else { :file }
    2 => record.id = other
    3 => record.parent = other
    4 => record.version = other
    5 => record.name = one_of(edit rng, paths[..3])
    6 => record.size = random_size(edit rng)
    else => {}
  }

  if rng.chance(0.9) { ledgers[rng.below(ledgers.size)].records.push(record) }
  drops_runs = rng.chance(if record.kind == :folder { 0.9 } else { 0.3 })
  for edit ledger in ledgers {
    if drops_runs { ledger.runs.retain(run => run.file != id) }
    for edit run in ledger.runs {
      if run.file == id {
        run = Run { ..run, file: record.id, index: run.index + rng.below(9) / 8 }
      }
    }
  }
}

type Machine { volume: Volume, handles: List<Handle> = [] }

fn Machine.make_a_call(edit self, edit rng: Rng) fails Error {
  at = one_of(edit rng, paths)
  if @handles.is_empty() { return @handles.push(@volume.create(at)) }
  handle = one_of(edit rng, @handles.last_items(5))
  match rng.below(17) {
    0..=1 => @handles.push(@volume.create(at))
    2..=3 => @handles.push(@volume.open(at))
    4..=6 => @volume.write(handle, random_size(edit rng), "written")
    7 => @volume.resize(handle, random_size(edit rng))
    8 => _ = @volume.read_all(handle)
    9 => @volume.make_folder(at)
    10 => @volume.rename(at, one_of(edit rng, paths))
    11 => @volume.remove(at)
    12..=13 => @volume.replace(handle, one_of(edit rng, @handles.last_items(5)))
    14 => @volume.discard(at)
    else => @volume.sync()
  }
}

// Returns the contents of each open file that has unsaved writes.
fn Machine.unsaved_work(edit self) -> List<(Handle, List<u8>)> {
  var work = List<(Handle, List<u8>)>()
  for handle in @handles {
    at = @volume.path_of(handle) catch :gone { continue }
    expect @volume.list(at) fails :not_a_folder
    if @volume.unsaved_files().has(at) { work.push((handle, @volume.read_all(handle))) }
  }

  work
}

fn can_mount() -> Bool {
  _ = cardfs.mount() catch :damaged { return false }
  true
}

fn read_salvaged(salvage: Salvage, folder: Str) {
  for entry in salvage.list(folder) {
    at = "{folder}/{entry.name}"
    if entry.kind == :folder {
      read_salvaged(salvage, at)
    } else if entry.is_wholly_readable {
      expect salvage.read_all(at).size == entry.size
    } else {
      expect salvage.read_all(at) fails :damaged
    }
  }
}

// Salvaging takes just the cards that mount, and more if a lost region may explain what's missing.
fn check_salvaging(edit rng: Rng, is_sound: Bool) {
  has_loss = rng.chance(0.5)
  if has_loss { flip_a_bit(ledger_address(rng.below(2))) }
  salvage = cardfs.salvage() catch :damaged {
    expect not is_sound
    return
  }

  // A forged ledger that can't be decoded is lost too.
  if not has_loss { expect is_sound == (salvage.lost_regions() == 0) }
  expect is_sound or salvage.lost_regions() > 0
  read_salvaged(salvage, "")
}

fn play(seed: Int) {
  var rng = random.new(seed), card = SimulatedCard(34)
  var machine = with Card = edit card {
    cardfs.format(2)
    options = Options { cache_bytes: random_size(edit rng), max_held_bytes: random_size(edit rng) }
    Machine { volume: cardfs.mount(options) }
  }

  for _ in 0..40 {
    var forged = copy card
    is_sound = with Card = edit forged {
      var ledgers = ledgers_on_card()
      for _ in 0..=rng.below(2) { tamper(edit rng, edit ledgers) }
      forge(ledgers)
      can_mount()
    }

    with Card = copy forged { check_salvaging(edit rng, is_sound) }
    with Card = edit forged {
      if not is_sound {
        expect machine.volume.wake() fails :damaged
      } else if rng.chance(0.7) {
        work = machine.unsaved_work()
        _ = machine.volume.wake()
        expect machine.unsaved_work() == work
      }

      for _ in 0..4 {
        machine.make_a_call(edit rng) catch _ {}
      }
    }

    // Bookkeeping that makes no sense is put back as it was, so that the game can go on.
    if is_sound { card = forged }
    with Card = edit card { expect can_mount() }
  }
}

test "no forged bookkeeping makes a call panic, or costs an unsaved write" (seed: Int) {
  set_time_limit(120s)
  play(seed)
}
