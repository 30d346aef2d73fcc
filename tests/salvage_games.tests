// A card is given a random history, in which any save may be cut, and after each step a copy of it
// is damaged at random. What's salvaged is compared with what the rules say, given the ledgers and
// the files that it had before.
import random { Rng }
import ../card { Card, block_size }
import ../cardfs { Error, Salvage, SalvagedEntry, Volume }
import ../simulated { SimulatedCard }
import ../src/device
import ../src/header
import ../src/ledger { Ledger, Record }
import ../src/store
import ../src/tag { Tag }
import ./helpers/damage { WornCard, flip_a_bit, ledger_address }
import ./helpers/forgery { header_on_card, ledgers_on_card, record_at }
import ./helpers/machines { paths_of, random_size }

// Saves one change. No two records ever have the same name, and no two writes the same bytes.
fn save_a_change(edit rng: Rng, step: Int, edit volume: Volume) fails Error {
  folders = paths_of(volume, :folder)
  place = "{rng.choice(folders) else ""}/{step}"
  file = rng.choice(paths_of(volume, :file)) else {
    _ = volume.create(place)
    return volume.sync()
  }

  letter = "{Char(u8(32 + step))}"
  match rng.below(11) {
    0..=1 => volume.make_folder(if rng.chance(0.3) { "lost {1 + rng.below(3)}" } else { place })
    2..=4 => volume.append(volume.create(place), letter.repeat(random_size(edit rng) / 2))
    5..=6 => volume.write(volume.open(file), random_size(edit rng), letter.repeat(5000))
    7 => volume.resize(volume.open(file), random_size(edit rng))
    8 => volume.rename(file, place)
    9 => {
      source =
        rng.choice(paths_of(volume, :file).filter(at => at != file)) else return volume.sync()
      if rng.chance(0.5) { volume.append(volume.open(source), letter) }
      volume.replace(volume.open(file), volume.open(source))
    }
    else => volume.remove(file)
  }

  volume.sync()
}

// The bytes of each version of each file, as they were when it was saved.
type Versions = Map<Tag, List<u8>>

fn note_new_versions(edit versions: Versions) {
  var volume = cardfs.mount()
  for at in paths_of(volume, :file) {
    _ = versions.get_or_insert(record_at(at).version, volume.read_all(volume.open(at)))
  }
}

// What should be left of a card.
data Left { good: List<Ledger> = [], lost_regions: Int = 0, versions: Versions }

fn Left.records(self) -> List<Record> { @good.flat_map(ledger => ledger.records) }

fn Left.has_byte(self, file: Record, at: Int) -> Bool {
  @lost_regions == 0 or @good.any(ledger => ledger.runs.any(run => {
    run.file == file.id and run.index <= at / block_size < run.index + run.count
  }))
}

fn Left.has_bytes(self, file: Record, from: Int, to: Int) -> Bool {
  for at in from..to by block_size {
    if not @has_byte(file, at) { return false }
  }

  from == to or @has_byte(file, to - 1)
}

fn Left.entries(self, folder: Tag) -> List<SalvagedEntry> {
  entries = @records().filter(record => record.parent == folder).map(record => {
    is_wholly_readable = @has_bytes(record, 0, record.size)
    SalvagedEntry { name: record.name, kind: record.kind, size: record.size, is_wholly_readable }
  })

  entries.sorted_by(entry => entry.name[..])
}

fn Left.check_children(self, edit rng: Rng, salvage: Salvage, folder: Tag, at: Str) {
  for record in @records().filter(each => each.parent == folder) {
    child = "{at}/{record.name}"
    if record.kind == :file {
      @check_file(edit rng, salvage, record, child)
    } else {
      expect salvage.list(child) == @entries(record.id)
      @check_children(edit rng, salvage, record.id, child)
    }
  }
}

fn Left.check_file(self, edit rng: Rng, salvage: Salvage, file: Record, at: Str) {
  saved = @versions[file.version]
  if @has_bytes(file, 0, file.size) {
    expect salvage.read_all(at) == saved
  } else {
    expect salvage.read_all(at) fails :damaged
  }

  for _ in 0..4 {
    offset = random_size(edit rng)
    var piece = List.filled(random_size(edit rng), u8('?'))
    (from, to) = (min(offset, file.size), min(offset + piece.size, file.size))
    if @has_bytes(file, from, to) {
      count = salvage.read(at, offset, edit piece)
      expect piece[..count] == saved[from..to]
    } else {
      expect salvage.read(at, offset, edit piece) fails :damaged
    }
  }
}

fn Left.check(self, edit rng: Rng, salvage: Salvage) {
  expect salvage.lost_regions() == @lost_regions
  @check_children(edit rng, salvage, tag.root, "")

  var top = @entries(tag.root), lost_folders = Set.of(@records().map(record => record.parent))
  lost_folders.retain(id => id != tag.root and not @records().any(record => record.id == id))
  var number = 0
  while not lost_folders.is_empty() {
    number += 1
    name = "lost {number}"
    if top.any(entry => entry.name == name) { continue }

    // They may come in any order.
    entries = salvage.list(name)
    id = lost_folders.keys().first_where(each => @entries(each) == entries)
      else panic("it lists what was in a lost folder")

    @check_children(edit rng, salvage, id, name)
    lost_folders.swap_remove(id)
    top.push(SalvagedEntry { name, kind: :folder, size: 0, is_wholly_readable: true })
  }

  expect salvage.list("") == top.sorted_by(entry => entry.name[..])
}

// Puts the region's older ledger in place of its current one.
fn bring_back_older_ledger(region: Int) {
  current = header_on_card()
  var older = List.filled(current.geometry.ledger_blocks * block_size, u8(0))
  device.read_blocks(
    current.geometry.ledger_address(region, 1 - current.stamps[region].side),
    edit older,
  )
  device.write_blocks(ledger_address(region), older)
}

// If the last call succeeded, losing a header loses nothing. Otherwise it may undo a save that
// failed.
fn damage_and_salvage(edit rng: Rng, card: SimulatedCard, versions: Versions, is_synced: Bool) {
  var worn = WornCard { card }, left = Left { versions }
  with Card = edit worn.card {
    before = ledgers_on_card()
    if store.read_header().chunks(block_size).all(block => header.decode(block) is not none) {
      if rng.chance(0.7) { flip_a_bit(rng.below(2)) }
      if is_synced { expect ledgers_on_card() == before }
    }

    for region, ledger in ledgers_on_card() {
      if header_on_card().stamps[region].change == 0 or rng.chance(0.8) {
        left.good.push(ledger)
        continue
      }

      left.lost_regions += 1
      match rng.below(3) {
        0 => flip_a_bit(ledger_address(region))
        1 => worn.bad_blocks.push(ledger_address(region))
        else => bring_back_older_ledger(region)
      }
    }
  }

  with Card = edit worn { left.check(edit rng, cardfs.salvage()) }
}

test "salvaging gives just what's in the good ledgers, with the bytes that were saved" (seed: Int) {
  set_time_limit(120s)
  var rng = random.new(seed), versions = Versions()
  var card = SimulatedCard(42)  // Each region has 8 records and 6 blocks.
  with Card = edit card { cardfs.format(5) }
  for step in 0..60 {
    var is_synced = true
    with Card = edit card {
      var volume = cardfs.mount()
      if rng.chance(0.5) { Card.fail_after(2 + rng.below(9)) }
      save_a_change(edit rng, step, edit volume) catch :full | :exists | :too_many_files
          | :card_failed {
        is_synced = false
      }

      Card.stop_failing()
      if rng.chance(0.3) { Card.lose_power(rng.below(1000)) }
      if not is_synced and rng.chance(0.2) {
        _ = volume.wake()
        is_synced = true
        volume.sync() catch :full { is_synced = false }
      }

      note_new_versions(edit versions)
    }

    damage_and_salvage(edit rng, card, versions, is_synced)
  }
}
