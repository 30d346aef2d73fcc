// Getting the files off a damaged card.
import ../card { Card }
import ../cardfs { Salvage, SalvagedEntry, Volume }
import ../simulated { SimulatedCard }
import ../src/ledger { Ledger, Record, Run }
import ../src/tag { Tag }
import ./helpers/damage { WornCard, flip_a_bit, ledger_address }
import ./helpers/failing { FailsOnceSaved }
import ./helpers/forgery { forge, ledgers_on_card, record_at }
import ./helpers/machines { blocks_of, save }

with Card = SimulatedCard(1026)

// Region 0 keeps the records of the folder and n0 to n30, and the blocks of all the notes. Region 1
// keeps the records of n31 to n62.
fn make_notes() {
  cardfs.format(4)
  var volume = cardfs.mount()
  volume.make_folder("notes")
  for number in 0..100 {
    volume.append(volume.create("notes/n{number}"), "note {number}")
  }

  volume.sync()
}

// Returns the notes card, and the address of a region's ledger.
fn worn_notes(region: Int) -> (WornCard, Size) {
  var card = SimulatedCard(1026)
  address = with Card = edit card {
    make_notes()
    ledger_address(region)
  }

  (WornCard { card }, address)
}

fn numbers(from: Int, to: Int) -> List<Int> { List.filled_by(to - from, i => from + i) }

fn notes(numbers: [Int], is_wholly_readable: Bool) -> List<SalvagedEntry> {
  entries = numbers.map(number => {
    SalvagedEntry { name: "n{number}", kind: :file, size: "note {number}".size, is_wholly_readable }
  })

  entries.sorted_by(entry => entry.name[..])
}

fn names_in(salvage: Salvage, folder: Str) -> List<Text> {
  salvage.list(folder).map(entry => entry.name)
}

test "a ledger that's bad or can't be read takes only its own records" {
  var (worn, address) = worn_notes(1)
  if each(true, false) {
    with Card = edit worn.card {
      flip_a_bit(address)
      expect cardfs.mount() fails :damaged
    }
  } else {
    worn.bad_blocks.push(address)
  }

  with Card = edit worn {
    salvage = cardfs.salvage()
    kept = numbers(0, 31) + numbers(63, 100)
    expect salvage.lost_regions() == 1 and salvage.list("notes") == notes(kept, true)
    for number in kept {
      expect salvage.read_all("notes/n{number}") == "note {number}".bytes
    }

    expect salvage.read_all("notes/n31") fails :not_found
    expect salvage.read_all(each("", "notes")) fails :not_a_file
    expect salvage.list("notes/n30") fails :not_a_folder
    expect salvage.list("notes/n30/x") fails :not_a_folder
    expect names_in(salvage, "") == ["notes"]
  }
}

test "what was in a lost folder is in `lost 1`" {
  make_notes()
  flip_a_bit(ledger_address(0))
  salvage = cardfs.salvage()
  expect salvage.lost_regions() == 1
  expect salvage.list("/")
    == [SalvagedEntry { name: "lost 1", kind: :folder, size: 0, is_wholly_readable: true }]
  expect salvage.list("lost 1") == notes(numbers(31, 100), false)
  for number in 31..100 { expect salvage.read_all("lost 1/n{number}") fails :damaged }
}

test "a gap reads as zeros only if no region is lost" {
  make_notes()
  var volume = cardfs.mount()
  sparse = volume.create("sparse")
  volume.append(sparse, blocks_of('s', 1))
  volume.resize(sparse, 8192)
  volume.sync()

  whole = cardfs.salvage()
  entry = SalvagedEntry { name: "sparse", kind: :file, size: 8192, is_wholly_readable: true }
  expect whole.lost_regions() == 0 and whole.list("")[1] == entry
  expect whole.read_all("sparse").utf8_lossy() == blocks_of('s', 1) + blocks_of('\u{0}', 1)

  flip_a_bit(ledger_address(1))
  salvage = cardfs.salvage()
  expect salvage.list("")[1] == SalvagedEntry { ..entry, is_wholly_readable: false }
  var bytes = List.filled(4097, u8('?'))
  expect salvage.read("sparse", 0, edit bytes[..4096]) == 4096
  expect bytes.utf8_lossy() == blocks_of('s', 1) + "?"
  expect salvage.read("sparse", 0, edit bytes) fails :damaged

  // A read of no bytes touches no block.
  expect salvage.read("sparse", 5000, edit bytes[..0]) == 0
  expect salvage.read("sparse", each(8192, 9000), edit bytes) == 0
}

test "a read fails once the card has changed, though it was read before" {
  make_notes()
  salvage = cardfs.salvage()
  expect salvage.read_all("notes/n5") == "note 5".bytes

  var ben = cardfs.mount(), bytes = [u8(0); 4]
  ben.remove("notes/n5")
  save(edit ben, "otters", "2")
  expect salvage.read_all("notes/n5") fails :changed
  expect salvage.read("notes/n6", 0, edit bytes) fails :changed
  expect salvage.list("notes") == notes(numbers(0, 100), true)
}

test "a read fails on another card, and works again on the right one" {
  make_notes()
  salvage = cardfs.salvage()
  with Card = SimulatedCard(1026) {
    expect salvage.read_all("notes/n5") fails :wrong_card
    make_notes()
    expect salvage.read_all("notes/n5") fails :wrong_card
  }

  expect salvage.read_all("notes/n5") == "note 5".bytes
}

test "reads go on if one header goes bad after salvaging, but not if both do" {
  make_notes()
  salvage = cardfs.salvage()
  (first, second) = each((0, 1), (1, 0))
  flip_a_bit(first)
  expect salvage.read_all("notes/n5") == "note 5".bytes
  flip_a_bit(second)
  expect salvage.read_all("notes/n5") fails :changed
}

test "a data block that can't be read fails only the reads that need it" {
  var (worn, _) = worn_notes(0)
  with Card = edit worn.card {
    worn.bad_blocks.push(forgery.header_on_card().geometry.data_address(5))
  }

  with Card = edit worn {
    salvage = cardfs.salvage()
    expect salvage.read_all("notes/n5") fails :card_failed
    expect salvage.read_all("notes/n4") == "note 4".bytes
  }
}

test "each lost folder gets a number whose name isn't taken" {
  cardfs.format(4)
  var volume = cardfs.mount()
  for folder in ["a", "a/b", "empty"] { volume.make_folder(folder) }
  for number in 0..29 { _ = volume.create("filler {number}") }
  volume.sync()  // Region 0 is full now.
  for folder in ["lost 1", "a/lost 2", "a/b/c"] { volume.make_folder(folder) }
  for file in ["lost 3", "a/b/c/log"] { save(edit volume, file, "") }

  flip_a_bit(ledger_address(0))
  salvage = cardfs.salvage()
  expect names_in(salvage, "") == ["lost 1", "lost 2", "lost 3", "lost 4"]
  expect names_in(salvage, "lost 2") == ["lost 2"] and names_in(salvage, "lost 4/c") == ["log"]
}

test "one header that's good and can be read is enough" {
  var (worn, _) = worn_notes(0)
  (first, second) = each((0, 1), (1, 0))
  is_unreadable = each(true, false)
  if is_unreadable {
    worn.bad_blocks.push(first)
  } else {
    with Card = edit worn.card { flip_a_bit(first) }
  }

  salvage = with Card = edit worn { cardfs.salvage() }
  expect salvage.lost_regions() == 0 and salvage.list("notes") == notes(numbers(0, 100), true)
  with Card = edit worn { expect salvage.read_all("notes/n5") == "note 5".bytes }

  with Card = edit worn.card { flip_a_bit(second) }
  with Card = edit worn {
    error: cardfs.Error = if is_unreadable { :card_failed } else { :damaged }
    expect cardfs.mount() fails error
    expect cardfs.salvage() fails error
  }
}

test "a blank card, or one that's smaller than its header says, can't be salvaged" {
  expect cardfs.salvage() fails :not_formatted
  cardfs.format(4)
  copies = forgery.header_on_card().encode_copies()
  with Card = SimulatedCard(1025) {
    expect Card.write(0, copies) == :done
    expect cardfs.salvage() fails :damaged
  }
}

test "a card that's pulled doesn't count as lost regions" {
  make_notes()
  Card.fail_after(each(0..6))  // Salvaging makes six calls.
  expect cardfs.salvage() fails :card_failed
}

test "good ledgers that contradict each other can't be salvaged" {
  make_notes()
  (folder, note) = (record_at("notes"), record_at("notes/n0"))
  (first, second) = (Tag { mount: 7, serial: 1 }, Tag { mount: 7, serial: 2 })
  stray = Record { ..note, id: first, parent: second }
  run = Run {
    file: first,
    index: 0,
    block: 3 * forgery.header_on_card().geometry.data_per_region,
    count: 1,
  }

  (ledger, needs_a_lost_region) = each(
    (Ledger { records: [Record { ..note, name: "same id" }] }, false),
    (Ledger { records: [Record { ..note, id: first }] }, false),
    (Ledger { records: [Record { ..stray, parent: note.id }] }, false),
    (Ledger { records: [Record { ..folder, id: first, parent: first }] }, false),
    (Ledger { records: [stray, Record { ..stray, id: Tag { mount: 7, serial: 3 } }] }, false),
    (Ledger { records: [stray], runs: [Run { ..run, file: second }] }, false),
    (Ledger { runs: [Run { ..run, file: note.id }] }, false),
    (Ledger { runs: [Run { ..run, file: note.id, index: 1 }] }, false),
    (Ledger { runs: [Run { ..run, file: tag.root }] }, false),
    (Ledger { runs: [run, Run { ..run, block: run.block + 1 }] }, false),
    (Ledger { records: [stray] }, true),
    (Ledger { runs: [run] }, true),
  )

  // Region 2 is left empty, so that losing it could explain what's missing.
  var ledgers = ledgers_on_card()
  emptied = ledgers[2].records.take()
  ledgers[0].runs.retain(each_run => not emptied.any(record => record.id == each_run.file))
  ledgers[3] = Ledger { records: ledgers[3].records + ledger.records, runs: ledger.runs }
  forge(ledgers)
  expect cardfs.salvage() fails :damaged

  flip_a_bit(ledger_address(2))
  if needs_a_lost_region {
    expect cardfs.salvage().lost_regions() == 1
  } else {
    expect cardfs.salvage() fails :damaged
  }
}

// Returns a card whose log is "wet" by header 1 and "dry" by header 0, and the machine that left it
// so.
fn cut_a_sync_between_its_headers() -> (SimulatedCard, Volume) {
  var card = SimulatedCard(1026)
  ana = with Card = edit card {
    cardfs.format(4)
    var volume = cardfs.mount()
    log = save(edit volume, "log", "dry")
    volume.write(log, 0, "wet")
    with Card = FailsOnceSaved { call: :flush_between } { expect volume.sync() fails :card_failed }
    volume
  }

  (card, ana)
}

test "a bad header doesn't bring back older bytes once a sync has been repeated" {
  var (card, ana) = cut_a_sync_between_its_headers()
  with Card = edit card {
    if each(true, false) { _ = ana.wake() }
    ana.sync()

    flip_a_bit(each(0, 1))
    expect cardfs.salvage().read_all("log").utf8_lossy() == "wet"
  }
}

test "a bad header doesn't lead to a block that a later save has reused" {
  var (card, _) = cut_a_sync_between_its_headers()
  with Card = edit card {
    var ben = cardfs.mount()
    ben.append(ben.create("note"), "hello")  // This gets the block that had "dry".
    Card.fail_after(each(2..7))
    expect ben.sync() fails :card_failed
    Card.stop_failing()

    flip_a_bit(1)
    expect cardfs.salvage().read_all("log").utf8_lossy() == "wet"
  }
}
