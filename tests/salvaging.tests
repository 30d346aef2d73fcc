import ../card { Card, block_size }
import ../cardfs { Salvage, SalvagedEntry }
import ../simulated { SimulatedCard }
import ../src/ledger { Ledger, Record, Run }
import ../src/tag { Tag }
import ./damage { WornCard, flip_a_bit, ledger_address }
import ./forgery { forge, ledgers_on_card, record_at }
import ./helpers { save }

with Card = SimulatedCard(1026)

// Region 0 keeps the records of the folder and n0 to n30, and the blocks of all the notes. Region 1
// keeps the records of n31 to n62.
fn make_notes() {
  cardfs.format(4)
  var volume = cardfs.mount()
  volume.make_folder("notes")
  for number in 0..100 {
    volume.append(volume.create("notes/n{number}"), "note {number}")
  }

  volume.sync()
}

// Returns the notes card, and the address of a region's ledger.
fn worn_notes(region: Int) -> (WornCard, Size) {
  var card = SimulatedCard(1026)
  address = with Card = edit card {
    make_notes()
    ledger_address(region)
  }

  (WornCard { card }, address)
}

fn numbers(from: Int, to: Int) -> List<Int> { List.filled_by(to - from, i => from + i) }

fn notes(numbers: [Int], is_wholly_readable: Bool) -> List<SalvagedEntry> {
  entries = numbers.map(number => {
    SalvagedEntry { name: "n{number}", kind: :file, size: "note {number}".size, is_wholly_readable }
  })

  entries.sorted_by(entry => entry.name[..])
}

fn names_in(salvage: Salvage, folder: Str) -> List<Text> {
  salvage.list(folder).map(entry => entry.name)
}

test "a ledger that's bad or can't be read takes only its own records" {
  var (worn, address) = worn_notes(1)
  if each(true, false) {
    with Card = edit worn.card {
      flip_a_bit(address)
      expect cardfs.mount() fails :damaged
    }
  } else {
    worn.bad_blocks.push(address)
  }

  with Card = edit worn {
    salvage = cardfs.salvage()
    kept = numbers(0, 31) + numbers(63, 100)
    expect salvage.lost_regions() == 1 and salvage.list("notes") == notes(kept, true)
    expect salvage.list("notes/n31") fails :not_found
    expect salvage.list("notes/n30") fails :not_a_folder
    expect names_in(salvage, "") == ["notes"]
  }
}

test "what was in a lost folder is in `lost 1`" {
  make_notes()
  flip_a_bit(ledger_address(0))
  salvage = cardfs.salvage()
  expect salvage.lost_regions() == 1
  expect salvage.list("/")
    == [SalvagedEntry { name: "lost 1", kind: :folder, size: 0, is_wholly_readable: true }]
  expect salvage.list("lost 1") == notes(numbers(31, 100), false)
}

test "each lost folder gets a number whose name isn't taken" {
  cardfs.format(4)
  var volume = cardfs.mount()
  for folder in ["a", "a/b", "empty"] { volume.make_folder(folder) }
  for number in 0..29 { _ = volume.create("filler {number}") }
  volume.sync()  // Region 0 is full now.
  for folder in ["lost 1", "a/lost 2", "a/b/c"] { volume.make_folder(folder) }
  for file in ["lost 3", "a/b/c/log"] { save(edit volume, file, "") }

  flip_a_bit(ledger_address(0))
  salvage = cardfs.salvage()
  expect names_in(salvage, "") == ["lost 1", "lost 2", "lost 3", "lost 4"]
  expect names_in(salvage, "lost 2") == ["lost 2"] and names_in(salvage, "lost 4/c") == ["log"]
}

test "one header that's good and can be read is enough" {
  var (worn, _) = worn_notes(0)
  (first, second) = each((0, 1), (1, 0))
  is_unreadable = each(true, false)
  if is_unreadable {
    worn.bad_blocks.push(first)
  } else {
    with Card = edit worn.card { flip_a_bit(first) }
  }

  salvage = with Card = edit worn { cardfs.salvage() }
  expect salvage.lost_regions() == 0 and salvage.list("notes") == notes(numbers(0, 100), true)

  with Card = edit worn.card { flip_a_bit(second) }
  with Card = edit worn {
    error: cardfs.Error = if is_unreadable { :card_failed } else { :damaged }
    expect cardfs.mount() fails error
    expect cardfs.salvage() fails error
  }
}

test "a blank card, or one that's smaller than its header says, can't be salvaged" {
  expect cardfs.salvage() fails :not_formatted
  cardfs.format(4)
  copies = forgery.header_on_card().encode_copies()
  with Card = SimulatedCard(1025) {
    expect Card.write(0, copies) == :done
    expect cardfs.salvage() fails :damaged
  }
}

test "a card that's pulled doesn't count as lost regions" {
  make_notes()
  Card.fail_after(each(0..6))  // Salvaging makes six calls.
  expect cardfs.salvage() fails :card_failed
}

test "good ledgers that contradict each other can't be salvaged" {
  make_notes()
  (folder, note) = (record_at("notes"), record_at("notes/n0"))
  (first, second) = (Tag { mount: 7, serial: 1 }, Tag { mount: 7, serial: 2 })
  stray = Record { ..note, id: first, parent: second }
  run = Run {
    file: first,
    index: 0,
    block: 3 * forgery.header_on_card().geometry.data_per_region,
    count: 1,
  }

  (ledger, needs_a_lost_region) = each(
    (Ledger { records: [Record { ..note, name: "same id" }] }, false),
    (Ledger { records: [Record { ..note, id: first }] }, false),
    (Ledger { records: [Record { ..stray, parent: note.id }] }, false),
    (Ledger { records: [Record { ..folder, id: first, parent: first }] }, false),
    (Ledger { records: [stray, Record { ..stray, id: Tag { mount: 7, serial: 3 } }] }, false),
    (Ledger { records: [stray], runs: [Run { ..run, file: second }] }, false),
    (Ledger { runs: [Run { ..run, file: note.id }] }, false),
    (Ledger { runs: [Run { ..run, file: note.id, index: 1 }] }, false),
    (Ledger { runs: [Run { ..run, file: tag.root }] }, false),
    (Ledger { runs: [run, Run { ..run, block: run.block + 1 }] }, false),
    (Ledger { records: [stray] }, true),
    (Ledger { runs: [run] }, true),
  )

  // Region 2 is left empty, so that losing it could explain what's missing.
  var ledgers = ledgers_on_card()
  emptied = ledgers[2].records.take()
  ledgers[0].runs.retain(each_run => not emptied.any(record => record.id == each_run.file))
  ledgers[3] = Ledger { records: ledgers[3].records + ledger.records, runs: ledger.runs }
  forge(ledgers)
  expect cardfs.salvage() fails :damaged

  flip_a_bit(ledger_address(2))
  if needs_a_lost_region {
    expect cardfs.salvage().lost_regions() == 1
  } else {
    expect cardfs.salvage() fails :damaged
  }
}
