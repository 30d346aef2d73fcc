import ./path { Name }

fn id(serial: u64) -> Tag { Tag { mount: 7, serial } }

fn file(serial: u64, name: Name, parent: Tag = tag.root) -> Record {
  Record { id: id(serial), parent, name, kind: :file, version: id(serial), size: 3 * block_size }
}

fn folder(serial: u64, name: Name, parent: Tag = tag.root) -> Record {
  Record { ..file(serial, name, parent), kind: :folder, size: 0 }
}

const start = Run { file: id(2), index: 0, block: 10, count: 2 }
const finish = Run { file: id(2), index: 2, block: 0, count: 1 }

// site/log has its record and last block in region 0, and its first blocks in region 1.
fn sample() -> Catalog {
  var catalog = Catalog(Geometry(3, 8) else panic("it's large enough"))
  expect catalog.replace(Map.of_pairs([
    (0, Ledger { records: [folder(1, "site"), file(2, "log", id(1))], runs: [finish] }),
    (1, Ledger { runs: [start] }),
  ])) is not none

  catalog
}

test "a file is put together from the regions that hold it" {
  catalog = sample()
  expect catalog.names.get(id(1), "log") == id(2)
  expect catalog.runs_of(id(2)) == [start, finish]
  expect catalog.used.count == 3 and catalog.used.has(11)
}

test "a record can move to another region, and isn't edited by that" {
  var catalog = sample()
  replaced = catalog.replace(Map.of_pairs([
    (0, Ledger { records: [file(3, "site")], runs: [finish] }),
    (2, Ledger { records: [file(2, "moved")] }),
  ]))

  expect replaced?.edited == Set.of([id(3)])
  expect catalog.record(id(1)) is none and catalog.record(id(2))?.name == "moved"
  expect catalog.names.get(tag.root, "site") == id(3) and not catalog.names.has_children(id(1))
  expect catalog.runs_of(id(2)) == [start, finish]
}

test "ledgers that contradict the rest of the card change nothing" {
  (region, ledger): (Region, Ledger) = each(
    (2, Ledger { records: [file(2, "same id")] }),
    (2, Ledger { records: [file(3, "same id"), file(3, "twice")] }),
    (2, Ledger { records: [file(3, "site")] }),
    (2, Ledger { records: [file(3, "twice"), file(4, "twice")] }),
    (2, Ledger { records: [file(3, "no folder", id(9))] }),
    (2, Ledger { records: [file(3, "in a file", id(2))] }),
    (2, Ledger { records: [folder(3, "loop", id(4)), folder(4, "loop", id(3))] }),
    (2, Ledger { runs: [Run { file: id(9), index: 0, block: 12, count: 1 }] }),
    (2, Ledger { runs: [Run { file: id(1), index: 0, block: 12, count: 1 }] }),
    (2, Ledger { runs: [Run { file: id(2), index: 1, block: 12, count: 1 }] }),
    (2, Ledger { runs: [Run { file: id(2), index: 3, block: 12, count: 1 }] }),
    (0, Ledger { records: [file(2, "log", id(1))], runs: [finish] }),
    (0, Ledger { records: [folder(1, "site")] }),
    (1, Ledger { records: [file(3, "same block")], runs: [start, Run { ..start, file: id(3) }] }),
    (2, Ledger { records: [file(3, "outside")], runs: [Run { ..start, file: id(3) }] }),
    (2, Ledger { records: List.filled_by(9, i => file(u64(3 + i), "{i} of too many")) }),
  )

  var catalog = sample()
  expect catalog.replace(Map.of_pairs([(region, ledger)])) is none
  expect catalog.ledgers == sample().ledgers and catalog.entries == sample().entries
  expect catalog.names == sample().names and catalog.runs == sample().runs
  expect catalog.used == sample().used
}
