// Region 1 of this card has data blocks 6 to 11.
fn small_card() -> Geometry { Geometry(2, 8) else panic("it's large enough") }

const log = Tag { mount: 7, serial: 1 }
const save = Tag { mount: 7, serial: 2 }

fn sample() -> Ledger {
  Ledger {
    records: [
      Record { id: log, parent: save, name: "día 1.txt", kind: :file, version: save, size: 9000 },
      Record { id: save, parent: tag.root, name: "site", kind: :folder, version: save },
    ],
    runs: [
      Run { file: log, index: 2, block: 6, count: 1 },
      Run { file: log, index: 0, block: 10, count: 2 },
    ],
  }
}

test "a ledger reads back" {
  ledger = each(Ledger {}, sample())
  expect decode(ledger.encode(save), small_card(), 1) == ledger
}

test "a ledger that's cut short or runs on is refused" {
  bytes = sample().encode(save)
  for size in 0..bytes.size { expect decode(bytes[..size], small_card(), 1) is none }
  expect decode(bytes + [0], small_card(), 1) is none
}

test "a run that's empty, overlaps another or leaves its region is refused" {
  (block, count) = each((7, 0), (6, 2), (11, 2), (0, 1))
  var ledger = sample()
  ledger.runs[1] = Run { file: log, index: 0, block, count }
  expect decode(ledger.encode(save), small_card(), 1) is none
}

test "a record with an impossible name, id or size is refused" {
  var ledger = sample()
  good = ledger.records[0]
  ledger.records[0] = each(
    Record { ..good, name: "a/b" },
    Record { ..good, id: tag.root },
    Record { ..good, size: 12 * block_size + 1 },
  )

  expect decode(ledger.encode(save), small_card(), 1) is none
}

test "the largest record is as large as the geometry allows for" {
  record = Record { ..sample().records[0], name: "n".repeat(255) }
  expect Ledger { records: [record] }.encode(save).size
    == ledger_head_size + geometry.max_record_size
}

test "a record of an unknown kind, or one too many, is refused" {
  var bytes = sample().encode(save)
  bytes[ledger_head_size + 56] = 2
  expect decode(bytes, small_card(), 1) is none

  crowded = Ledger { records: List.filled(9, sample().records[0]) }
  expect decode(crowded.encode(save), small_card(), 1) is none
}
