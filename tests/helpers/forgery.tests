// Reads and rewrites a card's bookkeeping, with the right checksums and no other check.
import xxh
import ../../card { block_size }
import ../../src/device
import ../../src/header { Header, Stamp }
import ../../src/ledger { Ledger, Record }
import ../../src/store { Store }
import ../../src/tag
import ../../src/tags { Tags }

pub fn header_on_card() -> Header { header.newest(store.read_header()).header }

pub fn ledgers_on_card() -> List<Ledger> { Store.mount().catalog.ledgers }

pub fn record_at(at: Str) -> Record {
  catalog = Store.mount().catalog
  var id = tag.root
  for name in at.split('/') {
    id = catalog.names.get(id, name) else panic("it's on the card")
  }

  catalog.record(id) else panic("a name leads to a record")
}

// Stamps each ledger that differs, as another machine's save would.
pub fn forge(ledgers: [Ledger]) {
  var next = header_on_card(), tags = Tags()
  next.change += 1
  for region, before in ledgers_on_card() {
    if ledgers[region] == before { continue }
    var bytes = ledgers[region].encode(tags.next())
    side = 1 - next.stamps[region].side
    next.stamps[region] = Stamp {
      change: next.change,
      checksum: xxh.xxh64(bytes),
      size: u32(bytes.size),
      side,
    }

    bytes.grow_to(bytes.size.round_up(block_size), 0)
    device.write_blocks(next.geometry.ledger_address(region, side), bytes)
  }

  device.write_blocks(0, next.encode_copies())
  device.flush()
}

// Puts each record in place of the one with its id. One that's a folder loses its blocks.
pub fn forge_records(records: [Record]) {
  var ledgers = ledgers_on_card()
  for record in records {
    for edit ledger in ledgers {
      if edit ledger.records.first_where(each => each.id == record.id) is some(old_record) {
        old_record = record
      }

      if record.kind == :folder { ledger.runs.retain(run => run.file != record.id) }
    }
  }

  forge(ledgers)
}

// Returns an empty folder with the file's id, place and version.
pub fn as_folder(file: Record) -> Record { Record { ..file, kind: :folder, size: 0 } }
