// What's left of a card's bookkeeping, when some of its regions may be lost.

import ../card { block_size }
import ./catalog { Catalog }
import ./device
import ./error { Error }
import ./geometry { Geometry, Region, header_copies }
import ./header { Header }
import ./ledger { Ledger, Record, Run }
import ./path
import ./store { is_stamp_of }
import ./tag { Tag }

// One failure doesn't show that a block is bad, since that's also how the slot reports a loan.
const tries = 2

pub type Remains {
  header: Header,
  pub readonly lost: List<Region>,
  // It has the good ledgers. A lost region's has only stand-ins for the records that those need.
  pub readonly catalog: Catalog,
}
  // A region has the ledger that the header stamps, or else gives no block to any file.
  claim @catalog.is_indexed() and @catalog.shape == @header.geometry
  claim every region, ledger in @catalog.ledgers {
    if @lost.has(region) {
      ledger.runs.is_empty()
    } else {
      is_stamp_of(@header.stamps[region], ledger)
    }
  }

pub fn Remains.read() -> Remains fails Error {
  current = read_header()
  shape = current.geometry
  if shape.region_address(shape.regions) > device.block_count() { fail :damaged }

  var ledgers = Map<Region, Ledger>(), lost = List<Region>()
  for region in 0..shape.regions {
    invariant are_sorted_out(current, ledgers, lost, region)

    if read_ledger(current, region) is some(ledger) {
      ledgers[region] = ledger
    } else {
      lost.push(region)
    }
  }

  // Any record that's missing was in a lost region, so those have room for the stand-ins.
  for i, records in stand_ins(ledgers, shape).chunks(shape.records_per_region) {
    invariant are_sorted_out(current, ledgers, lost, shape.regions)

    region = lost.get(i) else fail :damaged
    ledgers[region] = Ledger { records }
  }

  var catalog = Catalog(shape)
  if catalog.replace(ledgers) is none { fail :damaged }
  Remains { header: current, lost, catalog }
}

// Whether each region before `end` has its stamped ledger, or is lost and has no runs.
spec fn are_sorted_out(
  current: Header,
  ledgers: Map<Region, Ledger>,
  lost: [Region],
  end: Int,
) -> Bool {
  every region: Region {
    if region >= min(end, current.stamps.size) {
      not lost.has(region) and not ledgers.has(region)
    } else if lost.has(region) {
      if ledgers.get(region) is some(ledger) { ledger.runs.is_empty() }
    } else {
      ledgers.get(region) is some(ledger) and is_stamp_of(current.stamps[region], ledger)
    }
  }
}

// Returns the header that counts, even if the card will only read one of its copies. The last read
// is always one that succeeded, so any loan after it has still to be reported.
fn read_header() -> Header fails Error {
  for _ in 0..tries {
    copies = store.read_header() catch _ { continue }
    return header.newest(copies).header
  }

  var block = List.filled(block_size, u8(0))
  for side in 0..header_copies {
    device.read_blocks(side, edit block) catch _ { continue }
    if header.decode(block) is some(found) { return found }
  }

  fail :card_failed
}

// Fails unless the card still has this header. One of its copies may have gone bad since.
fn check_unchanged(seen: Header) fails Error {
  claim succeeds == (last read_header returned now and now == seen)

  now = read_header() catch e {
    fail match e {
      :not_formatted => Error.wrong_card
      :damaged => Error.changed
      else => e
    }
  }

  if now.card != seen.card { fail :wrong_card }
  if now != seen { fail :changed }
}

// Returns none if the region is lost.
fn read_ledger(current: Header, region: Region) -> Ledger? fails Error {
  claim if succeeds and result is some(ledger) { is_stamp_of(current.stamps[region], ledger) }

  // A card that's missing or has changed doesn't count as a lost region.
  claim if succeeds and result is none { last read_header returned now and now == current }

  for _ in 0..tries {
    return store.read_ledger(current.geometry, region, current.stamps[region]) catch _ {
      check_unchanged(current)
      continue
    }
  }

  none
}

// Returns a record for each id that the ledgers use but don't have, so that the catalog can check
// them as it does a whole card's. A folder's is `lost N`. A file's has a name that no path can
// have.
fn stand_ins(ledgers: Map<Region, Ledger>, shape: Geometry) -> List<Record> {
  var known = Set.of([tag.root]), top_names = Set<Text>()
  for _, ledger in ledgers {
    for record in ledger.records {
      known.add(record.id)
      if record.parent == tag.root { top_names.add(record.name) }
    }
  }

  var records = List<Record>(), number = 0
  for _, ledger in ledgers {
    for Record { parent: id, .. } in ledger.records {
      if not known.add(id) { continue }
      number += 1
      while top_names.has("lost {number}") { number += 1 }
      records.push(Record {
        id,
        parent: tag.root,
        name: "lost {number}",
        kind: :folder,
        version: id,
      })
    }
  }

  size = shape.data_blocks() * block_size
  for _, ledger in ledgers {
    for Run { file: id, .. } in ledger.runs {
      if not known.add(id) { continue }
      name = "/{records.size}"
      records.push(Record { id, parent: tag.root, name, kind: :file, version: id, size })
    }
  }

  records
}

// Returns what's in a folder, without the stand-ins for files.
pub fn Remains.children(self, folder: Tag) -> List<Record> {
  records = @catalog.names.children(folder).map(id => {
    copy (@catalog.record(id) else panic("a name leads to a record"))
  })

  records.filter(record => path.is_name(record.name))
}

// Whether the file's bytes from `from` up to `to` are known. If a region is lost, a part that no
// run covers may not be a gap.
pub fn Remains.has_bytes(self, file: Tag, from: Size, to: Size) -> Bool {
  claim if result and not @lost.is_empty() {
    cover(@catalog.runs_between(file, from / block_size, to.ceil_div(block_size)), from, to)
  }

  if @lost.is_empty() or from >= to { return true }

  runs = @catalog.runs_between(file, from / block_size, to.ceil_div(block_size))
  var next = from / block_size
  for run in runs {
    invariant cover(runs, from, next * block_size)

    if run.index > next { return false }
    next = run.index + run.count
  }

  next * block_size >= to
}

// Returns the runs that hold those bytes. The card's blocks may belong to other files by now, so
// it's checked first.
pub fn Remains.runs_to_read(self, file: Tag, from: Size, to: Size) -> List<Run> fails Error {
  // The card still has the header, the blocks are this file's, and none that's lost passes for a
  // gap.
  claim if succeeds { last read_header returned now and now == @header }
  claim if succeeds {
    every run in result { @catalog.gives(file, run) }
  }

  claim if succeeds and not @lost.is_empty() { cover(result, from, to) }

  check_unchanged(@header)
  if not @has_bytes(file, from, to) { fail :damaged }
  @catalog.runs_between(file, from / block_size, to.ceil_div(block_size))
}

// Whether the runs have a block for each of the file's bytes from `from` up to `to`.
spec fn cover(runs: [Run], from: Int, to: Int) -> Bool {
  every at in from..to {
    any run in runs {
      run.index * block_size <= at < (run.index + run.count) * block_size
    }
  }
}
