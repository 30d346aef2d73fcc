// Keeps a catalog in step with the card. This is the only module that writes to the card.
//
// A save never overwrites anything that the current header leads to. Data goes in free blocks, and
// each ledger on its region's spare side. Then one block, the header, makes all of it current.

import xxh
import ../card { Card, block_size }
import ./catalog { Catalog, Update }
import ./device { max_transfer_blocks }
import ./error { Error }
import ./geometry { Geometry, Region, Side, header_copies }
import ./header { Header, Stamp }
import ./ledger { Ledger }
import ./space { Bitmap }
import ./tag { Tag }
import ./tags { Tags }

pub type Store {
  pub readonly catalog: Catalog,
  current: Header,
  // Both copies of the header, byte for byte as they were last read or written.
  seen: List<u8>,
  // The copy that's known to hold the current header.
  side: Side = 0,
}
  // The catalog is the one that `seen` describes. The header there is the current one, and each of
  // its stamps is of the catalog's ledger.
  claim header.Newest { header: @current, side: @side }.is_of(@seen)
  claim @catalog.shape == @current.geometry and @catalog.is_indexed()
  claim stamps_all(@current, @catalog.ledgers)

spec fn stamps_all(current: Header, ledgers: [Ledger]) -> Bool {
  ledgers.size == current.stamps.size
    and every region, stamp in current.stamps { is_stamp_of(stamp, ledgers[region]) }
}

pub spec fn is_stamp_of(stamp: Stamp, ledger: Ledger) -> Bool {
  if stamp.change == 0 { return ledger.records.is_empty() and ledger.runs.is_empty() }
  any bytes: List<u8> {
    ledger.is_spelled_by(bytes) and bytes.size == stamp.size and xxh.xxh64(bytes) == stamp.checksum
  }
}

// A header that differs from the one that was last seen.
pub type Sighting { copies: List<u8>, newest: header.Newest }
  claim @newest.is_of(@copies)

pub data Reloaded { regions: List<Region>, edited: Set<Tag> }

// The contents of a data block that's to be written.
pub data Placed { block: Size, bytes: [u8] } where bytes.size == block_size

// Makes the card empty, and gives it a new identity.
pub fn format(regions: Int?) fails Error {
  claim if succeeds { is_flushed() }

  shape = geometry.for_card(device.block_count(), regions) else fail :bad_geometry
  var tags = Tags()
  device.write_blocks(0, Header.empty(tags.next(), shape).encode_copies())
  device.flush()
}

pub fn Store.mount() -> Store fails Error {
  copies = read_header()
  newest = header.newest(copies)
  shape = newest.header.geometry
  if shape.region_address(shape.regions) > device.block_count() { fail :damaged }

  // It starts as if it had last seen the card just after it was formatted.
  empty = Header.empty(newest.header.card, shape)
  var store = Store { catalog: Catalog(shape), seen: empty.encode_copies(), current: empty }
  _ = store.reload(Sighting { copies, newest })
  store
}

pub fn read_header() -> List<u8> fails Error {
  var copies = List.filled(header_copies * block_size, u8(0))
  device.read_blocks(0, edit copies)
  copies
}

// Reads the header, and returns it unless the card is just as it was last seen.
pub fn Store.look(self) -> Sighting? fails Error {
  claim Card.read.calls.size == 1
  claim if last read_header returned copies and copies == @seen { succeeds and result is none }
  claim if succeeds and result is none { last read_header returned copies and copies == @seen }
  claim if succeeds and result is some(sighting) {
    @is_same_card(sighting) and last read_header returned copies and copies == sighting.copies
  }

  copies = read_header()
  if copies == @seen { return none }
  newest = header.newest(copies)
  if newest.header.card != @current.card { fail :wrong_card }
  if newest.header.geometry != @current.geometry { fail :damaged }
  Sighting { copies, newest }
}

pub spec fn Store.is_same_card(self, sighting: Sighting) -> Bool {
  sighting.newest.header.card == @current.card
    and sighting.newest.header.geometry == @current.geometry
}

// Reads the ledgers whose stamps have changed. If it fails, nothing has changed.
pub fn Store.reload(edit self, take sighting: Sighting) -> Reloaded fails Error {
  proved require @is_same_card(sighting)
  claim if succeeds {
    @seen == old sighting.copies
  } else {
    @seen == old @seen and @catalog.ledgers == old @catalog.ledgers
  }

  claim if fails { @catalog.has_records_of(old @catalog) }
  claim if succeeds { @catalog.are_edited_since(old @catalog, result.edited) }

  // Only the regions whose stamps differ are read, with at most one read each.
  claim never uses Card.read except [read_ledger]
  claim before read_ledger(_, region, _) {
    (old sighting).newest.header.stamps.get(region) != (old @current).stamps.get(region)
  }

  claim Card.read.calls.size
    <= changed_regions(old @current, (old sighting).newest.header, old @current.stamps.size)

  // The header may be from a save whose last flush failed. If it were lost after this machine had
  // built on it, the header before it would lead to blocks that had since been reused.
  device.flush()

  var fresh = Map<Region, Ledger>()
  for region, stamp in sighting.newest.header.stamps {
    invariant Card.read.calls.size <= changed_regions(@current, sighting.newest.header, region)
    invariant every other: Region {
      if other < region and sighting.newest.header.stamps[other] != @current.stamps[other] {
        fresh.get(other) is some(ledger)
          and is_stamp_of(sighting.newest.header.stamps[other], ledger)
      } else {
        not fresh.has(other)
      }
    }

    if stamp != @current.stamps[region] {
      fresh[region] = read_ledger(@current.geometry, region, stamp)
    }
  }

  regions = fresh.keys()
  replaced = @catalog.replace(fresh) else fail :damaged
  @side = sighting.newest.side
  @current = sighting.newest.header
  @seen = sighting.copies
  Reloaded { regions, edited: replaced.edited }
}

// Counts the regions before `end` whose stamps differ.
spec fn changed_regions(first: Header, second: Header, end: Int) -> Int {
  range_list(0, end).count(region => first.stamps.get(region) != second.stamps.get(region))
}

pub fn read_ledger(shape: Geometry, region: Region, stamp: Stamp) -> Ledger fails Error {
  claim if succeeds { is_stamp_of(stamp, result) }
  claim Card.read.calls.size <= 1
  claim before Card.read(address, _) { address == shape.ledger_address(region, stamp.side) }

  if stamp.change == 0 { return Ledger {} }
  var blocks = List.filled(Int(stamp.size).round_up(block_size), u8(0))
  device.read_blocks(shape.ledger_address(region, stamp.side), edit blocks)

  bytes = blocks[..stamp.size]
  if xxh.xxh64(bytes) != stamp.checksum { fail :damaged }
  ledger.decode(bytes, shape, region) else fail :damaged
}

// Whether one copy of the header is whole but out of date, as a save that's cut short may leave it.
// That's the one that would count if the other went bad.
pub fn Store.has_older_header(self) -> Bool {
  @header_copy(0) != @header_copy(1) and header.decode(@header_copy(1 - @side)) is not none
}

fn Store.header_copy(self, side: Side) -> [u8] { @seen[side * block_size..][..block_size] }

// Saves the updates and their data, all or nothing. If it fails, the catalog is as it was, and the
// next look shows whether the save reached the card after all.
pub fn Store.save(edit self, updates: [Update], data: [Placed], save: Tag) fails Error {
  proved require catalog.keep_to_their_files(updates)

  // A save changes only the files that it's given, and one that fails changes none.
  claim if succeeds { @catalog.is_updated(old @catalog, updates) }
  claim if fails { @catalog.has_records_of(old @catalog) }

  claim if succeeds {
    every placed in data { is_written(@current.geometry, placed) }
  }

  // Nothing is written until the card's header has been read, and is the one that the catalog is
  // of.
  claim before Card.write(_, _) { last read_header returned copies and copies == old @seen }

  // A call that fails may mean that the card has been out, so nothing is written after one.
  claim before Card.write(_, _) { has_card_answered() }

  // No write lands on a data block or a ledger that the card's header leads to.
  claim before Card.write(address, bytes) {
    spares(old @current, old @catalog.used, address, address + bytes.size.ceil_div(block_size))
  }

  // Pulling the card can't leave a header without what it leads to, or tear both copies. Once the
  // save has succeeded, it can't lose anything.
  claim before Card.write(address, _) {
    if address < header_copies { is_flushed() }
  }

  claim if succeeds { is_flushed() }

  // An older header may lead to blocks and ledgers that are free now, so it's replaced first.
  claim before Card.write(address, _) {
    if address >= header_copies and (old self).has_older_header() {
      Store.replace_older_header returned _
    }
  }

  claim if succeeds { not @has_older_header() }

  // If it succeeds, the header that it remembers is the one that it wrote.
  claim if succeeds {
    last Card.write(_, bytes) returned :done
      and bytes.is_prefix_of(@seen)
      and bytes.size == block_size
  }

  if read_header() != @seen { fail :changed }
  if @has_older_header() { @replace_older_header() }
  @write_data(data)

  // The catalog takes the new ledgers first, so that one that it refuses never reaches the card.
  replaced = @catalog.update(updates) else panic("a save keeps the card sound")
  (next, copies) = publish(
    @current,
    @side,
    @catalog.ledgers,
    replaced.old_ledgers.keys(),
    save,
  ) catch e {
    if @catalog.replace(replaced.old_ledgers) is none { panic("the old ledgers were sound") }
    proof catalog.records_follow_ledgers(@catalog, old @catalog)
    fail e
  }

  @current = next
  @seen = copies
  @side = 0
}

fn Store.replace_older_header(self) fails Error {
  claim if succeeds {
    is_flushed()
      and last Card.write(address, bytes) returned :done
      and address == 1 - @side
      and bytes == @header_copy(@side)
  }

  device.write_blocks(1 - @side, @header_copy(@side))
  device.flush()
}

// Whether the card has done all that it's been asked to so far.
spec fn has_card_answered() -> Bool {
  (every Card.read(_, _) returned answer { answer == :done })
    and (every Card.write(_, _) returned answer { answer == :done })
    and every Card.flush() returned answer { answer == :done }
}

// Whether every write so far would outlast a loss of power.
spec fn is_flushed() -> Bool {
  after Card.write(_, _) returned _ { Card.flush returned :done }
}

// Whether the addresses from `from` up to `to` have no used data block and no current ledger.
spec fn spares(current: Header, used: Bitmap, from: Int, to: Int) -> Bool {
  spares_ledgers(current, from, to)
    and every block in 0..min(used.size, current.geometry.data_blocks()) {
      not (used.has(block) and from <= current.geometry.data_address(block) < to)
    }
}

spec fn spares_ledgers(current: Header, from: Int, to: Int) -> Bool {
  every region, stamp in current.stamps {
    to <= current.geometry.ledger_address(region, stamp.side)
      or current.geometry.ledger_address(region, stamp.side) + current.geometry.ledger_blocks
        <= from
  }
}

spec fn spares_all_data(shape: Geometry, from: Int, to: Int) -> Bool {
  every block in 0..shape.data_blocks() { not from <= shape.data_address(block) < to }
}

proof fn free_block_is_spare(current: Header, used: Bitmap, block: Size) {
  require block < used.size == current.geometry.data_blocks(), not used.has(block)

  spec address = current.geometry.data_address(block)
  claim spares(current, used, address, address + 1)
}

spec fn is_within(bytes: [u8], first: Int, address: Int, block: [u8]) -> Bool {
  first <= address
    and (address - first + 1) * block_size <= bytes.size
    and bytes[(address - first) * block_size..(address - first + 1) * block_size] == block
}

// Whether a write has put these bytes in this data block.
spec fn is_written(shape: Geometry, placed: Placed) -> Bool {
  placed.block < shape.data_blocks()
    and any Card.write(first, bytes) returned answer {
      answer == :done and is_within(bytes, first, shape.data_address(placed.block), placed.bytes)
    }
}

fn Store.write_data(self, data: [Placed]) fails Error {
  claim if succeeds {
    every placed in data { is_written(@current.geometry, placed) }
  }

  claim before Card.write(address, bytes) {
    spares(@current, @catalog.used, address, address + bytes.size.ceil_div(block_size))
  }

  var transfer = List<u8>(), first = 0
  for done, Placed { block, bytes } in data {
    invariant every placed in data[..done] {
      is_written(@current.geometry, placed)
        or (placed.block < @current.geometry.data_blocks()
          and is_within(
            transfer,
            first,
            @current.geometry.data_address(placed.block),
            placed.bytes,
          ))
    }

    invariant transfer.size % block_size == 0
    invariant transfer.is_empty()
      or spares(@current, @catalog.used, first, first + transfer.size / block_size)

    if @catalog.used.has(block) { panic("a home is a block that's free on the card") }
    address = @current.geometry.data_address(block)
    proof free_block_is_spare(@current, @catalog.used, block)
    gathered = transfer.size / block_size
    if gathered > 0 and (address != first + gathered or gathered == max_transfer_blocks) {
      device.write_blocks(first, transfer)
      transfer.clear()
    }

    if transfer.is_empty() { first = address }
    transfer.extend(bytes)
  }

  if not transfer.is_empty() { device.write_blocks(first, transfer) }
}

// Writes the ledgers of these regions, and then a header that stamps them. Returns that header, and
// its copies.
fn publish(
  current: Header,
  current_side: Side,
  ledgers: [Ledger],
  regions: [Region],
  save: Tag,
) -> (Header, List<u8>) fails Error {
  proved require current.is_in_bounds()
  proved require every region, ledger in ledgers { ledger.belongs_in(current.geometry, region) }
  claim if succeeds {
    header.Newest { header: result.0, side: 0 }.is_of(result.1)
      and restamps(current, result.0, ledgers, regions)
  }

  claim if succeeds {
    last Card.write(_, bytes) returned :done and bytes == result.1[..block_size]
  }

  claim if succeeds { result.1[..block_size] == result.1[block_size..] }

  claim if succeeds { is_flushed() }

  claim before Card.write(address, bytes) {
    spares_ledgers(current, address, address + bytes.size.ceil_div(block_size))
      and spares_all_data(current.geometry, address, address + bytes.size.ceil_div(block_size))
  }

  var next = copy current
  next.change = current.change.checked_add(1) else fail :damaged
  for region in regions {
    next.stamps[region] = write_ledger(current, region, ledgers[region], next.change, save)
  }

  // The other copy of the header may be torn already, so it goes first. Once it's flushed the save
  // is safe, and the second write is only a backup, so that a bad block can't undo a save.
  copies = next.encode_copies()
  device.flush()
  device.write_blocks(1 - current_side, copies[..block_size])
  device.flush()
  device.write_blocks(current_side, copies[..block_size])
  device.flush()
  (next, copies)
}

// Whether `next` stamps the ledgers of these regions, and has the same stamps for the rest.
spec fn restamps(current: Header, next: Header, ledgers: [Ledger], regions: [Region]) -> Bool {
  next.card == current.card
    and next.geometry == current.geometry
    and every region, stamp in next.stamps {
      if regions.has(region) {
        region < ledgers.size and is_stamp_of(stamp, ledgers[region])
      } else {
        stamp == current.stamps[region]
      }
    }
}

// Writes a ledger on its region's spare side, and returns its stamp.
fn write_ledger(current: Header, region: Region, contents: Ledger, change: u64, save: Tag) -> Stamp
    fails Error {
  proved require change > 0 and contents.belongs_in(current.geometry, region)
  require contents.records.all(record => record.is_allowed(current.geometry))
  claim before Card.write(address, bytes) {
    spares_ledgers(current, address, address + bytes.size.ceil_div(block_size))
      and spares_all_data(current.geometry, address, address + bytes.size.ceil_div(block_size))
  }

  // The stamp is of the bytes that were written, where it says they are, and they name this save.
  claim if succeeds {
    last Card.write(address, bytes) returned :done
      and address == current.geometry.ledger_address(region, result.side)
      and result.size <= bytes.size
      and result.checksum == xxh.xxh64(bytes[..result.size])
      and contents.is_spelled_by(bytes[..result.size])
      and save.is_at(bytes, 0)
  }

  // Every saved ledger reads back.
  claim if succeeds {
    last Card.write(_, bytes) returned :done
      and result.size <= bytes.size
      and ledger.decode(bytes[..result.size], current.geometry, region) == contents
  }

  claim if succeeds {
    is_stamp_of(result, contents) and result.size <= current.geometry.ledger_blocks * block_size
  }

  shape = current.geometry
  side = 1 - current.stamps[region].side
  var bytes = contents.encode(save)
  proof ledger.fits_its_place(contents, bytes, shape, region)
  size = u32.of(bytes.size) else fail :too_many_files  // Only a huge region has room for more.
  stamp = Stamp { change, checksum: xxh.xxh64(bytes), size, side }
  bytes.grow_to(bytes.size.round_up(block_size), 0)
  device.write_blocks(shape.ledger_address(region, side), bytes)
  stamp
}
