// The header says which card this is, and holds every region's stamp, so one read of it shows all
// that has changed. A card has two copies, so that one survives if the other is torn.
//
//     checksum 8 | magic 8 | card 16 | change 8 | regions 4 | region blocks 4 | stamps
//     a stamp:  change 8 | checksum 8 | size 4 | side 1

must not panic

import xxh
import ../card { block_size }
import ./error { Error }
import ./geometry { Geometry, Side, header_copies }
import ./tag { Tag }

const magic = "CARDFS01"
const stamps_offset = 48
const stamp_size = 21

// Describes a region's current ledger. Two copies of a card can reach the same change number by
// different edits, so stamps are compared whole.
pub data Stamp {
  // The save that last changed the region. It's 0 if none has, and then there's no ledger to read.
  change: u64 = 0,
  checksum: u64 = 0,
  size: u32 = 0,
  side: Side = 0,
}

pub data Header { card: Tag, change: u64, geometry: Geometry, stamps: List<Stamp> }
  where stamps.size == geometry.regions

// The header that counts, and which copy it came from.
pub data Newest { header: Header, side: Side }

pub fn Header.empty(card: Tag, geometry: Geometry) -> Header {
  Header { card, change: 0, geometry, stamps: List.filled(geometry.regions, Stamp {}) }
}

// Whether each ledger fits its place.
pub spec fn Header.is_in_bounds(self) -> Bool {
  every stamp in @stamps { stamp.size <= @geometry.ledger_blocks * block_size }
}

// Whether the bytes have each of the header's fields in its place, up to the stamp of `region`.
spec fn Header.is_in(self, bytes: [u8], region: Int) -> Bool {
  0 <= region <= @stamps.size
    and bytes.size >= stamps_offset + region * stamp_size
    and bytes[8..16] == magic.bytes
    and @card.is_at(bytes, 16)
    and bytes.load_le64(32) == @change
    and bytes.load_le32(40) == @geometry.regions
    and bytes.load_le32(44) == @geometry.region_blocks
    and every i in 0..region { @stamps[i].is_at(bytes, stamps_offset + i * stamp_size) }
}

spec fn Stamp.is_at(self, bytes: [u8], at: Int) -> Bool {
  0 <= at
    and at + stamp_size <= bytes.size
    and bytes.load_le64(at) == @change
    and bytes.load_le64(at + 8) == @checksum
    and bytes.load_le32(at + 16) == @size
    and bytes[at + 20] == @side
}

// Whether the block is this header, whole.
pub spec fn Header.is_spelled_by(self, block: [u8]) -> Bool {
  block.size == block_size
    and @is_in(block, @stamps.size)
    and block.load_le64(0) == xxh.xxh64(block[8..])
}

pub fn Header.encode(self) -> List<u8> {
  claim @is_spelled_by(result)

  var out = List.filled(8, u8(0))
  out.extend(magic)
  tag.put(edit out, @card)
  out.put_le64(@change)
  out.put_le32(u32(@geometry.regions))
  out.put_le32(u32(@geometry.region_blocks))
  for region, stamp in @stamps {
    invariant out.size == stamps_offset + region * stamp_size and @is_in(out, region)

    out.put_le64(stamp.change)
    out.put_le64(stamp.checksum)
    out.put_le32(stamp.size)
    out.push(u8(stamp.side))
  }

  out.grow_to(block_size, 0)
  out.store_le64(0, xxh.xxh64(out[8..]))
  out
}

// Returns none unless the block is one whole copy of a header.
pub fn decode(block: [u8]) -> Header? {
  require block.size == block_size
  claim if result is some(header) { header.is_spelled_by(block) and header.is_in_bounds() }
  claim every header: Header {
    if header.is_spelled_by(block) and header.is_in_bounds() { result == header }
  }

  if block[8..16] != magic.bytes or block.load_le64(0) != xxh.xxh64(block[8..]) { return none }
  shape = try Geometry(block.load_le32(40), block.load_le32(44))

  var stamps = List<Stamp>()
  for region in 0..shape.regions {
    invariant stamps.size == region

    at = stamps_offset + region * stamp_size
    size = block.load_le32(at + 16)
    if size > shape.ledger_blocks * block_size { return none }
    side = try Side.of(block[at + 20])
    stamps.push(Stamp {
      change: block.load_le64(at),
      checksum: block.load_le64(at + 8),
      size,
      side,
    })
  }

  Header { card: tag.load(block, 16), change: block.load_le64(32), geometry: shape, stamps }
}

spec fn copy_at(copies: [u8], side: Side) -> [u8] {
  if copies.size == header_copies * block_size {
    copies[side * block_size..][..block_size]
  } else {
    []
  }
}

// Whether its side of the copies is this header, and the other side is no later one.
pub spec fn Newest.is_of(self, copies: [u8]) -> Bool {
  @header.is_in_bounds()
    and @header.is_spelled_by(copy_at(copies, @side))
    and (decode(copy_at(copies, 1 - @side))?.change else 0) <= @header.change
}

// Picks the later of the two copies, or the only one that's whole.
pub fn newest(copies: [u8]) -> Newest fails Error {
  require copies.size == header_copies * block_size
  claim never panics
  claim if succeeds { result.is_of(copies) }
  claim if fails {
    decode(copy_at(copies, 0)) is none and decode(copy_at(copies, 1)) is none
  }

  var best: Newest? = none
  for side in 0..header_copies {
    header = decode(copies[side * block_size..][..block_size]) else continue
    if best is some(other) and other.header.change >= header.change { continue }
    best = Newest { header, side }
  }

  best else fail if copies.contains(magic) { Error.damaged } else { Error.not_formatted }
}

// Returns both copies, as a finished save leaves them.
pub fn Header.encode_copies(self) -> List<u8> {
  claim if @is_in_bounds() { Newest { header: self, side: 0 }.is_of(result) }

  block = @encode()
  copies = block + block
  copies
}

// What one machine writes as a header is what every other reads.
pub proof fn reads_back(header: Header) {
  require header.is_in_bounds()
  claim decode(header.encode()) == header
}
