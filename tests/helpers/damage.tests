// A card that has gone bad.
import ../../card { Card, block_size }
import ../../simulated { SimulatedCard }
import ../../src/device
import ../../src/geometry { Region }
import ./forgery { header_on_card }

// It fails each read that covers a bad block. It's only for salvaging, which never writes.
pub data WornCard { card: SimulatedCard, bad_blocks: List<Size> = [] }

pub WornCard is Card {
  fn block_count(edit self) -> Card.block_count {
    with Card = edit @card { Card.block_count() }
  }

  fn read(edit self, first_block: Size, edit into: [u8]) -> Card.read {
    if @bad_blocks.any(block => first_block <= block < first_block + into.size / block_size) {
      return :failed
    }

    with Card = edit @card { Card.read(first_block, edit into) }
  }

  fn write(edit self, _first_block: Size, _bytes: [u8]) -> Card.write { panic("it was written to") }

  fn flush(edit self) -> Card.flush { panic("it was flushed") }
}

// Returns the address of the region's current ledger.
pub fn ledger_address(region: Region) -> Size {
  current = header_on_card()
  current.geometry.ledger_address(region, current.stamps[region].side)
}

// Every header and every ledger is long enough to have the default byte.
pub fn flip_a_bit(address: Size, byte: Size = 20) {
  var bytes = List.filled(block_size, u8(0))
  device.read_blocks(address, edit bytes)
  bytes[byte] ^= 1
  device.write_blocks(address, bytes)
  device.flush()
}
