// A simulated card that notes each call, so that a test can see just which blocks were read.
import ../../card { Card, block_size }
import ../../simulated { SimulatedCard }
import ../../src/geometry { header_copies }
import ../../src/header { Header }

// A read or a write has the address of its first block.
pub type Call = read(Size) | write(Size) | flush

pub data Spy { card: SimulatedCard, calls: List<Call> = [], headers_written: List<Header> = [] }

pub Spy is Card {
  fn block_count(edit self) -> Card.block_count {
    with Card = edit @card { Card.block_count() }
  }

  fn read(edit self, first_block: Size, edit into: [u8]) -> Card.read {
    @calls.push(:read(first_block))
    with Card = edit @card { Card.read(first_block, edit into) }
  }

  fn write(edit self, first_block: Size, bytes: [u8]) -> Card.write {
    @calls.push(:write(first_block))
    if first_block < header_copies { @headers_written.push(newest(bytes + bytes)) }
    with Card = edit @card { Card.write(first_block, bytes) }
  }

  fn flush(edit self) -> Card.flush {
    @calls.push(:flush)
    with Card = edit @card { Card.flush() }
  }
}

// Returns the header that counts. This call isn't noted.
pub fn Spy.header(edit self) -> Header { newest(@copies()) }

// Whether the card has two whole headers that differ. This call isn't noted either.
pub fn Spy.has_older_header(edit self) -> Bool {
  headers = @copies().chunks(block_size).filter_map(block => header.decode(block))
  headers.size == 2 and headers[0] != headers[1]
}

fn Spy.copies(edit self) -> List<u8> {
  var copies = List.filled(header_copies * block_size, u8(0))
  with Card = edit @card { expect Card.read(0, edit copies) == :done }
  copies
}

fn newest(copies: [u8]) -> Header {
  (header.newest(copies) catch _ { panic("a header is whole") }).header
}
