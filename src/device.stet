// The card's operations, with every answer but success turned into a failure.

import ../card { Card }
import ./error { Error }

// The most data blocks that are gathered into one read or write.
pub const max_transfer_blocks = 256

pub fn block_count() -> Size fails Error {
  :done(count) = Card.block_count() else fail :card_failed
  count
}

pub fn read_blocks(address: Size, edit into: [u8]) fails Error {
  if Card.read(address, edit into) is not :done { fail :card_failed }
}

pub fn write_blocks(address: Size, bytes: [u8]) fails Error {
  if Card.write(address, bytes) is not :done { fail :card_failed }
}

pub fn flush() fails Error {
  if Card.flush() is not :done { fail :card_failed }
}
