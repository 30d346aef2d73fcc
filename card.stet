// The card, as the file system sees it: numbered blocks that can be read and written.

pub module

pub const block_size = 4096

// Whatever is in the slot. A card that isn't there, or is pulled during a call, answers :failed.
//
// The machine may go to sleep between any two calls, such as in the middle of a save, and only the
// slot can tell. So if the card may have been out or without power since the last call, the next
// one has to answer :failed too, unless it's a read from block 0. Otherwise the save would go on
// over another machine's work.
//
// A read or a write covers a whole number of consecutive blocks. Until a flush succeeds, a loss of
// power may keep, drop or tear each block that was written, in any order.
pub port Card {
  block_count() within forever -> done(Size) | failed
  read(first_block: Size, edit into: [u8]) within forever -> done | failed
  write(first_block: Size, bytes: [u8]) keeps within forever -> done | failed
  flush() keeps within forever -> done | failed
}
