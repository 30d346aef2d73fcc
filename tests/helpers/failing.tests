// A card on which a save fails, but reaches the card.
import ../../card { Card }
import ../../src/geometry { header_copies }

// A save has reached the card once it has written one header. These are its calls from then on.
pub type LateCall = first_header | flush_between | second_header | last_flush

// It passes each call on to the card around it, and fails that one. A write that fails is still
// made. That card's headers mustn't differ, since a save would then write one first.
pub data FailsOnceSaved { call: LateCall, headers_written: Int = 0 }

// The test runs once for each of the calls.
pub fn fails_once_saved() -> FailsOnceSaved { FailsOnceSaved { call: each(LateCall.all) } }

pub FailsOnceSaved is Card {
  forward block_count, read

  fn write(edit self, first_block: Size, bytes: [u8]) -> Card.write {
    answer = Card.write(first_block, bytes)
    if first_block >= header_copies { return answer }
    @headers_written += 1
    if (@call, @headers_written) is (:first_header, 1) | (:second_header, 2) {
      :failed
    } else {
      answer
    }
  }

  fn flush(edit self) -> Card.flush {
    if (@call, @headers_written) is (:flush_between, 1) | (:last_flush, 2) { return :failed }
    Card.flush()
  }
}
