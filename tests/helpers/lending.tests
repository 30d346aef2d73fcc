// A slot whose card is lent in the middle of a call.
import ../../card { Card }
import ../../cardfs
import ../../simulated { SimulatedCard }
import ./machines { append_elsewhere, blocks_of, save }

// What Ben does with the card.
pub type Errand =
  | nothing
  // He appends "1" to this file.
  | append(Text)
  // He removes this file, and saves "otters", which takes its blocks and the free ones that come
  // next.
  | give_way_to_otters(Text)

pub data Loan {
  // How many calls come before it.
  calls: Size,
  // The seed for a loss of power, as the card is taken out.
  power_loss: Int? = none,
  errand: Errand,
  // If there's a cut, the card fails that many calls after it's back.
  cut: Size? = none,
}

// It lends its card once, and reports that as card.stet asks.
pub data LendingSlot { card: SimulatedCard, loan: Loan? = none }

// Returns whether the card has been out since the last call.
fn LendingSlot.was_lent(edit self) -> Bool {
  loan = @loan.take() else return false
  if loan.calls > 0 {
    @loan = Loan { ..loan, calls: loan.calls - 1 }
    return false
  }

  if loan.power_loss is some(seed) { @card.lose_power(seed) }
  with Card = edit @card {
    loan.errand.run() catch e { panic("Ben was told: {e}") }
  }

  if loan.cut is some(calls) { @card.fail_after(calls) }
  true
}

fn Errand.run(self) {
  match self {
    :nothing => {}
    :append(at) => append_elsewhere(at, "1")
    :give_way_to_otters(at) => {
      var ben = cardfs.mount()
      ben.remove(at)
      save(edit ben, "otters", blocks_of('o', 20))
    }
  }
}

pub LendingSlot is Card {
  fn block_count(edit self) -> Card.block_count {
    if @was_lent() { return :failed }
    with Card = edit @card { Card.block_count() }
  }

  fn read(edit self, first_block: Size, edit into: [u8]) -> Card.read {
    if @was_lent() and first_block != 0 { return :failed }
    with Card = edit @card { Card.read(first_block, edit into) }
  }

  fn write(edit self, first_block: Size, bytes: [u8]) -> Card.write {
    if @was_lent() { return :failed }
    with Card = edit @card { Card.write(first_block, bytes) }
  }

  fn flush(edit self) -> Card.flush {
    if @was_lent() { return :failed }
    with Card = edit @card { Card.flush() }
  }
}
