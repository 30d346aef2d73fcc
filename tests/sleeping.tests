// The laptop is closed in the middle of a call, and the card is lent before the call goes on.
import ../card { Card }
import ../cardfs { Volume }
import ../simulated { SimulatedCard }
import ./helpers/machines { blocks_of, files_on_card, save, two_machines }

// The card loses power as the seed chooses. Then the colleague may replace "map" with "otters".
data Loan { seed: Int, is_edited: Bool }

// A slot whose card is lent once, after this many calls. It reports that as card.stet asks.
data Slot { card: SimulatedCard, calls_until_loan: Int, loan: Loan }

// Returns whether the card has been out since the last call.
fn Slot.was_lent(edit self) -> Bool {
  @calls_until_loan -= 1
  if @calls_until_loan != -1 { return false }
  @card.lose_power(@loan.seed)
  if @loan.is_edited {
    with Card = edit @card {
      replace_map() catch e { panic("the colleague was told: {e}") }
    }
  }

  true
}

// The new file takes the old one's blocks, and the free ones that come next.
fn replace_map() {
  var theirs = cardfs.mount()
  theirs.remove("map")
  save(edit theirs, "otters", blocks_of('o', 20))
}

Slot is Card {
  fn block_count(edit self) -> Card.block_count {
    if @was_lent() { return :failed }
    with Card = edit @card { Card.block_count() }
  }

  fn read(edit self, first_block: Size, edit into: [u8]) -> Card.read {
    if @was_lent() and first_block != 0 { return :failed }
    with Card = edit @card { Card.read(first_block, edit into) }
  }

  fn write(edit self, first_block: Size, bytes: [u8]) -> Card.write {
    if @was_lent() { return :failed }
    with Card = edit @card { Card.write(first_block, bytes) }
  }

  fn flush(edit self) -> Card.flush {
    if @was_lent() { return :failed }
    with Card = edit @card { Card.flush() }
  }
}

// Returns a slot whose card has "map" and "log", and a machine that has read neither.
fn slot_and_machine(calls_until_loan: Int, loan: Loan) -> (Slot, Volume) {
  var card = SimulatedCard(66)
  mine = with Card = edit card {
    var (maker, _) = two_machines()
    save(edit maker, "map", blocks_of('m', 3))
    save(edit maker, "log", "dry")
    cardfs.mount()
  }

  (Slot { card, calls_until_loan, loan }, mine)
}

test "a loan in the middle of a sync loses nobody's work" {
  calls = each(0..9)  // This sync makes nine calls.
  loan = Loan { seed: each(0..6), is_edited: each(true, false) }
  var (slot, mine) = slot_and_machine(calls, loan)
  with Card = edit slot.card { mine.append(mine.open("log"), "!") }

  with Card = edit slot {
    if calls == 0 or (calls == 1 and not loan.is_edited) {
      mine.sync()
    } else {
      expect mine.sync() fails :changed | :card_failed
    }

    expect mine.wake().notices.is_empty()
    mine.sync()
    other = if loan.is_edited { ("otters", blocks_of('o', 20)) } else { ("map", blocks_of('m', 3)) }
    expect files_on_card() == [("log", "dry!"), other]
  }
}

test "a loan in the middle of a replace loses nobody's work" {
  calls = each(0..9)  // This replace makes nine calls.
  loan = Loan { seed: each(0..6), is_edited: each(true, false) }
  var (slot, mine) = slot_and_machine(calls, loan)
  (log, tmp) = (mine.open("log"), mine.create("tmp"))
  with Card = edit slot.card { mine.append(tmp, "wet") }

  with Card = edit slot {
    if calls <= 1 and not loan.is_edited {
      mine.replace(log, tmp)
    } else {
      expect mine.replace(log, tmp) fails :changed | :card_failed
    }

    _ = mine.wake()
    if mine.unsaved_files() == ["tmp"] { mine.replace(log, tmp) }
    other = if loan.is_edited { ("otters", blocks_of('o', 20)) } else { ("map", blocks_of('m', 3)) }
    expect files_on_card() == [("log", "wet"), other] and mine.unsaved_files().is_empty()
  }
}

test "a loan in the middle of a read doesn't give it another file's bytes" {
  var (slot, mine) = slot_and_machine(1, Loan { seed: 0, is_edited: true })
  map = mine.open("map")
  with Card = edit slot {
    if each(true, false) {
      expect mine.read_all(map) fails :card_failed
    } else {
      expect mine.append(map, "!") fails :card_failed  // A first write loads the file.
    }

    expect mine.wake().notices == [:removed("map")]
  }
}

test "a loan in the middle of salvaging doesn't pass for a lost region" {
  calls = each(0..3)  // This makes three calls, of which the last reads a ledger.
  loan = Loan { seed: 0, is_edited: each(true, false) }
  var (slot, _) = slot_and_machine(calls, loan)
  with Card = edit slot {
    if calls == 1 {
      expect cardfs.salvage() fails :card_failed
    } else if calls == 2 and loan.is_edited {
      expect cardfs.salvage() fails :changed
    } else {
      expect cardfs.salvage().lost_regions() == 0
    }
  }
}

test "a loan in the middle of a salvaged read doesn't give it another file's bytes" {
  var (slot, _) = slot_and_machine(1, Loan { seed: 0, is_edited: true })
  salvage = with Card = edit slot.card { cardfs.salvage() }
  with Card = edit slot {
    expect salvage.read_all("map") fails :card_failed
    expect salvage.read_all("map") fails :changed
  }
}
