// The laptop is closed in the middle of a call, and the card is lent before the call goes on.
import ../card { Card }
import ../cardfs { Volume }
import ../simulated { SimulatedCard }
import ./helpers/lending { Errand, LendingSlot, Loan }
import ./helpers/machines { blocks_of, files_on_card, save, two_machines }

// Returns a slot whose card has "map" and "log", and a machine that has read neither. After this
// many calls, the card loses power as the seed chooses. Then Ben may replace "map" with "otters".
fn slot_and_machine(calls: Size, is_edited: Bool, seed: Int = 0) -> (LendingSlot, Volume) {
  var card = SimulatedCard(66)
  ana = with Card = edit card {
    var (maker, _) = two_machines()
    save(edit maker, "map", blocks_of('m', 3))
    save(edit maker, "log", "dry")
    cardfs.mount()
  }

  errand: Errand = if is_edited { :give_way_to_otters("map") } else { :nothing }
  (LendingSlot { card, loan: Loan { calls, power_loss: seed, errand } }, ana)
}

test "a loan in the middle of a sync loses nobody's work" {
  calls = each(0..9)  // This sync makes nine calls.
  is_edited = each(true, false)
  var (slot, ana) = slot_and_machine(calls, is_edited, seed: each(0..6))
  with Card = edit slot.card { ana.append(ana.open("log"), "!") }

  with Card = edit slot {
    if calls == 0 or (calls == 1 and not is_edited) {
      ana.sync()
    } else {
      expect ana.sync() fails :changed | :card_failed
    }

    expect ana.wake().notices.is_empty()
    ana.sync()
    other = if is_edited { ("otters", blocks_of('o', 20)) } else { ("map", blocks_of('m', 3)) }
    expect files_on_card() == [("log", "dry!"), other]
  }
}

test "a loan in the middle of a replace loses nobody's work" {
  calls = each(0..9)  // This replace makes nine calls.
  is_edited = each(true, false)
  var (slot, ana) = slot_and_machine(calls, is_edited, seed: each(0..6))
  (log, tmp) = (ana.open("log"), ana.create("tmp"))
  with Card = edit slot.card { ana.append(tmp, "wet") }

  with Card = edit slot {
    if calls <= 1 and not is_edited {
      ana.replace(log, tmp)
    } else {
      expect ana.replace(log, tmp) fails :changed | :card_failed
    }

    _ = ana.wake()
    if ana.unsaved_files() == ["tmp"] { ana.replace(log, tmp) }
    other = if is_edited { ("otters", blocks_of('o', 20)) } else { ("map", blocks_of('m', 3)) }
    expect files_on_card() == [("log", "wet"), other] and ana.unsaved_files().is_empty()
  }
}

test "a loan in the middle of a read doesn't give it another file's bytes" {
  var (slot, ana) = slot_and_machine(1, is_edited: true)
  map = ana.open("map")
  with Card = edit slot {
    if each(true, false) {
      expect ana.read_all(map) fails :card_failed
    } else {
      expect ana.append(map, "!") fails :card_failed  // A first write loads the file.
    }

    expect ana.wake().notices == [:removed("map")]
  }
}

test "a loan in the middle of salvaging doesn't pass for a lost region" {
  calls = each(0..3)  // This makes three calls, of which the last reads a ledger.
  is_edited = each(true, false)
  var (slot, _) = slot_and_machine(calls, is_edited)
  with Card = edit slot {
    if calls == 1 {
      expect cardfs.salvage() fails :card_failed
    } else if calls == 2 and is_edited {
      expect cardfs.salvage() fails :changed
    } else {
      expect cardfs.salvage().lost_regions() == 0
    }
  }
}

test "a loan in the middle of a salvaged read doesn't give it another file's bytes" {
  var (slot, _) = slot_and_machine(1, is_edited: true)
  salvage = with Card = edit slot.card { cardfs.salvage() }
  with Card = edit slot {
    expect salvage.read_all("map") fails :card_failed
    expect salvage.read_all("map") fails :changed
  }
}
