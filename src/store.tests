import ../simulated { SimulatedCard, Traffic }
import ../tests/helpers/damage { flip_a_bit }
import ../tests/helpers/failing { fails_once_saved }
import ./ledger { Record, Run }

// Four regions, of six data blocks each.
with Card = SimulatedCard(34)

// In a ledger this is a byte of a record's id, so the ledger still decodes, and only its checksum
// shows the damage.
const quiet_byte = 30

fn id(serial: u64) -> Tag { Tag { mount: 7, serial } }

fn formatted() -> Store {
  format(4)
  Store.mount()
}

// Saves a file of one block, which is filled with the version's number.
fn save_log(edit store: Store, version: u8, block: Size) {
  record = Record {
    id: id(1),
    parent: tag.root,
    name: "log",
    kind: :file,
    version: id(version),
    size: 9,
  }

  bytes = List.filled(block_size, version)
  run = Run { file: id(1), index: 0, block, count: 1 }
  store.save([:put(record, [run])], [Placed { block, bytes }], id(version))
}

fn log_on_card() -> u8 {
  catalog = Store.mount().catalog
  var bytes = List.filled(block_size, u8(0))
  device.read_blocks(catalog.shape.data_address(catalog.runs_of(id(1))[0].block), edit bytes)
  expect bytes.all(byte => catalog.record(id(1))?.version == id(byte))
  bytes[0]
}

test "only the regions that another machine changed are read again" {
  var ana = formatted(), ben = Store.mount()
  expect ana.look() is none
  save_log(edit ben, 5, 13)
  expect ben.look() is none

  Card.take_traffic()
  reloaded = ana.reload(ana.look() else panic("the card has changed"))
  expect reloaded == Reloaded { regions: [0, 2], edited: Set.of([id(1)]) }
  expect Card.take_traffic() == Traffic { reads: 3, blocks_read: 4 }
  expect ana.catalog.ledgers == ben.catalog.ledgers
}

test "a stale store writes nothing" {
  var ana = formatted(), ben = Store.mount()
  save_log(edit ben, 5, 0)
  Card.take_traffic()
  expect save_log(edit ana, 6, 0) fails :changed
  expect Card.take_traffic().writes == 0 and log_on_card() == 5
}

test "a save that's cut off at any call leaves the old file or the new one" {
  var store = formatted()
  save_log(edit store, 5, 0)
  ledgers = store.catalog.ledgers

  Card.fail_after(each(0..9))
  expect save_log(edit store, 6, 20) fails :card_failed
  expect store.catalog.ledgers == ledgers

  Card.lose_power(each(0..12))
  Card.stop_failing()
  expect log_on_card() is 5 | 6
}

test "a second cut doesn't tear the only header that the first one left" {
  var store = formatted()
  save_log(edit store, 5, 0)
  device.flush()
  flip_a_bit(each(0, 1), byte: quiet_byte)
  store = Store.mount()

  Card.fail_after(each(0..9))
  expect save_log(edit store, 6, 20) fails :card_failed
  Card.lose_power(each(0..24))
  Card.stop_failing()
  expect log_on_card() is 5 | 6
}

test "a save that a machine has seen can't be lost afterward" {
  var store = formatted()
  save_log(edit store, 5, 0)
  with Card = fails_once_saved() { expect save_log(edit store, 6, 20) fails :card_failed }

  _ = store.reload(store.look() else panic("the header has changed"))
  Card.lose_power(each(0..12))
  expect log_on_card() == 6
}

test "a file system that's larger than its card is damaged" {
  format(4)
  copies = read_header()
  with Card = SimulatedCard(33) {
    device.write_blocks(0, copies)
    expect Store.mount() fails :damaged
  }
}

test "a damaged header doesn't undo a save, and a damaged ledger is reported" {
  var store = formatted()
  save_log(edit store, 5, 0)
  save_log(edit store, 6, 1)
  flip_a_bit(each(0, 1), byte: quiet_byte)
  expect log_on_card() == 6

  flip_a_bit(store.catalog.shape.ledger_address(0, 0), byte: quiet_byte)
  expect Store.mount() fails :damaged
}

test "a damaged header doesn't undo a save if the card was pulled straight after it" {
  var store = formatted()
  save_log(edit store, 5, 0)
  save_log(edit store, 6, 1)
  Card.lose_power(each(0..12))
  flip_a_bit(each(0, 1), byte: quiet_byte)
  expect log_on_card() == 6
}

test "a card that has been formatted again is another card" {
  expect Store.mount() fails :not_formatted
  store = formatted()
  format(4)
  expect store.look() fails :wrong_card
  expect format(5) fails :bad_geometry
}

test "a ledger that's whole, but isn't the one that was stamped, is damaged" {
  var ana = formatted(), ben = Store.mount()
  save_log(edit ben, 5, 0)
  save_log(edit ben, 6, 1)
  var older = List.filled(block_size, u8(0))
  device.read_blocks(ana.catalog.shape.ledger_address(0, 1), edit older)
  device.write_blocks(ana.catalog.shape.ledger_address(0, 0), older)

  expect ana.reload(ana.look() else panic("the card has changed")) fails :damaged
  expect ana.catalog.record(id(1)) is none
}

test "a ledger with the right checksum is still damaged if it makes no sense" {
  var store = formatted()
  run = Run { file: id(1), index: 0, block: each(0, 6), count: 1 }  // It has no file, or is astray.
  var ledgers = copy store.catalog.ledgers
  ledgers[0].runs.push(run)
  _ = publish(store.current, store.side, ledgers, [0], id(9))

  expect store.reload(store.look() else panic("the card has changed")) fails :damaged
  expect store.catalog.used.count == 0
}

test "a header that gives this card another layout is damaged" {
  store = formatted()
  shape = Geometry(2, 16) else panic("it's large enough")
  device.write_blocks(0, Header.empty(store.current.card, shape).encode_copies())
  expect store.look() fails :damaged
}

test "formatting outlasts a loss of power" {
  store = formatted()
  format(4)
  Card.lose_power(each(0..6))
  expect store.look() fails :wrong_card
}
