// Writing to a file again after a sync that failed, and may have reached the card.
import ../card { Card, block_size }
import ../cardfs
import ../simulated { SimulatedCard }
import ./helpers { blocks_of, files_on_card, save, two_machines }

// One region, of 60 data blocks.
with Card = SimulatedCard(66)

test "one more byte takes one more block, wherever the first sync was cut" {
  var (ana, _) = two_machines(1)
  t = save(edit ana, "t", blocks_of('t', 40))
  ana.append(t, "x")
  Card.fail_after(each(0..9))  // This sync makes nine calls.
  expect ana.sync() fails :card_failed
  Card.stop_failing()

  ana.append(t, "y")
  ana.sync()
  expect files_on_card() == [("t", blocks_of('t', 40) + "xy")]
  expect ana.free_bytes() == 77_824 and cardfs.mount().free_bytes() == 77_824
}

test "what the failed sync wrote doesn't need room twice" {
  var (ana, _) = two_machines(1)
  t = if each(true, false) { save(edit ana, "t", "") } else { ana.create("t") }
  ana.append(t, blocks_of('x', 59))
  Card.fail_after(each(0..9))
  expect ana.sync() fails :card_failed
  Card.stop_failing()

  ana.append(t, "y")
  ana.sync()
  expect files_on_card() == [("t", blocks_of('x', 59) + "y")] and ana.free_bytes() == 0
}
