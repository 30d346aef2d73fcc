import ../card { Card, block_size }
import ../cardfs { Options, Volume }
import ../simulated { SimulatedCard }
import ./helpers/failing { fails_once_saved }
import ./helpers/machines { blocks_of, files_on_card, save, text_of }

with Card = SimulatedCard(66)

// Returns a machine that holds files of up to four blocks, and has never read "film".
fn machine_with_film() -> Volume {
  cardfs.format(4)
  var maker = cardfs.mount()
  save(edit maker, "film", blocks_of('f', 40) + "end")
  cardfs.mount(Options { max_held_bytes: 4 * block_size })
}

test "a write to a large file is saved at once, without loading the file" {
  var mine = machine_with_film()
  film = mine.open("film")
  mine.append(mine.create("note"), "hello")
  Card.take_traffic()
  mine.write(film, block_size - 1, "xy")
  expect Card.take_traffic().blocks_read == 6  // The header twice, and the two blocks.

  mine.write(film, 42 * block_size, "!")
  gap = "\u{0}".repeat(2 * block_size - 3)
  start = blocks_of('f', 1)[1..] + "xy" + blocks_of('f', 39)[1..]
  expect files_on_card() == [("film", "{start}end{gap}!")] and mine.unsaved_files() == ["note"]
}

test "a large file that's cut down to a small one is held like any other" {
  var mine = machine_with_film()
  film = mine.open("film")
  mine.resize(film, 2)
  expect mine.unsaved_files() == ["film"] and text_of(edit mine, film) == "ff"
}

test "an append of several blocks is all there or not at all, even into the last free ones" {
  var mine = machine_with_film()
  film = mine.open("film")
  added = blocks_of('a', each(2, 14))
  Card.fail_after(each(0..20))
  mine.append(film, added) catch :card_failed {}
  Card.lose_power(each(0..3))
  Card.stop_failing()

  _ = mine.wake()
  if mine.size_of(film) == 40 * block_size + 3 { mine.append(film, added) }
  expect files_on_card() == [("film", blocks_of('f', 40) + "end" + added)]
  expect mine.free_bytes() == 15 * block_size - added.size
}

test "a write that the card fails is all there or not at all, and wake says which" {
  var mine = machine_with_film()
  film = mine.open("film")
  Card.fail_after(each(0..11))  // This write makes eleven calls.
  expect mine.append(film, "!") fails :card_failed
  Card.lose_power(each(0..3))
  Card.stop_failing()

  ending = if mine.wake().notices == [:updated("film")] { "end!" } else { "end" }
  expect text_of(edit mine, film) == blocks_of('f', 40) + ending and mine.unsaved_files().is_empty()
}

test "writing again after a failed write, without waking, can make a conflict with myself"
    with Card = SimulatedCard(1026) {
  cardfs.format(4)
  var ana = cardfs.mount(Options { max_held_bytes: 2 })
  big = save(edit ana, "big", "BIG")
  with Card = fails_once_saved() { expect ana.append(big, "x") fails :card_failed }

  ana.resize(big, 0)
  ana.append(big, "new")
  ana.sync()
  expect files_on_card() == [("big", "BIGx"), ("big (conflict 1)", "new")]
}
