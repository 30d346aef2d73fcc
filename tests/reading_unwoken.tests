// Reading a file in pieces while another machine changes it, when I forgot to wake.
import ../card { Card, block_size }
import ../cardfs { Error, Handle, Options, Volume }
import ../simulated { SimulatedCard }
import ./helpers { FailsAtHeader, blocks_of, save, text_of, two_machines }

with Card = SimulatedCard(1026)

fn piece(edit volume: Volume, file: Handle, index: Size = 0) -> Text fails Error {
  var bytes = List.filled(block_size, u8(0))
  size = volume.read(file, index * block_size, edit bytes)
  bytes[..size].utf8_lossy()
}

fn overwrite_elsewhere(at: Str, text: Str) {
  var ben = cardfs.mount()
  ben.write(ben.open(at), 0, text)
  ben.sync()
}

test "a read that finds an edit is refused, and so are the later ones until wake reports it" {
  var (_, ben) = two_machines()
  save(edit ben, "f", blocks_of('o', 64))
  save(edit ben, "g", "G")
  var ana = cardfs.mount()
  (f, g) = (ana.open("f"), ana.open("g"))
  expect piece(edit ana, f) == blocks_of('o', 1)
  overwrite_elsewhere("f", blocks_of('n', 64))

  // The first read brought in 32 more blocks.
  for index in 1..=32 { expect piece(edit ana, f, index) == blocks_of('o', 1) }
  for index in 33..=64 { expect piece(edit ana, f, index) fails :changed }
  expect piece(edit ana, g) == "G" and piece(edit ana, ana.open("f")) == blocks_of('n', 1)
  expect text_of(edit ana, f) == blocks_of('n', 64)
  expect piece(edit ana, f) fails :changed

  expect ana.wake().notices.map(notice => "{notice}") == ["f has new contents"]
  expect piece(edit ana, f, 33) == blocks_of('n', 1)
}

test "each edit refuses the handles that are open when it's found, even with the card away" {
  var (ana, _) = two_machines()
  first = save(edit ana, "f", "0")
  overwrite_elsewhere("f", "1")
  _ = ana.wake()
  expect piece(edit ana, first) == "1"

  overwrite_elsewhere("f", "2")
  ana.make_folder("d")
  second = ana.open("f")
  expect piece(edit ana, second) == "2"

  overwrite_elsewhere("f", "3")
  ana.make_folder("e")
  Card.fail_after(0)
  expect ana.wake() fails :card_failed
  expect piece(edit ana, each(first, second)) fails :changed
}

test "a file that only moved, my unsaved version and my own failed write are read as before" {
  cardfs.format(4)
  var ana = cardfs.mount(Options { max_held_bytes: 1 })
  (moved, unsaved) = (save(edit ana, "moved", "M"), save(edit ana, "unsaved", "U"))
  large = save(edit ana, "large", "LL")
  ana.append(unsaved, "x")
  with Card = FailsAtHeader {} { expect ana.append(large, "y") fails :card_failed }
  var ben = cardfs.mount()
  ben.rename("moved", "elsewhere")
  overwrite_elsewhere("unsaved", "1")

  ana.make_folder("d")
  expect [moved, unsaved, large].map(file => piece(edit ana, file)) == ["M", "Ux", "LLy"]
}
