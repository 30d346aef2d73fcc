// A file that's saved has to be found again, however large it is.
import ../card { Card }
import ../cardfs { Entry }
import ../simulated { SimulatedCard }

test "a file as large as the card reads back" with Card = SimulatedCard(66) {
  cardfs.format(1)
  var mine = cardfs.mount()
  expect mine.capacity() == 245_760
  mine.resize(mine.create("image"), 245_760)
  mine.sync()
  expect cardfs.mount().list("") == [Entry { name: "image", kind: :file, size: 245_760 }]
}

test "a file of more than 4 GiB reads back" with Card = SimulatedCard(8 << 20) {
  cardfs.format()
  var mine = cardfs.mount()
  film = mine.create("film")
  mine.resize(film, 5 << 30)
  mine.append(film, "end")
  mine.sync()

  var fresh = cardfs.mount(), ending = [u8('?'); 5]
  expect fresh.list("") == [Entry { name: "film", kind: :file, size: 5_368_709_123 }]
  expect fresh.read(fresh.open("film"), 5_368_709_118, edit ending) == 5
  expect ending[..] == "\u{0}\u{0}end".bytes
}
