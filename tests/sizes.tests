// A file that's saved has to be found again, however large it is, and can't use up a reader's
// memory.
import ../card { Card }
import ../cardfs { Entry }
import ../simulated { SimulatedCard }
import ./helpers/machines { save, two_machines }

test "a file as large as the card reads back" with Card = SimulatedCard(66) {
  cardfs.format(1)
  var ana = cardfs.mount()
  expect ana.capacity() == 245_760
  ana.resize(ana.create("image"), 245_760)
  ana.sync()
  expect cardfs.mount().list("") == [Entry { name: "image", kind: :file, size: 245_760 }]
}

test "a file of more than 4 GiB reads back" with Card = SimulatedCard(8 << 20) {
  cardfs.format()
  var ana = cardfs.mount()
  film = ana.create("film")
  ana.resize(film, 5 << 30)
  ana.append(film, "end")
  ana.sync()

  var fresh = cardfs.mount(), ending = [u8('?'); 5]
  expect fresh.list("") == [Entry { name: "film", kind: :file, size: 5_368_709_123 }]
  expect fresh.read(fresh.open("film"), 5_368_709_118, edit ending) == 5
  expect ending[..] == "\u{0}\u{0}end".bytes
}

test "a whole read is refused over its limit, though the file has only just grown"
    with Card = SimulatedCard(8 << 20) {
  cardfs.format()
  var ana = cardfs.mount(), ben = cardfs.mount()
  save(edit ana, "notes", "x")
  save(edit ana, "tag", "four")
  ana = cardfs.mount()
  (notes, tag) = (ana.open("notes"), ana.open("tag"))
  _ = ben.wake()
  ben.resize(ben.open("notes"), each(30 << 30, (1 << 30) + 1))
  ben.sync()

  expect ana.size_of(notes) == 1
  expect ana.read_all(notes) fails :too_large
  expect ana.read_all(tag, limit: 4) == "four".bytes
  expect ana.read_all(tag, limit: 3) fails :too_large

  salvage = cardfs.salvage()
  expect salvage.read_all("notes") fails :too_large
  expect salvage.read_all("tag", limit: 4) == "four".bytes
  expect salvage.read_all("tag", limit: 3) fails :too_large
}

test "the limit counts unsaved writes, and not bytes that were cut off"
    with Card = SimulatedCard(66) {
  var (ana, ben) = two_machines()
  save(edit ben, "log", "dry and windy")
  _ = ana.wake()
  log = ana.open("log")
  ben.resize(ben.open("log"), 3)
  ben.sync()

  expect ana.read_all(log, limit: 3) == "dry".bytes
  _ = ana.wake()
  ana.append(log, "!")
  expect ana.read_all(log, limit: 3) fails :too_large
  expect ana.read_all(ana.create("empty"), limit: 0).is_empty()
}
