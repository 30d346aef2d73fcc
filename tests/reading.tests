// Reading a file in pieces: what that costs in traffic, and what an edit elsewhere does to it.
import ../card { Card, block_size }
import ../cardfs { Error, Handle, Options, Volume }
import ../simulated { SimulatedCard }
import ../src/geometry { header_copies }
import ./helpers/failing { fails_once_saved }
import ./helpers/machines { blocks_of, overwrite_elsewhere, save, text_of, two_machines }
import ./helpers/spy { Spy }

with Card = SimulatedCard(1026)

test "a read stops at the end of the file" with Card = SimulatedCard(66) {
  var (ana, _) = two_machines(), buffer = [u8('.'); 4]
  log = save(edit ana, "log", "abcde")
  expect ana.read(log, 3, edit buffer) == 2 and buffer.utf8() == "de.."
  expect ana.read(log, each(5, 1 << 56), edit buffer) == 0
}

test "reading a file in order brings in what follows" with Card = SimulatedCard(66) {
  var (ana, ben) = two_machines(), buffer = [u8(0); block_size]
  save(edit ben, "map", blocks_of('m', 14))
  _ = ana.wake()
  map = ana.open("map")
  Card.take_traffic()
  for i in 0..14 {
    expect ana.read(map, i * block_size, edit buffer) == block_size
  }

  expect Card.take_traffic().reads == 2  // The header, and the whole file.
}

test "a machine with no cache doesn't read ahead" with Card = SimulatedCard(66) {
  var (_, ben) = two_machines(), buffer = [u8(0); block_size]
  save(edit ben, "map", blocks_of('m', 14))
  var ana = cardfs.mount(cardfs.Options { cache_bytes: 0 })
  map = ana.open("map")
  Card.take_traffic()
  expect ana.read(map, 0, edit buffer) == block_size
  expect Card.take_traffic().blocks_read == 3  // The header's two, and the one that was asked for.
}

const file_blocks = 80

type Regions = Int where 1 <= it <= 4
type CacheBytes = Int where 0 <= it <= 40 * block_size
type PieceSize = Int where block_size / 4 <= it <= 5 * block_size

test "reading a file in order fetches each block once, whatever the size of the cache" (
  regions: Regions,
  cache_bytes: CacheBytes,
  piece_size: PieceSize,
) {
  var spy = Spy { card: SimulatedCard(130) }
  var ana = with Card = edit spy.card {
    var (maker, _) = two_machines(regions)
    save(edit maker, "film", blocks_of('f', file_blocks))
    cardfs.mount(Options { cache_bytes })
  }

  film = ana.open("film")
  spy.card.take_traffic()

  // A block that two pieces share is only fetched again if the cache can't hold even that one.
  var piece = List.filled(piece_size, u8(0)), at = 0, fetched_again = 0
  while at < file_blocks * block_size {
    if cache_bytes < block_size and at % block_size != 0 { fetched_again += 1 }
    at += with Card = edit spy { ana.read(film, at, edit piece) }
  }

  header_blocks = header_copies * spy.calls.count(call => call == :read(0))
  expect spy.card.take_traffic().blocks_read - header_blocks == file_blocks + fetched_again
}

// Another machine changes the file, and I forgot to wake.

fn piece(edit volume: Volume, file: Handle, index: Size = 0) -> Text fails Error {
  var bytes = List.filled(block_size, u8(0))
  size = volume.read(file, index * block_size, edit bytes)
  bytes[..size].utf8_lossy()
}

test "a read that finds an edit is refused, and so are the later ones until wake reports it" {
  var (_, ben) = two_machines()
  save(edit ben, "f", blocks_of('o', 64))
  save(edit ben, "g", "G")
  var ana = cardfs.mount()
  (f, g) = (ana.open("f"), ana.open("g"))
  expect piece(edit ana, f) == blocks_of('o', 1)
  overwrite_elsewhere("f", blocks_of('n', 64))

  // The first read brought in 32 more blocks.
  for index in 1..=32 { expect piece(edit ana, f, index) == blocks_of('o', 1) }
  for index in 33..=64 { expect piece(edit ana, f, index) fails :changed }
  expect piece(edit ana, g) == "G" and piece(edit ana, ana.open("f")) == blocks_of('n', 1)
  expect text_of(edit ana, f) == blocks_of('n', 64)
  expect piece(edit ana, f) fails :changed

  expect ana.wake().notices.map(notice => "{notice}") == ["f has new contents"]
  expect piece(edit ana, f, 33) == blocks_of('n', 1)
}

test "each edit refuses the handles that are open when it's found, even with the card away" {
  var (ana, _) = two_machines()
  first = save(edit ana, "f", "0")
  overwrite_elsewhere("f", "1")
  _ = ana.wake()
  expect piece(edit ana, first) == "1"

  overwrite_elsewhere("f", "2")
  ana.make_folder("d")
  second = ana.open("f")
  expect piece(edit ana, second) == "2"

  overwrite_elsewhere("f", "3")
  ana.make_folder("e")
  Card.fail_after(0)
  expect ana.wake() fails :card_failed
  expect piece(edit ana, each(first, second)) fails :changed
}

test "the refusal outlasts the file's removal, but not the handle's closing" {
  var (ana, _) = two_machines()
  (kept, closed) = (save(edit ana, "f", "0"), ana.open("f"))
  overwrite_elsewhere("f", "1")
  ana.make_folder("d")
  var ben = cardfs.mount()
  ben.remove("f")
  ana.make_folder("e")
  ana.close(closed)

  expect piece(edit ana, closed) fails :closed
  expect piece(edit ana, kept) fails :changed
  _ = ana.wake()
  expect piece(edit ana, kept) fails :gone
}

test "a file that only moved, my unsaved version and my own failed write are read as before" {
  cardfs.format(4)
  var ana = cardfs.mount(Options { max_held_bytes: 1 })
  (moved, unsaved) = (save(edit ana, "moved", "M"), save(edit ana, "unsaved", "U"))
  large = save(edit ana, "large", "LL")
  ana.append(unsaved, "x")
  with Card = fails_once_saved() { expect ana.append(large, "y") fails :card_failed }
  var ben = cardfs.mount()
  ben.rename("moved", "elsewhere")
  overwrite_elsewhere("unsaved", "1")

  ana.make_folder("d")
  expect [moved, unsaved, large].map(file => piece(edit ana, file)) == ["M", "Ux", "LLy"]
}

test "my own failed write is a difference like any other, if it turns up on a copy of the card" {
  var card = SimulatedCard(66)
  var (ana, f) = with Card = edit card {
    cardfs.format(4)
    var volume = cardfs.mount(Options { max_held_bytes: 0 })
    file = save(edit volume, "f", blocks_of('o', 2))
    (volume, file)
  }

  var twin = copy card
  with Card = edit card {
    with Card = fails_once_saved() { expect ana.append(f, "!") fails :card_failed }
  }

  with Card = edit twin {
    overwrite_elsewhere("f", blocks_of('n', 2))
    _ = ana.wake()
    expect piece(edit ana, f, 0) == blocks_of('n', 1)
  }

  with Card = edit card {
    ana.make_folder("d")
    expect piece(edit ana, f, 1) fails :changed
  }
}

type Few = Int where 0 <= it <= 3

// Ben changes the file in the first three ways, and moves it in the fourth. The rest are Ana's.
type Event =
  | overwrite(Few, Few)
  | resize(Few)
  | replace
  | move
  | read(Few, Few)
  | read_all(Few)
  | reopen(Few)
  | make_folder
  | wake

// A handle, and each block that has been read through it since the last wake.
type Reader { file: Handle, pieces: List<(Size, Text)> = [] }

fn has_pieces(version: Str, pieces: [(Size, Text)]) -> Bool {
  pieces.all(((index, text)) => {
    version[min(index * block_size, version.size)..].first_bytes(block_size) == text
  })
}

test "the pieces that one handle reads between wakes are all from one version" (
  events: List<Event>,
  cache_blocks: Few,
) {
  var (_, ben) = two_machines()
  bens_file = save(edit ben, "f", blocks_of('0', 4))
  var ana = cardfs.mount(Options { cache_bytes: cache_blocks * block_size })
  var versions: List<Text> = [blocks_of('0', 4)]
  var readers = List.filled_by(4, _ => Reader { file: ana.open("f") })
  var woken_at = 1

  for turn, event in events {
    letter = Char(u8(97 + turn % 26))
    match event {
      :overwrite(index, more) =>
        ben.write(bens_file, index * block_size, blocks_of(letter, 1 + more))
      :resize(count) => ben.resize(bens_file, count * block_size)
      :replace => {
        source = ben.create("source")
        ben.append(source, blocks_of(letter, 4))
        ben.replace(bens_file, source)
      }
      :move => ben.rename(ben.path_of(bens_file), "f{turn}")
      :read(which, index) => {
        edit reader = readers[which]
        text = piece(edit ana, reader.file, index) catch :changed {
          expect versions.size > woken_at
          continue
        }

        reader.pieces.push((index, text))
        expect versions.any(version => has_pieces(version, reader.pieces))
      }
      :read_all(which) => expect versions.has(text_of(edit ana, readers[which].file))
      :reopen(which) => readers[which] = Reader { file: ana.open(ana.path_of(readers[0].file)) }
      :make_folder => {
        ana.make_folder("d") catch :exists {}  // It goes to the card either way.
        _ = ben.wake()
      }
      :wake => {
        _ = ana.wake()
        woken_at = versions.size
        for edit reader in readers { reader.pieces.clear() }
      }
    }

    ben.sync()
    if event is :overwrite(_, _) | :resize(_) | :replace {
      versions.push(text_of(edit ben, bens_file))
    }
  }
}
