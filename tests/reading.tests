// What reading a file costs in traffic.
import ../card { Card, block_size }
import ../cardfs { Options }
import ../simulated { SimulatedCard }
import ../src/geometry { header_copies }
import ./helpers/machines { blocks_of, save, two_machines }
import ./helpers/spy { Spy }

const file_blocks = 80

type Regions = Int where 1 <= it <= 4
type CacheBytes = Int where 0 <= it <= 40 * block_size
type PieceSize = Int where block_size / 4 <= it <= 5 * block_size

test "reading a file in order fetches each block once, whatever the size of the cache" (
  regions: Regions,
  cache_bytes: CacheBytes,
  piece_size: PieceSize,
) {
  var spy = Spy { card: SimulatedCard(130) }
  var mine = with Card = edit spy.card {
    var (maker, _) = two_machines(regions)
    save(edit maker, "film", blocks_of('f', file_blocks))
    cardfs.mount(Options { cache_bytes })
  }

  film = mine.open("film")
  spy.card.take_traffic()

  // A block that two pieces share is only fetched again if the cache can't hold even that one.
  var piece = List.filled(piece_size, u8(0)), at = 0, fetched_again = 0
  while at < file_blocks * block_size {
    if cache_bytes < block_size and at % block_size != 0 { fetched_again += 1 }
    at += with Card = edit spy { mine.read(film, at, edit piece) }
  }

  header_blocks = header_copies * spy.calls.count(call => call == :read(0))
  expect spy.card.take_traffic().blocks_read - header_blocks == file_blocks + fetched_again
}
