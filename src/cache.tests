import ../card { Card }
import ../simulated { SimulatedCard }
import ./tag

with Card = SimulatedCard(10)

fn run(block: ledger.Blocks, count: ledger.Blocks) -> Run {
  Run { file: tag.root, index: 0, block, count }
}

// Each of the card's six data blocks is filled with its own number.
fn cache_of(blocks: Size) -> Cache {
  shape = Geometry(1, 8) else panic("it's large enough")
  for block in 0..6 {
    device.write_blocks(shape.data_address(block), List.filled(block_size, u8(block)))
  }

  Cache(shape, blocks * block_size)
}

test "a read is right however small the cache is" {
  var cache = cache_of(each(0, 1, 6)), bytes = List.filled(block_size + 2, u8(9))
  for _ in 0..2 {
    cache.read(run(1, 4), block_size - 1, edit bytes)
    expect bytes == [1] + List.filled(block_size, u8(2)) + [3]
  }
}

test "only the blocks that aren't cached are read, a stretch at a time" {
  var cache = cache_of(6), byte = [u8(9)]
  cache.read(run(2, 1), 0, edit byte)
  Card.take_traffic()

  expect cache.take_blocks(run(0, 6)).map(bytes => bytes[0]) == [0, 1, 2, 3, 4, 5]
  traffic = Card.take_traffic()
  expect traffic.reads == 2 and traffic.blocks_read == 5 and not cache.has(2)
}

test "forgetting a run leaves the other blocks" {
  var cache = cache_of(6), byte = [u8(9)]
  cache.read(run(0, 3), 0, edit byte)
  expect cache.has_all(run(0, 3))

  cache.forget(run(1, each(2, 5)))
  expect cache.has(0) and not cache.has(1) and not cache.has(2)
}
