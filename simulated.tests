fn filled(byte: u8, blocks: Size = 1) -> List<u8> { List.filled(blocks * block_size, byte) }

fn block_at(number: Size) -> List<u8> {
  var bytes = filled(9)
  expect Card.read(number, edit bytes) == :done
  bytes
}

test "a card returns what was written, and zeros elsewhere" with Card = SimulatedCard(4) {
  expect Card.write(1, filled(7, 2)) == :done
  expect all_blocks() == [filled(0), filled(7), filled(7), filled(0)]
  expect Card.take_traffic() == Traffic { reads: 4, blocks_read: 4, writes: 1, blocks_written: 2 }
}

fn all_blocks() -> List<List<u8>> { List.filled_by(4, number => block_at(number)) }

test "part of a block, or one past the end, is refused" with Card = SimulatedCard(4) {
  expect Card.write(3, filled(7, 2)) == :failed
  expect Card.write(0, "short") == :failed
  expect block_at(3) == filled(0)
}

test "a card fails when it's told to" with Card = SimulatedCard(4) {
  Card.fail_after(1)
  expect Card.flush() == :done
  expect Card.write(0, filled(7)) == :failed
  expect Card.block_count() == :failed
  Card.stop_failing()
  expect block_at(0) == filled(7)
}

test "a loss of power keeps, drops or tears only what wasn't flushed" {
  var outcomes = Set<(u8, u8)>()
  for seed in 0..30 {
    with Card = SimulatedCard(4) {
      expect Card.write(0, filled(1, 2)) == :done and Card.flush() == :done
      expect Card.write(1, filled(2)) == :done
      Card.lose_power(seed)
      expect block_at(0) == filled(1)
      outcomes.add((block_at(1)[0], block_at(1)[block_size - 1]))
    }
  }

  expect outcomes.keys().sorted() == [(1, 1), (2, 1), (2, 2)]
}
