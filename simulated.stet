// A card in memory, which counts its traffic and can be made to fail or lose power.

pub module

import random
import ./card { Card, block_size }

pub data Traffic { reads: Int = 0, blocks_read: Int = 0, writes: Int = 0, blocks_written: Int = 0 }

// Only the blocks that have been written take memory, so a card can be as large as a real one.
pub type SimulatedCard {
  size: Size,
  blocks: Map<Int, List<u8>> = Map(),
  // What each block held at the last flush, if it has been written since.
  flushed: Map<Int, List<u8>?> = Map(),
  calls_until_failure: Size? = none,
  traffic: Traffic = Traffic {},
}

// Returns a card whose blocks are all zeros.
pub fn SimulatedCard.new(block_count: Size) -> SimulatedCard { SimulatedCard { size: block_count } }

// Returns what has been read and written since this was last called.
pub fn SimulatedCard.take_traffic(edit self) -> ignorable Traffic {
  replace(edit @traffic, Traffic {})
}

// Lets this many more calls succeed, and fails all the later ones. A write that fails still reaches
// the card, as it may on a real one.
pub fn SimulatedCard.fail_after(edit self, calls: Size) { @calls_until_failure = calls }

pub fn SimulatedCard.stop_failing(edit self) { @calls_until_failure = none }

// Keeps, drops or tears each block that hasn't been flushed, as the seed chooses.
pub fn SimulatedCard.lose_power(edit self, seed: Int) {
  var rng = random.new(seed)
  for number, before in @flushed {
    kept = match rng.below(3) {
      0 => block_size
      1 => 0
      else => rng.below(block_size)
    }

    edit block = @blocks[number]
    if before is some(bytes) {
      block[kept..].copy_from(bytes[kept..])
    } else {
      block[kept..].fill(0)
    }
  }

  @flushed.clear()
}

fn SimulatedCard.answers(edit self) -> Bool {
  calls = @calls_until_failure else return true
  if calls == 0 { return false }
  @calls_until_failure = calls - 1
  true
}

fn SimulatedCard.covers(self, first_block: Size, byte_count: Size) -> Bool {
  byte_count % block_size == 0 and first_block + byte_count / block_size <= @size
}

pub SimulatedCard is Card {
  fn block_count(edit self) -> Card.block_count {
    if @answers() { :done(@size) } else { :failed }
  }

  fn read(edit self, first_block: Size, edit into: [u8]) -> Card.read {
    if not @covers(first_block, into.size) or not @answers() { return :failed }
    for i in 0..into.size / block_size {
      edit target = into.chunk(i, block_size)
      if @blocks.get(first_block + i) is some(block) {
        target.copy_from(block)
      } else {
        target.fill(0)
      }
    }

    @traffic.reads += 1
    @traffic.blocks_read += into.size / block_size
    :done
  }

  fn write(edit self, first_block: Size, bytes: [u8]) -> Card.write {
    if not @covers(first_block, bytes.size) { return :failed }
    for i in 0..bytes.size / block_size {
      before = @blocks.put(first_block + i, copy bytes.chunk(i, block_size))
      if not @flushed.has(first_block + i) { @flushed[first_block + i] = before }
    }

    @traffic.writes += 1
    @traffic.blocks_written += bytes.size / block_size
    if @answers() { :done } else { :failed }
  }

  fn flush(edit self) -> Card.flush {
    if not @answers() { return :failed }
    @flushed.clear()
    :done
  }
}
