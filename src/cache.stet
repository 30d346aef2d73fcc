// Recently used data blocks. An entry for a block that a file owns is always right. One for a free
// block is never looked at, and has to be replaced or forgotten when a file takes the block.

import lru { Lru }
import ../card { block_size }
import ./device { max_transfer_blocks }
import ./error { Error }
import ./geometry { Geometry }
import ./ledger { Run }

const max_read_ahead_blocks = 32

pub type Cache { shape: Geometry, blocks: Lru<Int, List<u8>> }

pub fn Cache.new(shape: Geometry, max_bytes: Size) -> Cache {
  Cache {
    shape,
    blocks: Lru.new(max_entries: max(1, max_bytes / block_size), max_weight: max_bytes),
  }
}

// How many more blocks a trip to the card brings in, when a file is being read from start to end.
// They have to fit beside the block that's being read, or they'd be dropped before they're used.
pub fn Cache.read_ahead(self) -> Size { min(max_read_ahead_blocks, @blocks.max_entries - 1) }

pub fn Cache.put(edit self, block: Int, take bytes: List<u8>) {
  _ = @blocks.put(block, bytes, weight: block_size)
}

pub fn Cache.has_all(self, run: Run) -> Bool {
  for block in run.block..run.block + run.count {
    if not @has(block) { return false }
  }

  true
}

fn Cache.has(self, block: Int) -> Bool { @blocks.peek_index(block) is not none }

pub fn Cache.forget(edit self, run: Run) {
  if run.count <= @blocks.size() {
    for block in run.block..run.block + run.count { @blocks.remove(block) }
  } else {
    cached = @blocks.entries.map(entry => entry.key)
    for block in cached.filter(key => run.block <= key < run.block + run.count) {
      @blocks.remove(block)
    }
  }
}

// Fills `into` with a file's bytes from `at` on, given its runs from there. Gaps are zeros.
pub fn Cache.read_runs(edit self, runs: [Run], at: Size, edit into: [u8]) fails Error {
  var done = 0
  for run in runs {
    from = max(run.index * block_size, at)
    to = min((run.index + run.count) * block_size, at + into.size)
    if from >= to { break }
    into[done..from - at].fill(0)
    @read(run, from - run.index * block_size, edit into[from - at..to - at])
    done = to - at
  }

  into[done..].fill(0)
}

// Fills `into` from the run, starting `offset` bytes in. A trip to the card also brings in what
// follows, as far as the run goes.
pub fn Cache.read(edit self, run: Run, offset: Size, edit into: [u8]) fails Error {
  var done = 0
  while done < into.size {
    block = run.block + (offset + done) / block_size
    skip = (offset + done) % block_size
    if @blocks.lookup(block) is some(bytes) {
      done += copy_some(bytes[skip..], edit into[done..])
      continue
    }

    fetched = @fetch(block, run.block + run.count)
    done += copy_some(fetched[skip..], edit into[done..])
    for i, bytes in fetched.chunks(block_size) { @put(block + i, copy bytes) }
  }
}

fn copy_some(from: [u8], edit into: [u8]) -> Size {
  size = min(from.size, into.size)
  into[..size].copy_from(from[..size])
  size
}

// Returns the run's blocks, which leave the cache.
pub fn Cache.take_blocks(edit self, run: Run) -> List<List<u8>> fails Error {
  var taken = List<List<u8>>()
  while taken.size < run.count {
    block = run.block + taken.size
    if edit @blocks.lookup(block) is some(bytes) {
      taken.push(bytes.take())
      @blocks.remove(block)
    } else {
      for bytes in @fetch(block, run.block + run.count).chunks(block_size) {
        taken.push(copy bytes)
      }
    }
  }

  taken
}

// Reads from `first` up to `end` or the next cached block, in one transfer.
fn Cache.fetch(self, first: Int, end: Int) -> List<u8> fails Error {
  var count = 1
  while count < max_transfer_blocks and first + count < end and not @has(first + count) {
    count += 1
  }

  var bytes = List.filled(count * block_size, u8(0))
  device.read_blocks(@shape.data_address(first), edit bytes)
  bytes
}
