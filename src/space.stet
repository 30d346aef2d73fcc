// Which data blocks are free. A block is either used on the card, promised to an unsaved write, or
// free. Promises are only in this machine's memory, so another machine can take a promised block.

// About this many runs fill one block of a ledger.
pub const run_batch = 128

pub type Bitmap { words: List<u64>, pub readonly size: Size, pub readonly count: Int = 0 }
  where size <= 64 * words.size

pub fn Bitmap.new(size: Size) -> Bitmap {
  Bitmap { words: List.filled(size.ceil_div(64), u64(0)), size }
}

pub fn Bitmap.has(self, block: Int) -> Bool {
  require 0 <= block < @size

  has_bit(@words[block / 64], block % 64)
}

fn has_bit(word: u64, bit: Int) -> Bool {
  require 0 <= bit < 64

  ((word >> bit) & 1) == 1
}

// Adds or removes `count` consecutive blocks.
pub fn Bitmap.set(edit self, first: Size, count: Size, is_member: Bool) {
  require first + count <= @size
  claim @size == old @size
  claim every block in 0..@size {
    @has(block) == if first <= block < first + count { is_member } else { (old self).has(block) }
  }

  var at = first
  while at < first + count {
    decreases first + count - at
    invariant first <= at <= first + count and @size == old @size and @words.size == old @words.size
    invariant every block in 0..@size {
      @has(block) == if first <= block < at { is_member } else { (old self).has(block) }
    }

    width = min(64 - at % 64, first + count - at)
    before = @words[at / 64]
    after = with_bits(before, at % 64, width, is_member)
    @words[at / 64] = after
    @count += after.count_ones() - before.count_ones()
    at += width
  }
}

inline fn with_bits(word: u64, first: Int, width: Int, is_set: Bool) -> u64 {
  require 0 <= first, 1 <= width, first + width <= 64
  claim every bit in 0..64 {
    has_bit(result, bit) == if first <= bit < first + width { is_set } else { has_bit(word, bit) }
  }

  mask = (u64.max_value() >> (64 - width)) <<% first
  if is_set { word | mask } else { word & ~mask }
}

// Returns the first block from `start` on that's in neither bitmap.
fn first_free(used: Bitmap, promised: Bitmap, start: Size) -> Size? {
  require used.size == promised.size
  claim if result is some(block) {
    block < used.size and not used.has(block) and not promised.has(block)
  }

  claim if result is none {
    every block in start..used.size { used.has(block) or promised.has(block) }
  }

  for word in start / 64..used.size.ceil_div(64) {
    from_bit = if word == start / 64 { start % 64 } else { 0 }
    bit = first_clear_bit(used.words[word], promised.words[word], from_bit) else continue
    block = word * 64 + bit
    return if block < used.size { block } else { none }
  }

  none
}

fn first_clear_bit(first: u64, second: u64, from_bit: Int) -> Int? {
  require 0 <= from_bit < 64
  claim if result is some(bit) {
    0 <= bit < 64 and not has_bit(first, bit) and not has_bit(second, bit)
  }

  claim every bit in from_bit..(result else 64) { has_bit(first, bit) or has_bit(second, bit) }

  clear = ~(first | second) & (u64.max_value() <<% from_bit)
  if clear == 0 { none } else { clear.trailing_zeros() }
}

// The blocks that are promised to unsaved writes.
pub type Homes { promised: Bitmap, next: Size, drafts_here: Int = 0 }

// The first search for a free block begins at `start`.
pub fn Homes.new(data_blocks: Size, start: Size = 0) -> Homes {
  Homes { promised: Bitmap(data_blocks), next: start }
}

// Each draft adds a run to some ledger, and a save writes all of that ledger again. So the search
// moves on to the next region after each batch of drafts, which keeps every ledger short.
pub fn Homes.begin_draft(edit self, region_size: Size) {
  require region_size > 0

  if @drafts_here == run_batch {
    @next = (@next / region_size + 1) * region_size
    @drafts_here = 0
  }

  @drafts_here += 1
}

// Promises that another machine has broken have to be released before this is right.
pub fn Homes.free_blocks(self, used: Bitmap) -> Int { used.size - used.count - @promised.count }

// Promises a free block. Each search goes on from the last, which keeps a file's blocks together.
pub fn Homes.reserve(edit self, used: Bitmap) -> Size? {
  block = try @reserve_from(@next, used)
  @next = block + 1
  block
}

// Promises the first free block from `start` on, or else the first on the card.
pub fn Homes.reserve_from(edit self, start: Size, used: Bitmap) -> Size? {
  require used.size == @promised.size

  // A home is never a block that's in use on the card, or one that's already promised.
  claim if result is some(block) {
    block < used.size and not used.has(block) and not (old @promised).has(block)
  }

  // It's promised from now on, and one is found whenever there is one.
  claim every block in 0..used.size {
    @promised.has(block) == (result == block or (old @promised).has(block))
  }

  claim if result is none {
    every block in 0..used.size { used.has(block) or @promised.has(block) }
  }

  block = try (first_free(used, @promised, start) else first_free(used, @promised, 0))
  @promised.set(block, 1, true)
  block
}

// Returns where a file that ends in block `last` should grow by `count` more. If anything is in its
// way, stepping over that would keep it among whatever is being written there.
pub fn Homes.room_after(self, last: Size, count: Size, used: Bitmap) -> Size {
  for block in last + 1..=last + count {
    if block >= used.size or used.has(block) or @promised.has(block) { return @open_space(used) }
  }

  last + 1
}

// Returns the middle of the longest free stretch, since a file may be growing into its start. Only
// whole words count, so the search is quick however scattered the free blocks are.
fn Homes.open_space(self, used: Bitmap) -> Size {
  var middle = @next, longest = 0, length = 0
  for word in 0..used.size / 64 {
    length = if (used.words[word] | @promised.words[word]) == 0 { length + 1 } else { 0 }
    if length > longest {
      longest = length
      middle = (word + 1) * 64 - length * 32
    }
  }

  middle
}

pub fn Homes.release(edit self, block: Size) { @promised.set(block, 1, false) }
