type Step = mark(u8, u8) | unmark(u8, u8) | reserve | release(u8)

test "space agrees with two plain lists" (steps: List<Step>) {
  size = 200
  var used = Bitmap(size), homes = Homes(size)
  var is_used = List.filled(size, false), is_promised = List.filled(size, false)
  for step in steps {
    match step {
      :mark(from, to) | :unmark(from, to) => {
        first = Int(from) % size
        count = min(Int(to), size - first)
        used.set(first, count, step is :mark(_, _))
        is_used[first..first + count].fill(step is :mark(_, _))
      }
      :reserve => if homes.reserve(used) is some(block) {
        expect not is_used[block] and not is_promised[block]
        is_promised[block] = true
      } else {
        for block in 0..size { expect is_used[block] or is_promised[block] }
      }
      :release(block) => {
        homes.release(Int(block) % size)
        is_promised[Int(block) % size] = false
      }
    }

    expect List.filled_by(size, block => used.has(block)) == is_used
    expect used.count == is_used.count(is_set => is_set)
    expect homes.promised.count == is_promised.count(is_set => is_set)
  }
}

test "homes are given in order, and the search starts over at the end of the card" {
  var used = Bitmap(70), homes = Homes(70)
  used.set(1, 67, true)
  expect List.filled_by(4, _ => homes.reserve(used)) == [0, 68, 69, none]
  expect homes.free_blocks(used) == 0

  homes.release(0)
  expect homes.reserve(used) == 0
}

test "homes move on to the next region after each batch of drafts" {
  var used = Bitmap(2000), homes = Homes(2000)
  blocks = List.filled_by(2 * run_batch + 1, _ => {
    homes.begin_draft(1000)
    homes.reserve(used)
  })

  expect blocks[run_batch - 1] == run_batch - 1 and blocks[run_batch] == 1000
  expect blocks[2 * run_batch] == run_batch
}

test "a growing file goes on in the next blocks, or else amid the longest free stretch" {
  var used = Bitmap(1000), homes = Homes(1000, 7)
  used.set(0, 100, true)
  used.set(300, 1, true)
  expect homes.room_after(99, 200, used) == 100
  expect homes.room_after(each(98, 100, 999), 200, used) == 640  // That stretch is from 320 to 960.

  // With no stretch, it goes where any other write would.
  for block in 0..1000 by 50 { used.set(block, 1, true) }
  expect homes.room_after(98, 1, used) == 7
}
