const id = Tag { mount: 7, serial: 1 }

fn record(size: Size) -> Record {
  Record { id, parent: tag.root, name: "log", kind: :file, version: id, size }
}

// A file of sevens in blocks 0 to 3, which ends in the middle of the last.
fn saved_file(edit used: Bitmap) -> Draft {
  used.set(0, 4, true)
  pages =
    Map.of([0, 1, 2, 3], i => (i, Page { bytes: List.filled(block_size, u8(7)), place: :saved(i) }))
  Draft.of_saved_file(record(3 * block_size + 10), pages)
}

fn contents(draft: Draft) -> List<u8> {
  var bytes = List.filled(draft.record.size, u8(99))
  draft.read(0, edit bytes)
  bytes
}

type Offset = Int where 0 <= it <= 6 * block_size
type Step = write(Offset, Offset, u8) | resize(Offset)

test "a draft agrees with a plain list, and a write that doesn't fit changes nothing" (
  steps: List<Step>,
) {
  var used = Bitmap(10), homes = Homes(10)
  var draft = saved_file(edit used), model = List.filled(3 * block_size + 10, u8(7))
  for step in steps {
    match step {
      :write(at, size, byte) => {
        draft.write(at, List.filled(size + 1, byte), edit homes, used) catch :full { continue }
        model.grow_to(at + size + 1, 0)
        model[at..at + size + 1].fill(byte)
      }
      :resize(size) => {
        draft.resize(size, edit homes, used) catch :full { continue }
        model.truncate(size)
        model.grow_to(size, 0)
      }
    }

    expect contents(draft) == model
  }

  expect contents(draft) == model and homes.free_blocks(used) == 6 - draft.promises().size
}

test "on a full card a file can be cut off, but can't grow" {
  var used = Bitmap(4), homes = Homes(4)
  var draft = saved_file(edit used)
  draft.resize(5, edit homes, used)
  expect draft.write(0, "x", edit homes, used) fails :full
  expect draft.resize(6, edit homes, used) fails :full
  expect contents(draft) == [7, 7, 7, 7, 7]
}

test "new runs replace the blocks that were written or cut off, and end at a region's edge" {
  shape = Geometry(2, 8) else panic("it's large enough")
  var used = Bitmap(12), homes = Homes(12)
  var draft = saved_file(edit used)
  draft.resize(3 * block_size, edit homes, used)
  draft.write(block_size, "x", edit homes, used)
  draft.write(5 * block_size, List.filled(3 * block_size, u8(1)), edit homes, used)

  runs = draft.runs([Run { file: id, index: 0, block: 0, count: 4 }], shape)
  expect runs.map(run => (Int(run.index), Int(run.block), Int(run.count)))
    == [(0, 0, 1), (1, 4, 1), (2, 2, 1), (5, 5, 1), (6, 6, 2)]
}
