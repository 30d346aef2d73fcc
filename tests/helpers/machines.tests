// Setting machines up, and looking at what they and the card have.
import ../../card { Card, block_size }
import ../../cardfs { Handle, Volume }
import ../../src/geometry { header_copies }

// Formats the card, and mounts it on two machines.
pub fn two_machines(regions: Int = 4) -> (Volume, Volume) {
  cardfs.format(regions)
  (cardfs.mount(), cardfs.mount())
}

pub fn names_in(volume: Volume, folder: Str = "") -> List<Text> {
  volume.list(folder).map(entry => entry.name)
}

pub fn blocks_of(letter: Char, count: Size) -> Text { "{letter}".repeat(count * block_size) }

// Makes a file and saves it, along with any other unsaved writes.
pub fn save(edit volume: Volume, at: Str, contents: Str) -> ignorable Handle {
  handle = volume.create(at)
  volume.append(handle, contents)
  volume.sync()
  handle
}

pub fn text_of(edit volume: Volume, handle: Handle) -> Text { volume.read_all(handle).utf8_lossy() }

// Returns each file's path and contents, as a machine that has never seen the card finds them.
pub fn files_on_card() -> List<(Text, Text)> {
  var volume = cardfs.mount(), files = List<(Text, Text)>(), prefixes: List<Text> = [""]
  while prefixes.pop() is some(prefix) {
    for entry in volume.list(prefix.trim_suffix("/")) {
      at = prefix + entry.name
      if entry.kind == :folder {
        prefixes.push("{at}/")
      } else {
        handle = volume.open(at)
        files.push((at, text_of(edit volume, handle)))
      }
    }
  }

  files.sorted()
}

// A header that's written reaches the card, but the write fails.
pub data FailsAtHeader {}

pub FailsAtHeader is Card {
  forward block_count, read, flush

  fn write(self, first_block: Size, bytes: [u8]) -> Card.write {
    answer = Card.write(first_block, bytes)
    if first_block < header_copies { :failed } else { answer }
  }
}
