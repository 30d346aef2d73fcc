// Setting machines up, and looking at what they and the card have.
import random { Rng }
import ../../card { block_size }
import ../../cardfs { Entry, Handle, Volume }

// Formats the card, and mounts it on two machines.
pub fn two_machines(regions: Int = 4) -> (Volume, Volume) {
  cardfs.format(regions)
  (cardfs.mount(), cardfs.mount())
}

pub fn names_in(volume: Volume, folder: Str = "") -> List<Text> {
  volume.list(folder).map(entry => entry.name)
}

pub fn blocks_of(letter: Char, count: Size) -> Text { "{letter}".repeat(count * block_size) }

// Returns a size or an offset within four blocks, at or beside a block's edge.
pub fn random_size(edit rng: Rng) -> Size {
  rng.below(4) * block_size + [0, 0, 1, 4095][rng.below(4)]
}

// Makes a file and saves it, along with any other unsaved writes.
pub fn save(edit volume: Volume, at: Str, contents: Str) -> ignorable Handle {
  handle = volume.create(at)
  volume.append(handle, contents)
  volume.sync()
  handle
}

// Another machine mounts the card, and saves this edit.
pub fn append_elsewhere(at: Str, text: Str) {
  var ben = cardfs.mount()
  ben.append(ben.open(at), text)
  ben.sync()
}

pub fn overwrite_elsewhere(at: Str, text: Str) {
  var ben = cardfs.mount()
  ben.write(ben.open(at), 0, text)
  ben.sync()
}

pub fn text_of(edit volume: Volume, handle: Handle) -> Text { volume.read_all(handle).utf8_lossy() }

// Returns the path of every file and folder, with its entry, in order.
pub fn listing(volume: Volume) -> List<(Text, Entry)> {
  var found = List<(Text, Entry)>(), prefixes: List<Text> = [""]
  while prefixes.pop() is some(prefix) {
    for entry in volume.list(prefix.trim_suffix("/")) {
      if entry.kind == :folder { prefixes.push("{prefix}{entry.name}/") }
      found.push((prefix + entry.name, entry))
    }
  }

  found.sorted_by(((at, _)) => at[..])
}

pub fn paths_of(volume: Volume, kind: cardfs.Kind) -> List<Text> {
  listing(volume).filter(((_, entry)) => entry.kind == kind).map(((at, _)) => at)
}

// Returns each file's path and contents, as a machine that has never seen the card finds them.
pub fn files_on_card() -> List<(Text, Text)> {
  var volume = cardfs.mount()
  paths_of(volume, :file).map(at => (at, text_of(edit volume, volume.open(at))))
}
