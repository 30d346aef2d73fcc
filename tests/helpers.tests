import ../cardfs { Volume }

// Formats the card, and mounts it on two machines.
pub fn two_machines(regions: Int = 4) -> (Volume, Volume) {
  cardfs.format(regions)
  (cardfs.mount(), cardfs.mount())
}

pub fn names_in(volume: Volume, folder: Str = "") -> List<Text> {
  volume.list(folder).map(entry => entry.name)
}
