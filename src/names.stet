// Finds an id by its folder and name.

import ./ledger { Record }
import ./tag { Tag }

// An empty folder has no entry.
pub type Names { folders: Map<Tag, Map<Text, Tag>> = Map(), pub readonly size: Int = 0 }

pub fn Names.new() -> Names { Names {} }

pub fn Names.get(self, folder: Tag, name: Str) -> Tag? { try (try @folders.get(folder)).get(name) }

pub fn Names.has_children(self, folder: Tag) -> Bool { @folders.has(folder) }

pub fn Names.children(self, folder: Tag) -> List<Tag> {
  (@folders.get(folder) else return []).values()
}

// The name has to be free.
pub fn Names.add(edit self, record: Record) {
  @folders.get_or_insert(record.parent, Map())[record.name] = record.id
  @size += 1
}

// The record has to have been added.
pub fn Names.remove(edit self, record: Record) {
  edit folder = @folders[record.parent]
  folder.swap_remove(record.name)
  if folder.is_empty() { @folders.swap_remove(record.parent) }
  @size -= 1
}
