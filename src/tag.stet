// Tags name cards, files, versions of files and saves. None is ever used twice.

must not panic

// Each mount draws a random number, and counts from 1. So machines that can't see each other, or
// that work on two copies of a card, still make different tags.
pub data Tag { mount: u64, serial: u64 }

// The id of the top folder, which has no record.
pub const root = Tag { mount: 0, serial: 0 }

pub spec fn Tag.is_at(self, bytes: [u8], at: Int) -> Bool {
  0 <= at <= bytes.size - 16
    and bytes.load_le64(at) == @mount
    and bytes.load_le64(at + 8) == @serial
}

pub fn put(edit out: List<u8>, tag: Tag) {
  out.put_le64(tag.mount)
  out.put_le64(tag.serial)
}

pub fn load(bytes: [u8], at: Size) -> Tag {
  require at + 16 <= bytes.size

  Tag { mount: bytes.load_le64(at), serial: bytes.load_le64(at + 8) }
}
