// Makes one mount's tags.

must only panic explicitly

import ./tag { Tag }

pub type Tags { last: Tag }

pub fn Tags.new() -> Tags {
  Tags { last: Tag { mount: Random.bytes(8).load_le64(0), serial: 0 } }
}

pub spec fn Tags.has_made(self, tag: Tag) -> Bool {
  tag.mount == @last.mount and tag.serial <= @last.serial
}

pub fn Tags.will_make(self, tag: Tag) -> Bool {
  tag.mount == @last.mount and tag.serial > @last.serial
}

// Whether it's the same mount's, and has gone on from the other.
pub spec fn Tags.follows(self, earlier: Tags) -> Bool { @has_made(earlier.last) }

pub fn Tags.next(edit self) -> Tag {
  claim @follows(old self) and @has_made(result) and not (old self).has_made(result)

  @last.serial = @last.serial.checked_add(1) else panic("the count takes centuries to run out")
  @last
}
