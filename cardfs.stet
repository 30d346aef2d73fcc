// A file system for a removable card that other machines may change while this one is asleep.
//
// Going to sleep takes no call. After waking, call `wake`, which brings the volume up to date and
// says what happened. README.md has an example.

pub module

part folders, waking

import ./card { Card }
import ./src/error
import ./src/ledger { Record }
import ./src/path
import ./src/store { Store }
import ./src/tag { Tag, Tags }

pub type Error = error.Error
pub type Kind = ledger.Kind

// One machine's view of one card. It can't be copied, since two copies would make the same ids.
pub unique type Volume {
  store: Store,
  tags: Tags,
  // What has been found since `wake` last returned.
  news: Report = Report {},
}

// Erases the card. Unless `regions` says otherwise, it gets a region for each MiB, up to 192.
pub fn format(regions: Int? = none) fails Error uses Card, Random { store.format(regions) }

pub fn mount() -> Volume fails Error uses Card, Random {
  Volume { store: Store.mount(), tags: Tags() }
}
