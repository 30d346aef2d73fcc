// A file system for a removable card that other machines may change while this one is asleep.
//
// Going to sleep takes no call. After waking, call `wake`, which brings the volume up to date and
// says what happened. README.md has an example.

pub module

part drafts, files, folders, handles, news, paths, promises, records
part replacing, salvaging, saving, waking, writing

import ./card { Card, block_size }
import ./src/cache { Cache }
import ./src/catalog { Update }
import ./src/draft { Draft, Page, places }
import ./src/error
import ./src/failed_saves { FailedSaves, Replacement }
import ./src/ledger { Record, Run }
import ./src/merge
import ./src/names { Names }
import ./src/path
import ./src/remains { Remains }
import ./src/space { Homes }
import ./src/store { Placed, Reloaded, Store }
import ./src/tag { Tag }
import ./src/tags { Tags }

// Apart from formatting, every write goes through the one function that checks the card first.
claim never uses Card.write except [store.format, Store.save]

// Every edit that's made elsewhere comes in through the one function that marks handles.
claim never uses Store.reload except [Store.mount, Volume.catch_up]

claim never uses Store.save except [
  Volume.save_drafts,
  Volume.save_replacement,
  Volume.make_folder,
  Volume.rename,
  Volume.remove,
]

pub type Error = error.Error
pub type Kind = ledger.Kind

// The most bytes that `read_all` or `conflicts` returns, unless it's given another limit.
pub const default_read_limit = 1 << 30

pub data Options {
  // The most memory for blocks that are only being read.
  cache_bytes: Size = 64 << 20,
  // A file with unsaved writes is held whole in memory, since another machine could reuse any of
  // its saved blocks. A saved file that's larger than this isn't loaded for that. Instead, each
  // change to it is saved before the call returns.
  max_held_bytes: Size = 16 << 20,
}

// One machine's view of one card. It can't be copied, since two copies would make the same ids.
pub unique type Volume {
  store: Store,
  tags: Tags,
  cache: Cache,
  homes: Homes,
  max_held_bytes: Size,
  // The files that have unsaved writes, and the names of those that aren't on the card yet.
  drafts: Map<Tag, Draft> = Map(),
  new_names: Names = Names(),
  open_files: Map<Handle, OpenFile> = Map(),
  // The ids that files had when they were opened, though this mount had yet to make them.
  forged_ids: Set<Tag> = Set(),
  failed_saves: FailedSaves = FailedSaves(),
  news: News = News {},
}
  claim every id, draft in @drafts { draft.record.id == id }
  claim every handle, _ in @open_files { @tags.has_made(handle.tag) }
  claim every _, file in @open_files { not @tags.will_make(file.id) or @forged_ids.has(file.id) }
  // A handle never attaches to a different file, and only `wake` takes a mark off one.
  claim every pub method { @keeps_handles_for_good(old self) }
  claim every pub method except [wake] { @keeps_handles_of(old self) }
  // Every draft is of the version that's in the catalog. That's so from `mount` on, and whenever
  // drafts are saved.
  claim every pub method {
    if (old self).is_current() { @is_current() }
  }
  claim every pub method {
    before Volume.save_drafts(volume, _) {
      if (old self).is_current() { volume.is_current() }
    }
  }
  // Only the calls that are meant to can change or drop what's unsaved.
  claim every pub method except [write, append, resize, discard, remove, replace, sync] {
    if (old self).is_current() { @keeps_work_of(old self) }
  }

// Gives the card an empty file system, but leaves the old files' contents in its blocks. Unless
// `regions` says otherwise, it gets a region for each MiB, up to 192.
pub fn format(regions: Int? = none) fails Error uses Card, Random { store.format(regions) }

pub fn mount(options: Options = Options {}) -> Volume fails Error uses Card, Random {
  claim if succeeds { result.is_current() }

  mounted = Store.mount()
  shape = mounted.catalog.shape
  Volume {
    homes: Homes(shape.data_blocks(), mounted.catalog.quiet_region() * shape.data_per_region),
    store: mounted,
    tags: Tags(),
    cache: Cache(shape, options.cache_bytes),
    max_held_bytes: options.max_held_bytes,
  }
}
