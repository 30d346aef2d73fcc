# cardfs

A file system for a removable card that other machines may change while yours is asleep. Close the
laptop with files open and writes unsaved, lend the card, put it back, and call `wake`.

Each region of the card has a stamp with a change number, and all the stamps are in one header. So
waking takes one read if the card is untouched. Otherwise it reloads only the regions that changed,
keeps the cached blocks that are still right, points handles at files that moved, and finds new
homes for unsaved blocks whose space was taken. If both machines changed a file, both versions stay.

## Using it

Add the package with `stet add DIR field/cardfs`, and put `may use Random` under its entry in
package.stet. It uses that to make ids that no other machine will.

```stet
import field/cardfs
import field/cardfs/card { Card }
import field/cardfs/simulated { SimulatedCard }

fn main() {
  with Card = SimulatedCard(8 << 20) {  // 32 GiB, in blocks of 4,096 bytes
    cardfs.format()
    var ana = cardfs.mount()
    log = ana.create("log.txt")
    ana.append(log, "4 herons")
    ana.sync()
    ana.append(log, ", 1 kingfisher")  // This is unsaved when Ana closes her laptop.

    var ben = cardfs.mount()
    ben.append(ben.open("log.txt"), ", 2 otters")
    ben.sync()

    for notice in ana.wake().notices { Console.print("{notice}") }
    ana.sync()
  }
}
```

It prints `log.txt is the other machine's, and this one's is now log (conflict 1).txt`.
demo/main.stet is a longer story.

For another kind of card, provide the port in card.stet. **It has to report that the card may have
been out,** in the way that file says. Otherwise a laptop that's closed in the middle of a save
finishes it after the loan, which can destroy the other machine's files or the whole card. If your
slot can't tell, keep the machine awake during each call.

| Calls | What they do |
|-|-|
| `format`, `mount` | Erase a card, and make a `Volume`, which is one machine's view of it. |
| `wake` | Catches up with the card, and reports what happened to open and unsaved files. Going to sleep takes no call. |
| `create`, `open`, `close`, `path_of`, `size_of` | Work with handles. Closing doesn't save. |
| `read`, `read_all`, `write`, `append`, `resize` | Work with contents. Changes stay in memory until `sync`. |
| `sync` | Saves the new files and unsaved writes. Call it before you drop a volume. |
| `discard` | Throws away the unsaved writes of the file at a path, without going to the card. **It can't be undone.** |
| `make_folder`, `rename`, `remove` | Change the tree, and save that before they return. A new file still waits for `sync`. |
| `replace` | Gives one open file the contents of another, removes that one, and saves both changes in one step. |
| `list`, `conflicts`, `unsaved_files`, `free_bytes`, `capacity` | Answer from memory. |

- **Unsaved files are held whole in memory,** however large they grow, because the other machine may
  reuse any of their blocks. A saved file over `Options.max_held_bytes` (16 MiB) isn't loaded. Each
  write to it is saved at once instead, so write to those in large pieces if you can.
- **Appends to a large file keep their speed,** whatever their size, and for a few files in turn, as
  long as the card has long free stretches. **Scattered overwrites don't.** Each one splits the file
  further, and every later write to it takes time for each piece. 100,000 overwrites of 4,096 bytes in
  a file of 256 MiB take about three minutes, and write 29 GB. Overwrites in order slow down too,
  unless they're of whole blocks. A file that's already in many pieces stays that way.
- **Forgetting to wake loses nothing,** since every call that goes to the card reads its header
  first. But if the card has changed, `rename`, `remove`, `replace` and a write to a file with new
  contents fail as `:changed`, until `wake` has reported it. So does `discard`, once another call has
  found the change.
- **`read` never mixes two versions between wakes.** Once any call has found that another machine
  edited a file, `read` fails as `:changed` through the handles that were open then, until `wake` has
  reported it. Start again from the beginning after that. A new handle reads the new contents, and
  `read_all` always gives one whole version.
- **After `:card_failed`,** the change may or may not be on the card. Call `wake`, and look before
  you try again: a second `append` to a large file could add its bytes twice. `sync` is safe to
  repeat, and if you write more first, it only needs room for the blocks that you've written.
- **`read_all` fails as `:too_large` over 1 GiB,** on a volume or a salvage, since it takes as much
  memory as the file is long, gaps included. `read` a larger file in pieces. You can pass another
  limit, as in `read_all(file, limit: 4 << 30)`, but a program that runs out of memory panics.
- **Overwriting needs free space,** since old blocks stay until the new ones are saved.
- **A card has 10 to 2^32 blocks,** and a record for every 8 of them, or at least 8 for each region.
  Each file or folder takes one record. A file can't be larger than the card, even if it's mostly gaps.

Failures are listed in src/error.stet, and NOTES.md has the finer rules. The format is described at
the top of src/geometry.stet, src/header.stet and src/ledger.stet.

## Throwing away unsaved writes

`discard(path)` is an editor's "Don't save". It can't be undone. The file needn't be open, your other
files keep their unsaved writes, and it works while someone else has the card.

- **A file that's on the card** goes back to its saved contents and size, and its handles stay open.
  Reading those contents may need the card. What was saved at once stays, such as a rename or a write
  to a file that's too large to hold. If nothing is unsaved, nothing happens.
- **A file that has never been saved** is removed, and its handles fail as `:gone`. So is a conflict's
  copy or a rescued file before its first sync.
- **It fails as `:changed` if any call has found changes that `wake` has yet to report,** whatever
  the path, since that may lead to another file by then. The refusal lasts until a `wake` succeeds,
  which takes the card. Your own failed save counts as a change too.
- **It can't take back a `sync` or a `replace` that failed but reached the card.** After
  `:card_failed`, call `wake` to see what's saved.

## Saving a new version

`replace(target, source)` gives the target the source's contents, unsaved writes included, and
removes the source. A card that's pulled meanwhile has both files as they were, or the result. The
target stays the same file, so its handles read the new contents, and its own unsaved writes are
discarded. No saved block is copied, and your other unsaved files stay unsaved.

This is an editor's safe save. **Pass the handle that you read the file through.** It becomes
outdated when your machine learns that another has edited the file, and `replace` then refuses it.
Opening the file again gives one that isn't, so only do that once you've decided to overwrite them.

```stet
fn save_safely(edit volume: Volume, file: Handle, text: Str) {
  wake_and_tell(edit volume)
  temporary = create_beside(edit volume, volume.path_of(file))
  {
    volume.write(temporary, 0, text)
    volume.replace(file, temporary) catch :outdated { keep_version(edit volume, temporary) }
  } catch e {
    throw_away(edit volume, temporary) catch _ {
      Console.print("Your version is left in {volume.path_of(temporary)}.")
    }

    volume.close(temporary)
    fail e
  }

  volume.close(temporary)
}

fn wake_and_tell(edit volume: Volume) {
  for notice in volume.wake().notices { Console.print("{notice}") }
}

// Makes a file in the same folder, with a name that's free and isn't too long.
fn create_beside(edit volume: Volume, path: Str) -> Handle {
  stem = path.first_bytes((path.find_last('/') else 0) + 200)
  var name = "{stem}.tmp", number = 1
  loop {
    return volume.create(name) catch :exists {
      number += 1
      name = "{stem}.{number}.tmp"
      continue
    }
  }
}

fn keep_version(edit volume: Volume, temporary: Handle) {
  volume.sync() catch e {
    Console.print("Someone else has edited it. Your version may be {volume.path_of(temporary)}.")
    fail e
  }

  Console.print("Someone else has edited it, so your version is {volume.path_of(temporary)}.")
}

// The call that failed may have found changes, which have to be reported first.
fn throw_away(edit volume: Volume, temporary: Handle) {
  volume.discard(volume.path_of(temporary)) catch :changed {
    wake_and_tell(edit volume)
    volume.discard(volume.path_of(temporary))
  }
}
```

If `save_safely` fails, call it again. It throws away the temporary file that it made, and no other.
That file may still be left if the `sync` that keeps a refused version fails, or if the card is
changed in the middle of the save and then fails too. It prints the path in both cases. That `sync`
saves your other unsaved files as well.

If you call `replace` yourself and it fails as `:card_failed`, call `wake`. If it reached the card,
the source's handles fail as `:gone`. Otherwise both files are as they were, and you can try again.

## Settling a conflict

`conflicts` returns pairs of paths, an original and its copy, such as `log.txt` and
`log (conflict 1).txt`. The original has the other machine's version, and the copy has that of the
machine that found the conflict.

**Pairs go by name alone.** So any machine sees them, and renaming or removing either file ends one.
A file that you name like a copy makes a pair too, and a copy whose long name was shortened pairs
with each file that it fits. If that comes to over 1 GiB of paths, or a `limit` that you pass, it
fails as `:too_large`. Look at both files before you choose. Here `ask` is your own function.

```stet
type Choice = mine | theirs | both(Text)

// Settling one pair may end others, so this takes the first that's left.
fn settle_next_conflict(edit volume: Volume) {
  (their_path, my_path) = volume.conflicts().first() else return
  (theirs, mine) = (volume.open(their_path), volume.open(my_path))
  match ask(volume.read_all(theirs), volume.read_all(mine)) {
    :mine => volume.replace(theirs, mine)
    :theirs => volume.remove(my_path)
    :both(new_path) => volume.rename(my_path, new_path)
  }

  for file in [theirs, mine] { volume.close(file) }
  volume.sync()  // A copy that was only renamed may still be unsaved.
}
```

To merge the two, write the result to your copy, and keep that.

## Salvaging a damaged card

`mount` and `wake` refuse a card that has a bad ledger. `salvage` opens it for reading only, so that
you can copy your files off and then `format` it. It works on a sound card too. Here `keep` is your
own function, which stores a piece of a file somewhere else.

```stet
fn copy_files_off() {
  salvage = cardfs.salvage()
  Console.print("Regions lost: {salvage.lost_regions()}")

  var folders: List<Text> = [""], piece = List.filled(1 << 20, u8(0))
  while folders.pop() is some(folder) {
    for entry in salvage.list(folder) {
      path = "{folder}/{entry.name}"
      if entry.kind == :folder {
        folders.push(path)
      } else if entry.is_wholly_readable {
        for at in 0..=entry.size by piece.size {
          size = salvage.read(path, at, edit piece)
          keep(path, at, piece[..size])
        }
      } else {
        Console.print("Some of {path} is lost.")
      }
    }
  }
}
```

- **A lost region takes the records and the blocks that it kept.** A region is lost if its current
  ledger is bad or can't be read. A file whose record was there isn't listed at all. One whose blocks
  were there is listed, but a read that touches them fails as `:damaged`. Its other parts can still
  be read. A file's record and its blocks are often in different regions.
- **Gaps can't be read once any region is lost,** since they look just like lost blocks.
- **What was in a folder whose record is lost** is in a top-level folder `lost 1`, `lost 2` and so
  on.
- **It needs one good header,** and fails as `:damaged` if the good ledgers contradict each other.
- **A salvage is of the card as it was.** If that has changed, `read` and `read_all` fail as
  `:changed`, or as `:wrong_card` for another card. Call `salvage` again.

## Speed

test/real_size.stet uses a simulated 32 GiB card with 100,000 notes and a 512 MiB film, and
test/recording.stet makes the appends on an empty one. The times are from an optimized build, and a
real card would add its own.

| Job | Time | Card traffic |
|-|-|-|
| Wake, untouched | 0.02 ms | 1 read |
| Wake, one note edited elsewhere | 1 ms | 3 reads, 32 blocks |
| Load all 192 regions | 53 ms | 193 reads |
| Make and sync 100,000 notes | 0.3 s | 892 writes |
| Edit and sync one note | 0.17 ms | 6 writes, 45 blocks |
| Read the film | 0.1 s | 1,024 reads |
| Salvage, and read every file | 0.5 s | 2 reads for each note |
| Find 1,000 conflicts | 12 ms | none |
| Replace a note with the film | 1.2 ms | 10 writes, 114 blocks |
| Discard 100,000 notes and 512 MiB | 0.17 s | none |
| Append 5,000 bytes to a large file, 200,000 times | 3.5 s | a save for each |
| Append 16,384 bytes to two in turn, 100,000 times | 2.3 s | a save for each |

## How sure it is

The proofs are about one machine: what it holds in memory, and what it reads from the card and writes
to it. They say what can't go wrong in a call, whether it returns or fails.

A *ledger* is one region's bookkeeping. It says which file owns each block there, and holds *records*,
which give a file's id, name, size and *version*. The *header*, which is kept twice, has a stamp for
each ledger. A machine *catches up* when `wake` or another call finds that the header has changed. A
*save* is any call's change to the card, apart from `format`.

**All of the rules below rely on these, which are only tested**
- A call that should succeed does, and the rules add up across several machines.
- Each save of new contents gives the file a new version, which is how other machines see the edit.
- A machine catches up with each change that it finds, and `wake` reports it.
- The failed saves that a machine remembers as its own are the right ones.
- A path leads to the right file, and a file has the right path.
- A file has the right bytes. That covers loading it, what `write` and `resize` change and mark as
  unsaved, keeping its other blocks when it's saved, and what a read returns, from the cache or not.

**Proved: stale bookkeeping isn't written over another machine's work**
- A save reads the header first. It only writes if that's byte for byte as this machine last saw it,
  and stops once a call to the card fails. Nothing else writes but `format`.
- The ledgers in memory are always the ones that this header stamps. What the machine takes to be the
  records, the blocks' owners and the used blocks is what they say.
- A save never writes on one of those ledgers, or on a block that they give to a file. Each file that
  it isn't saving keeps its record and its blocks.
- A save writes a header only once all that it wrote before is flushed, and succeeds only once
  everything is.
- If one header is whole but out of date, a save replaces it before it writes any data or ledger. A
  `sync` that succeeds leaves no such header that this machine has seen.
- A header or a ledger that's written reads back as the same one.
- *Only tested:* that `rename`, `remove` and `make_folder` save the right change, that a save that's
  cut short leaves a whole header, old or new, and that a fresh mount accepts the saved card.

**Proved: both versions survive**
- Catching up keeps every unsaved write, with one exception. If a failed `sync` or `replace` of a
  file turns out to have reached the card, and you haven't edited the file since, that counts as done.
- Your unsaved version stays the same file only if the card still has the version that it was made
  from, or your own failed save. Otherwise it becomes a new file, which needs none of the old blocks.
- If the card has your own failed save, a block that you wrote only counts as saved if you haven't
  changed its bytes since that save began.
- A `sync` or a write only saves over the version that your contents were made from, and never over
  a folder.
- After catching up, no unsaved block is headed for a place that's in use on the card.
- Saving a file writes each of its unsaved blocks, and asks for each to go at its place in the file.
  If that save fails, it drops none of them.
- *Only tested:* the copy's name, that the ledgers then give the file just the blocks that were asked
  for, that `sync`, `remove` and the writes drop no other unsaved work, that a failed save's
  blocks are where this machine noted them, and how much room the next `sync` needs.

**Proved: a handle stays with its file**
- An open handle keeps its file's id, and reads and writes go by that. An id leads only to its own
  record and blocks.
- The one exception is a file with unsaved writes, whose handles may get an id that has just been
  made, as in a conflict. Catching up gives that id the file's unsaved bytes.
- A mount never makes the same id twice, or gives a new file one that it knows to be in use.
- A handle is refused if its file has no unsaved writes, and its record is gone or is now a folder's.

**Proved: reading in pieces**
- Catching up marks a handle just when its file has another version, unless that's one that this
  machine has failed to save since it last found an edit. Only `wake` or `close` takes the mark off.
- `read` returns no bytes through a marked handle, even if it was that read that caught up.
- *Only tested:* that it then fails as `:changed`, that it succeeds otherwise, and that the pieces
  which it does return are all from one version.

**Proved: replacing**
- Catching up outdates a handle just when its file has another version, unless that's one that this
  machine remembers failing to save. An outdated handle stays outdated.
- `replace` only saves if neither handle is outdated. It's one save, which asks for the source to be
  removed, and for each of the source's unsaved blocks to go at its place in the target.
- That save changes no other file's record or unsaved writes. If it succeeds, the target has its own
  name and folder and the source's size, and neither file has unsaved writes.
- Until that save has succeeded, `replace` keeps every unsaved write that catching up does.
- *Only tested:* that the target gets the source's saved blocks, that the source leaves the card, the
  order of the refusals, when there's room, and all of `conflicts`.

**Proved: discarding**
- `discard` makes no call to the card. It fails as `:changed` while the next report has a reloaded
  region, and otherwise succeeds whenever the path leads to a file. It changes nothing if it fails,
  or if that file has nothing unsaved.
- It leaves that file with no unsaved writes. Other files keep all of theirs, the saved bookkeeping
  is as it was, and no handle is closed or given another file.
- A `sync` never saves over a file that had no unsaved writes when it began.
- *Only tested:* that it's the file that you knew by that path, that it then reads as it was saved,
  that its room and a new file's name are free again, and that no sync saves the discarded bytes as a
  new file or with a later write.

**Proved: salvaging**
- `salvage` and its reads never write to the card, or flush it.
- Each region either has the ledger that the header stamps, or is counted as lost and gives no block
  to any file. It's only counted as lost if the card still has that header afterward.
- The step that finds a read's blocks fails unless the card still has that header. It only picks
  blocks that the ledgers give to that file, each at its own place. If a region is lost, it fails
  unless it has a block for every byte that's asked for.
- *Only tested:* that salvaging goes by the newer header, and that each read takes that step and
  returns those blocks' bytes. So are the listings with their `lost N` folders, refusing ledgers that
  contradict each other, and that a good region or a readable part is never refused or read as zeros.

**Also proved**
- If `wake` finds the header as it was, that's its only read. Otherwise it reads only the ledgers
  whose stamps differ, with no more reads than there are of those. That a save stamps just the
  regions that it changes is only tested.
- The search for a free block never picks one that's used or promised to another write, and finds one
  whenever there is one. Counting free blocks, and giving promised ones back, are only tested.
- Data blocks never overlap each other, a header or a ledger, and a ledger always fits its place.
- `read_all` never returns more bytes than its limit. That it refuses before it takes the memory is
  only tested.
- Decoding a header or a ledger doesn't panic, whatever its bytes. That nothing else on a card
  makes a call panic is only tested.

**Checked on every call,** so a slip here would end in a panic or `:damaged`, and not on the card
- A save writes data only to free blocks, and only if every unsaved block has one. It writes
  bookkeeping only if that describes a sound tree in which no block has two owners. The proofs about
  used and unsaved blocks rest on these checks.
- Each record that's written has a name, an id and a size that a card may have. The proof that a
  ledger reads back rests on this check.
- Bookkeeping that's read has to match its checksum and be sound in the same way.

**Tested** by examples, and by three machines that take random turns against a model. The card fails
in any call, loses power, is copied, is changed for its copy and has files forged into folders, and
nobody has to wake. The games check what each call returns, whether a refusal is due, where a
conflict's copy goes, which files pair, every notice, the free space, the cache, which ledgers are
read, and what the card holds after each save or loss of power. tests/games.tests lists the few open
choices that the model takes from the real run. They have no loan in the middle of a call, which is
tested by examples.

Two more games use bad cards. One forges records and runs between calls, and checks that nothing
panics, that waking loses no unsaved write, and that no save leaves a card that won't mount. The
other cuts saves, damages headers and ledgers, and checks each listing and read of the salvage
against the rules and the bytes that were saved.

Smaller drawn tests check discarding and reading without a wake, the room that's needed after failed
syncs, that appends leave a file in a few pieces, and `save_safely` just as it's shown here, with
cuts and loans in the middle of it.

**Assumed:** two mounts never draw the same 64-bit random number, and a changed ledger never has the
same 64-bit checksum. A card keeps what was flushed, and the slot reports one that's taken out in
the middle of a call. File contents have no checksums, and the bookkeeping's are against accidents
and not forgery.
