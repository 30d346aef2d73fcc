# cardfs

cardfs is a file system for a removable card that other machines may change while yours is asleep.
You can close your laptop with files open and writes unsaved, lend the card, put it back, and call
`wake`. Your open files follow any moves, and your unsaved writes are kept. If both machines changed
a file, both versions survive under different names.

The card is divided into *regions*. Each has a *ledger*, which is the bookkeeping for its share of
the files and blocks, and the card's *header* has a change number for each ledger. So waking takes
one read if the card is untouched, and otherwise reloads only the regions that changed.

## Lending the card

Add the package to your project with `stet add DIR field/cardfs`, where DIR is this folder. Then put
`may use Random` under its entry in package.stet, so that it can make ids that no other machine
will. In this program, Ana and Ben each have a *volume*, which is one machine's view of the card.

```stet
import field/cardfs
import field/cardfs/card { Card }
import field/cardfs/simulated { SimulatedCard }

fn main() {
  with Card = SimulatedCard(8 << 20) {  // 32 GiB, in blocks of 4,096 bytes
    cardfs.format()
    var ana = cardfs.mount()
    log = ana.create("log.txt")
    ana.append(log, "4 herons")
    ana.sync()
    ana.append(log, ", 1 kingfisher")  // This is unsaved when Ana closes her laptop.

    var ben = cardfs.mount()
    ben.append(ben.open("log.txt"), ", 2 otters")
    ben.sync()

    for notice in ana.wake().notices { Console.print("{notice}") }
    ana.sync()
  }
}
```

It prints `log.txt is the other machine's, and this one's is now log (conflict 1).txt`.
demo/main.stet tells a longer story.

To use a real card, provide the port in card.stet. **It has to report that the card may have been
out,** in the way that file says. Otherwise a laptop that's closed in the middle of a save finishes
it after the loan, which can destroy the other machine's files or the whole card. If your slot can't
tell, keep the machine awake during each call.

## The calls

| Calls | What they do |
|-|-|
| `format`, `mount` | They give a card an empty file system, and make a volume. |
| `wake` | It catches up with the card, and reports what happened to open and unsaved files. Going to sleep takes no call. |
| `create`, `open`, `close`, `path_of`, `size_of` | They work with handles. Closing a file doesn't save it. |
| `read`, `read_all`, `write`, `append`, `resize` | They work with contents. Changes stay in memory until `sync`. |
| `sync` | It saves the new files and unsaved writes. Call it before you drop a volume. |
| `discard` | It throws away one file's unsaved writes. **That can't be undone.** |
| `make_folder`, `rename`, `remove` | They change the tree, and save that before they return. A new file still waits for `sync`. |
| `replace` | It gives one open file the contents of another, and removes that one, in a single save. |
| `list`, `conflicts`, `unsaved_files`, `free_bytes`, `capacity` | They answer from memory. |

**Forgetting to wake loses nothing,** since every call that goes to the card checks it first. But
once any call has found a change, these fail as `:changed` until `wake` has reported it:

- `rename`, `remove`, `replace` and `discard` do, whatever the file.
- A write does, if its file has new contents.
- `read` does, through a handle that was open when another machine's edit of its file was found.
  Start again from the beginning after the `wake`. A new handle reads the new contents, and
  `read_all` always gives one whole version.

**After `:card_failed`, your change may or may not be on the card.** Call `wake`, and look before
you try again, since a second `append` to a large file could add its bytes twice. `sync` is safe to
repeat, and if you write more first, it only needs room for the blocks that you've written since.

src/error.stet lists the failures, and NOTES.md has the finer rules. The card's format is described
at the top of src/geometry.stet, src/header.stet and src/ledger.stet.

## Throwing away unsaved writes

`discard(path)` is an editor's "Don't save". The file needn't be open, and your other files keep
their unsaved writes. It makes no call to the card, so it works while someone else has that, unless
there's a change for `wake` to report. Your own failed save counts as one, once a call has found it.

A file that's on the card goes back to its saved contents, and its handles stay open. What was saved
at once stays, such as a rename or a write to a large file. If nothing is unsaved, nothing happens.
A file that has never been saved is removed, and its handles fail as `:gone`. That includes a
conflict's copy or a rescued file before its first sync.

## Saving a new version

`replace(target, source)` gives the target the source's contents, unsaved writes included, and
removes the source. A card that's pulled meanwhile has both files as they were, or the result. The
target stays the same file, so its handles read the new contents, and its own unsaved writes are
discarded. No saved block is copied, and your other unsaved files stay unsaved.

This is an editor's safe save. **Pass the handle that you read the file through.** It becomes
*outdated* when any call finds that another machine has edited the file, and `replace` then refuses
it. Opening the file again gives one that isn't, so only do that once you've decided to overwrite
their edit.

```stet
fn save_safely(edit volume: Volume, file: Handle, text: Str) {
  wake_and_tell(edit volume)
  temporary = create_beside(edit volume, volume.path_of(file))
  {
    volume.write(temporary, 0, text)
    volume.replace(file, temporary) catch :outdated { keep_version(edit volume, temporary) }
  } catch e {
    throw_away(edit volume, temporary) catch _ {
      Console.print("Your version is left in {volume.path_of(temporary)}.")
    }

    volume.close(temporary)
    fail e
  }

  volume.close(temporary)
}

fn wake_and_tell(edit volume: Volume) {
  for notice in volume.wake().notices { Console.print("{notice}") }
}

// Makes a file in the same folder, with a name that's free and isn't too long.
fn create_beside(edit volume: Volume, path: Str) -> Handle {
  stem = path.first_bytes((path.find_last('/') else 0) + 200)
  var name = "{stem}.tmp", number = 1
  loop {
    return volume.create(name) catch :exists {
      number += 1
      name = "{stem}.{number}.tmp"
      continue
    }
  }
}

fn keep_version(edit volume: Volume, temporary: Handle) {
  volume.sync() catch e {
    Console.print("Someone else has edited it. Your version may be {volume.path_of(temporary)}.")
    fail e
  }

  Console.print("Someone else has edited it, so your version is {volume.path_of(temporary)}.")
}

// The call that failed may have found changes, which have to be reported first.
fn throw_away(edit volume: Volume, temporary: Handle) {
  volume.discard(volume.path_of(temporary)) catch :changed {
    wake_and_tell(edit volume)
    volume.discard(volume.path_of(temporary))
  }
}
```

If `save_safely` fails, call it again. It throws away the temporary file that it made, and no other.
If you call `replace` yourself and it fails as `:card_failed`, call `wake`. If it reached the card,
the source's handles fail as `:gone`. Otherwise both files are as they were, and you can try again.

## Settling a conflict

`conflicts` returns pairs of paths, an original and its copy, such as `log.txt` and
`log (conflict 1).txt`. The original has the other machine's version, and the copy has that of the
machine that found the conflict. Any machine sees the pair, until either file is renamed or removed.
Here `ask` is your own function, which shows both files and returns a choice.

```stet
type Choice = mine | theirs | both(Text)

// Settling one pair may end others, so this takes the first that's left.
fn settle_next_conflict(edit volume: Volume) {
  (their_path, my_path) = volume.conflicts().first() else return
  (theirs, mine) = (volume.open(their_path), volume.open(my_path))
  match ask(volume.read_all(theirs), volume.read_all(mine)) {
    :mine => volume.replace(theirs, mine)
    :theirs => volume.remove(my_path)
    :both(new_path) => volume.rename(my_path, new_path)
  }

  for file in [theirs, mine] { volume.close(file) }
  volume.sync()  // A copy that was only renamed may still be unsaved.
}
```

To merge the two, write the result to your copy, and keep that.

## Salvaging a damaged card

`mount` and `wake` refuse a card that has a bad ledger. `salvage` opens it for reading only, so that
you can copy your files off and then `format` it. It works on a sound card too. Here `keep` is your
own function, which stores a piece of a file somewhere else.

```stet
fn copy_files_off() {
  salvage = cardfs.salvage()
  Console.print("Regions lost: {salvage.lost_regions()}")

  var folders: List<Text> = [""], piece = List.filled(1 << 20, u8(0))
  while folders.pop() is some(folder) {
    for entry in salvage.list(folder) {
      path = "{folder}/{entry.name}"
      if entry.kind == :folder {
        folders.push(path)
      } else if entry.is_wholly_readable {
        for at in 0..=entry.size by piece.size {
          size = salvage.read(path, at, edit piece)
          keep(path, at, piece[..size])
        }
      } else {
        Console.print("Some of {path} is lost.")
      }
    }
  }
}
```

A region is lost if its ledger is bad or can't be read. A file whose *record*, with its name and
size, was there isn't listed at all. One whose blocks were there is listed, and only the reads that
touch them fail as `:damaged`. What was in a lost folder is in a top-level folder `lost 1`, `lost 2`
and so on. If the card has changed since you called `salvage`, reads fail as `:changed`, or as
`:wrong_card` for another card, and you have to call it again.

## Limits

**Some calls can lose work, or surprise you.**
- Only one volume may be in a call on a card at a time. Two saves at once can destroy data.
- Once `wake` has reported an edit, `write` and `resize` through an old handle overwrite it. Only
  `replace` refuses.
- `format` leaves the files' contents on the card.
- `discard` can't take back a `sync` or a `replace` that failed but reached the card.
- A file that's discarded while the card is away may be unreadable until it's back.
- Writing again after a failed write to a large file, without waking, can make a conflict with
  yourself.
- `save_safely` may leave its temporary file in two cases, and prints the path in both. One is that
  the `sync` which keeps a refused version fails. The other is that the card is changed in the
  middle of the save, and then fails too. Keeping a refused version also saves your other unsaved
  files.
- `conflicts` goes by name alone. A file that you name like a copy makes a pair too, and a copy
  whose long name was shortened pairs with each file that it fits.

**Not all damage can be found or got around.**
- File contents have no checksums, so a flipped bit is returned as data. The bookkeeping's checksums
  are against accidents, and not forgery.
- One bad ledger can take every file from a card that has few, even for `salvage`. A file's record
  and its blocks are often in different regions.
- `salvage` fails as `:damaged` if the good ledgers contradict each other. It also needs one good
  copy of the header, which is kept twice. A torn header stays torn until the next save.
- Gaps in a file can't be salvaged once any region is lost, since they look just like lost blocks.
- `copy_files_off` stops at the first data block that won't read. A bad block can also fail a
  volume's reads of the good ones before it, and block `sync`.

**Memory and room are limited.**
- An unsaved file is held whole in memory, however large it grows, because the other machine may
  reuse any of its blocks. A saved file over `Options.max_held_bytes` (16 MiB) counts as large, and
  isn't held. Each write to it is saved at once, so write to it in large pieces if you can.
- `read_all` fails as `:too_large` over 1 GiB, gaps included, on a volume or a salvage. Use `read`
  for a larger file. `conflicts` fails likewise over 1 GiB of paths. Both take another limit, as in
  `read_all(file, limit: 4 << 30)`, but a program that runs out of memory panics.
- Overwriting needs free space, since the old blocks stay until the new ones are saved.
- A card has 10 to 2^32 blocks, and a record for every 8 of them, or at least 8 for each region.
  Each file or folder takes one record. A file can't be larger than the card, even if it's mostly
  gaps.

**Some jobs are slow.**
- Appending to a held file and syncing takes time for the whole file, and waking takes time for each
  unsaved file.
- Each scattered overwrite splits a large file further, and every later write to it takes time for
  each piece. 100,000 overwrites of 4,096 bytes in a file of 256 MiB take about three minutes, and
  write 29 GB. Overwrites in order slow down too, unless they're of whole blocks. A file that's in
  many pieces stays that way.
- Appends to a large file, or to a few in turn, keep their speed whatever their size, but only while
  the card has long free stretches.

## Speed

test/real_size.stet uses a simulated 32 GiB card with 100,000 notes and a 512 MiB film, and
test/recording.stet makes the appends on an empty one. The times are from an optimized build, and a
real card would add its own.

| Job | Time | Card traffic |
|-|-|-|
| Wake, untouched | 0.02 ms | 1 read |
| Wake, one note edited elsewhere | 1 ms | 3 reads, 32 blocks |
| Load all 192 regions | 53 ms | 193 reads |
| Make and sync 100,000 notes | 0.3 s | 892 writes |
| Edit and sync one note | 0.17 ms | 6 writes, 45 blocks |
| Read the film | 0.1 s | 1,024 reads |
| Salvage, and read every file | 0.5 s | 2 reads for each note |
| Find 1,000 conflicts | 12 ms | none |
| Replace a note with the film | 1.2 ms | 10 writes, 114 blocks |
| Discard 100,000 notes and 512 MiB | 0.17 s | none |
| Append 5,000 bytes to a large file, 200,000 times | 3.5 s | a save for each |
| Append 16,384 bytes to two in turn, 100,000 times | 2.3 s | a save for each |

## What is proved, and what is only tested

**These are proved,** for any one call on one machine, whether it succeeds or fails.
- A save writes nothing unless it has just found the card's header as this machine last saw it. It
  never writes on a block that a saved file has, and it only succeeds once all that it wrote is
  flushed.
- Catching up with the card drops no unsaved write, unless a failed `sync` or `replace` of that file
  turns out to have reached the card. A `sync` or a write only saves over the version that your
  contents were made from, and `replace` never saves through an outdated handle.
- A handle stays with its file, except that it may follow your unsaved version to a new one.
- Once a call has found another machine's edit of a file, `read` returns nothing until `wake`
  through the handles that it had then, unless they've followed your unsaved version.
- `discard` never goes to the card. If it succeeds, one file has no unsaved writes left, and the
  others keep all of theirs.
- Salvaging never writes to the card.
- `wake` reads an untouched card once. Otherwise it reads only the header, and the ledgers whose
  entries there have changed.

**These are checked on every call,** so a slip would end in a panic or `:damaged`, and not on the
card. Data only goes to free blocks, and bookkeeping is only written or believed if it describes a
sound tree in which no block has two owners. The proofs about saving rest on those checks.

**Everything else is only tested,** including some things that the proofs rely on.
- A call that should succeed does, a path leads to the right file, and a file has the right bytes,
  whether it's read, saved or salvaged.
- Each edit gets a new version, which other machines notice and `wake` reports. A machine tells its
  own failed saves from their edits.
- A card that's pulled in the middle of a save has each file as it was before or after.
- A conflict's copy gets the right name, and nothing that's on a card makes a call panic.

The main test has three machines take random turns against a plain model, while the card fails,
loses power and is copied. Others forge and damage cards at random, or lend one in the middle of a
call. The tests run the first example and `save_safely` as they're shown here.

**It's assumed** that two mounts never draw the same 64-bit random number, that a changed ledger
never has the same 64-bit checksum, that a card keeps what was flushed, and that the slot reports a
loan.
