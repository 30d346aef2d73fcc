# cardfs

A file system for a removable card that other machines may change while yours is asleep. Close the
laptop with files open and writes unsaved, lend the card, put it back, and call `wake`.

Each region of the card has a stamp with a change number, and all the stamps are in one header. So
waking takes one read if the card is untouched. Otherwise it reloads only the regions that changed,
keeps the cached blocks that are still right, points handles at files that moved, and finds new
homes for unsaved blocks whose space was taken. If both machines changed a file, both versions stay.

## Using it

Add the package with `stet add DIR field/cardfs`, and put `may use Random` under its entry in
package.stet. It uses that to make ids that no other machine will.

```stet
import field/cardfs
import field/cardfs/card { Card }
import field/cardfs/simulated { SimulatedCard }

fn main() {
  with Card = SimulatedCard(8 << 20) {  // 32 GiB, in blocks of 4,096 bytes
    cardfs.format()
    var ana = cardfs.mount()
    log = ana.create("log.txt")
    ana.append(log, "4 herons")
    ana.sync()
    ana.append(log, ", 1 kingfisher")  // This is unsaved when Ana closes her laptop.

    var ben = cardfs.mount()
    ben.append(ben.open("log.txt"), ", 2 otters")
    ben.sync()

    for notice in ana.wake().notices { Console.print("{notice}") }
    ana.sync()
  }
}
```

It prints `log.txt is the other machine's, and this one's is now log (conflict 1).txt`.
demo/main.stet is a longer story. For another kind of card, provide the port in card.stet.

| Calls | What they do |
|-|-|
| `format`, `mount` | Erase a card, and make a `Volume`, which is one machine's view of it. |
| `wake` | Catches up with the card, and reports what happened to open and unsaved files. Going to sleep takes no call. |
| `create`, `open`, `close`, `path_of`, `size_of` | Work with handles. Closing doesn't save. |
| `read`, `read_all`, `write`, `append`, `resize` | Work with contents. Changes stay in memory until `sync`. |
| `sync` | Saves the new files and unsaved writes. Call it before you drop a volume. |
| `make_folder`, `rename`, `remove` | Change the tree, and save that before they return. |
| `list`, `unsaved_files`, `free_bytes`, `capacity` | Answer from memory. |

- **Unsaved files are held whole in memory,** because the other machine may reuse any of their blocks.
  A saved file over `Options.max_held_bytes` (16 MiB) isn't loaded. Each write to it is saved at
  once instead, so write to those in large pieces.
- **Forgetting to wake loses nothing,** since every call that goes to the card reads its header first.
  But if the card has changed, `rename`, `remove` and a write to a file with new contents fail as
  `:changed`, until `wake` has reported it.
- **After `:card_failed`,** the change may or may not be on the card. Call `wake`, and try again.
- **Overwriting needs free space,** since old blocks stay until the new ones are saved.

Failures are listed in src/error.stet, and NOTES.md has the finer rules. The format is described at
the top of src/geometry.stet, src/header.stet and src/ledger.stet.

## Speed

test/real_size.stet uses a simulated 32 GiB card with 100,000 notes and a 512 MiB film. The times
are from one run of an optimized build, and a real card would add its own.

| Job | Time | Card traffic |
|-|-|-|
| Wake, untouched | 0.02 ms | 1 read |
| Wake, one note edited elsewhere | 1 ms | 3 reads, 32 blocks |
| Load all 192 regions | 53 ms | 193 reads |
| Make and sync 100,000 notes | 0.3 s | 892 writes |
| Edit and sync one note | 0.17 ms | 6 writes, 45 blocks |
| Read the film | 0.1 s | 1,024 reads |

## How sure it is

**Proved**
- Apart from `format`, nothing is written to the card unless the same save has just read the header
  and found it byte for byte as this machine last saw it. `wake` never writes.
- If `wake` reads the header and finds it as it was, that's its only read.
- The rule for merging lets unsaved writes replace only the version that they were made from, or
  this machine's own save. It calls them saved only if the card has the version that was last tried,
  with no edit since. Keeping track of those versions, and acting on the rule, are only tested.
- A new home is never a block that the bitmaps show as used or promised. Keeping the bitmaps right,
  and finding a home whenever there is one, are only tested.
- Data blocks never overlap each other, a header or a ledger.
- Decoding a header or a ledger doesn't panic, whatever its bytes.

**Checked on every call**
- A save writes data only to blocks that are free, and bookkeeping only if it describes a sound tree.
- Bookkeeping that's read has to match its checksum and describe a sound tree, or it's `:damaged`.

**Only tested,** by examples and by three machines that take random turns against a model, with cuts
in power: that both versions survive, that handles stay with their files, that unsaved writes are
relocated whole, that the cache is right, and that a pulled card has each file whole. That only
changed regions are read is tested by examples.

**Assumed:** two mounts never draw the same 64-bit random number, and a changed ledger never has the
same 64-bit checksum. A card isn't taken out, changed and put back within a single call. File
contents have no checksums, and the bookkeeping's are against accidents and not forgery.
