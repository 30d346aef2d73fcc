# Reviews

## 2027-01-09, at 084f80b
I found three bugs. None loses saved data, and none is in `discard`.

**Tried,** from another package and from tests that aren't committed: 30,000 random games of appends,
safe saves, renames and discards on two machines, with 530,000 loans in the middle of a call and
cache and holding limits from 0 to 2^56. No write was lost, torn or doubled, and none came back after
a discard unless a save had tried it. Also odd names and paths, offsets of 2^56, a sync cut at each
call, full cards, a torn header, a card cut short, README's safe save twice, and the timings below.

### Bugs, worst first
1. **After its own failed sync, a machine can't save one byte, though the card has room.**
   - Input: on a card of 66 blocks with 1 region, save `t` with 163,840 bytes. Append "x", call
     `fail_after(8)`, and `sync`, which fails as `:card_failed`. Call `stop_failing`, append "y", and
     `sync` again. `fail_after` of 5, 6 or 7 does the same.
   - Right: it succeeds. One block is unsaved, 77,824 bytes are free, and no other machine has had the
     card. It does succeed with `fail_after` of 0 to 4, or with a `wake` before the second append, but
     a program can't wake while the card is away.
   - Seen: that `sync` and the later ones fail as `:full`. `wake` reports 41 homeless blocks, and
     `free_bytes` is still 77,824. It takes as much free room as the whole file to save "y".
2. **Appends to a large file get slower and slower, so writing 1 GB takes minutes.**
   - Input: on a card of 32 GiB, save a file of 17 MiB, and append 5,000 bytes to it 200,000 times, as
     a recorder would.
   - Right: seconds. As many appends of 4,096 bytes take 3 s. README advises large pieces because each
     write is saved at once, but doesn't say that each costs more than the last.
   - Seen, in an optimized build: 13 s for the first 50,000, 54 s for 100,000, and 207 s for all.
3. **README's `save_safely` can't be tried again.**
   - Input: save `c` as "C". Call `fail_after(3)` and `save_safely(c, "one")`, which fails as
     `:card_failed`. Call `stop_failing`, and `save_safely(c, "one")` again, which begins with `wake`.
   - Right: `c` has "one". README says of this case "you can try again".
   - Seen: it fails as `:exists`, and `c` still has "C". So does a save through a newly opened handle
     after "Someone else has edited it", which is README's way to overwrite them.

### Gaps that could hurt a user, for the owner to decide
I saw each of these. The first two are NOTES.md's open questions.
- **`discard` can throw away another file's writes, for good.** Ana appends " mess" to `a` and " keep"
  to `b`. Ben renames `a` to `old`, and `b` to `a`. Without waking, Ana makes a folder, discards `a`
  and syncs. Each call succeeds, " keep" is lost, and " mess" is saved. After a conflict on `a`,
  discarding `a` succeeds too, and her writes are saved as `a (conflict 1)`.
- **`discard` can succeed and leave the mess on the card.** Ana overwrites "good" with "MESS", and her
  sync fails under `fail_after(5)`. Her discard succeeds, but her handle and the card have "MESS".
- **A file that's discarded while the card is away can't be read or appended to** until it's back,
  even if it was read from memory just before the edit. Both fail as `:card_failed`.
- **Reading in pieces without waking can mix two versions, and no call fails.** Ana reads the first of
  a file's 64 blocks, Ben overwrites them all, and she reads on. She gets 33 old blocks and 31 new.
- **`sync` doesn't mend a torn header.** If a save is cut while it writes its second header, the next
  `sync` succeeds and writes nothing. Until the next save, one bad block at the other header loses the
  whole card, even to `salvage`.
- **A copy of a card that lacks its last block can't be salvaged,** even if no file used that block.
- **Two jobs take minutes at README's size of 100,000 notes,** on input that's too unlikely to count:
  - Ana edits them all, Ben fills the card, and she frees one block. Her `sync` takes 116 s, and 0.2 s
    if she frees enough for all. With 20,000 notes it takes 2.4 s.
  - She has an unsaved `notes.txt` in each of 100,000 folders, and Ben removes those. Her `wake` takes
    266 s, and 0.14 s if the names differ. With 10,000 it takes 1.9 s.

### What's called proved
I made each of these slips in a scratch copy, and the changed function's claims were still proved.
README now says that these jobs are only tested.
- `sync` or `replace` saves new contents under the old version, so no other machine sees the edit.
- A write doesn't mark its block as unsaved, or a save drops blocks that weren't changed.
- A salvaged read doesn't check the card first, or `salvage` goes by the older header.

## 2027-01-09, second review, at 71170b2
I found one bug, which is slowness and may be the same as bug 2 above. The code hasn't changed since
that review, so its three bugs still stand.

**Tried,** from another package, in optimized builds: 9,000 random games of three machines, with
writes and resizes of up to 2.4 MB at any offset, on 1 to 150 regions. They had 20,000 conflicts and
11,000 cut syncs, and every read, fresh mount and salvage had the right bytes. A card kept in a real
file lost no synced file when its program was killed 200 times. Also README's helper functions, a
card's image stored twice on a card, a copy to a larger card, bad blocks, folders 3,000 deep, 400,000
conflicts at once, making, renaming and removing 100,000 files one by one, and the timings below.

### Bug
1. **Scattered writes to a large file take minutes, even in whole blocks.**
   - Input: on a card of 32 GiB, save a file of 256 MiB. Make 100,000 writes of 4,096 bytes, each at a
     random multiple of 4,096 inside it, as a database would.
   - Right: seconds. The same writes in order take 2.5 s. README advises large pieces, which a
     database can't use, and doesn't say that earlier writes make later ones slower.
   - Seen: 26 s for the first 25,000, and 226 s for all. It writes 29 GB to the card for 0.4 GB of
     data, against 2.3 GB in order.
   - Another input: 100,000 appends of 16,384 bytes take 3 s on one file of 17 MiB, and 56 s if they
     go to two such files in turn. The first half of those takes 15 s.

### Gaps that could hurt a user, for the owner to decide
I saw each of these. The worst are first.
- **Two programs that save to one card at the same time destroy data, and their syncs succeed.** The
  card never leaves the slot, so the slot has nothing to report, and README doesn't say that only one
  volume may be in a call at a time. Two processes each tried to create and sync 100 files on one
  image, waking before each. In all of 10 runs, 1 to 6 synced files were missing and one had the
  wrong bytes, and one process ended with `:damaged`. If one whole sync falls between the other's
  ledger and header writes, both succeed and the card won't mount.
- **One flipped bit can lose every file, even to `salvage`.** Save 64 notes on a new card of 32 GiB,
  and flip a bit in region 0's ledger. `salvage` loses 1 region of 192 and lists nothing, since the
  first 64 records are all there. A machine that's still mounted has them in memory, but its `wake`
  gives no warning, and a `sync` with nothing unsaved doesn't mend the card.
- **README's `copy_files_off` stops at the first data block that won't read.** With files `a` to `d`
  and a bad block in `b`, it prints "Regions lost: 0", keeps `a`, and fails as `:card_failed`. `c` and
  `d` are sound but aren't copied.
- **README's `save_safely` may save other files' unsaved writes.** Ana overwrites "good" with "MESS"
  in `other`, and safely saves `log`, which Ben has edited. Her `discard("other")` then succeeds, and
  it still has "MESS". There's no call that saves just one file under its own name.
- **Only `replace` refuses an outdated handle.** Ben adds to `log`, and Ana wakes and is told so. If
  her editor then saves its old text by `resize`, `write` and `sync`, Ben's edit is gone, with no copy.
- **One free block that won't take a write blocks `sync`.** Two new files of one byte failed as
  `:card_failed` on each of three tries, with a `wake` between them and 4 MB free.
- **A machine can conflict with itself.** Append to a saved file of 17 MiB under `fail_after(5)`, and
  then, before waking, resize it to 0 and write "fresh". `wake` says "big is the other machine's", and
  the handle follows `big (conflict 1)`. NOTES.md says this of a failed replace, but not of a write.
- **A small append to a file of under 16 MiB costs as much as the whole file.** Appending 100 bytes and
  syncing takes 0.7 ms at 15 MiB, and 0.014 ms at 17 MiB. A log of 160,000 such lines takes 75 s. Five
  logs of 14 MiB outgrow the default cache, so 4,000 appends to them in turn read 26 GB from the card,
  where four logs read only headers.
- **Waking on an untouched card slows with what's unsaved.** Making 100,000 notes takes 51 s if you
  wake before each and sync none, where README's job takes 0.3 s.
- **A bad data block fails reads of the good ones before it,** since a volume reads ahead. With block
  20 bad, reading block 0 fails as `:card_failed`. The same read works the second time.
- **`format` leaves the files' contents on the card,** though README says that it erases one.
