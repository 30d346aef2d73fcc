# Reviews

## 2027-01-09, at 084f80b
I found three bugs. None loses saved data, and none is in `discard`.

**Tried,** from another package and from tests that aren't committed: 30,000 random games of appends,
safe saves, renames and discards on two machines, with 530,000 loans in the middle of a call and
cache and holding limits from 0 to 2^56. No write was lost, torn or doubled, and none came back after
a discard unless a save had tried it. Also odd names and paths, offsets of 2^56, a sync cut at each
call, full cards, a torn header, a card cut short, README's safe save twice, and the timings below.

### Bugs, worst first
1. **After its own failed sync, a machine can't save one byte, though the card has room.**
   - Input: on a card of 66 blocks with 1 region, save `t` with 163,840 bytes. Append "x", call
     `fail_after(8)`, and `sync`, which fails as `:card_failed`. Call `stop_failing`, append "y", and
     `sync` again. `fail_after` of 5, 6 or 7 does the same.
   - Right: it succeeds. One block is unsaved, 77,824 bytes are free, and no other machine has had the
     card. It does succeed with `fail_after` of 0 to 4, or with a `wake` before the second append, but
     a program can't wake while the card is away.
   - Seen: that `sync` and the later ones fail as `:full`. `wake` reports 41 homeless blocks, and
     `free_bytes` is still 77,824. It takes as much free room as the whole file to save "y".
2. **Appends to a large file get slower and slower, so writing 1 GB takes minutes.**
   - Input: on a card of 32 GiB, save a file of 17 MiB, and append 5,000 bytes to it 200,000 times, as
     a recorder would.
   - Right: seconds. As many appends of 4,096 bytes take 3 s. README advises large pieces because each
     write is saved at once, but doesn't say that each costs more than the last.
   - Seen, in an optimized build: 13 s for the first 50,000, 54 s for 100,000, and 207 s for all.
3. **README's `save_safely` can't be tried again.**
   - Input: save `c` as "C". Call `fail_after(3)` and `save_safely(c, "one")`, which fails as
     `:card_failed`. Call `stop_failing`, and `save_safely(c, "one")` again, which begins with `wake`.
   - Right: `c` has "one". README says of this case "you can try again".
   - Seen: it fails as `:exists`, and `c` still has "C". So does a save through a newly opened handle
     after "Someone else has edited it", which is README's way to overwrite them.

### Gaps that could hurt a user, for the owner to decide
I saw each of these. The first two are NOTES.md's open questions.
- **`discard` can throw away another file's writes, for good.** Ana appends " mess" to `a` and " keep"
  to `b`. Ben renames `a` to `old`, and `b` to `a`. Without waking, Ana makes a folder, discards `a`
  and syncs. Each call succeeds, " keep" is lost, and " mess" is saved. After a conflict on `a`,
  discarding `a` succeeds too, and her writes are saved as `a (conflict 1)`.
- **`discard` can succeed and leave the mess on the card.** Ana overwrites "good" with "MESS", and her
  sync fails under `fail_after(5)`. Her discard succeeds, but her handle and the card have "MESS".
- **A file that's discarded while the card is away can't be read or appended to** until it's back,
  even if it was read from memory just before the edit. Both fail as `:card_failed`.
- **Reading in pieces without waking can mix two versions, and no call fails.** Ana reads the first of
  a file's 64 blocks, Ben overwrites them all, and she reads on. She gets 33 old blocks and 31 new.
- **`sync` doesn't mend a torn header.** If a save is cut while it writes its second header, the next
  `sync` succeeds and writes nothing. Until the next save, one bad block at the other header loses the
  whole card, even to `salvage`.
- **A copy of a card that lacks its last block can't be salvaged,** even if no file used that block.
- **Two jobs take minutes at README's size of 100,000 notes,** on input that's too unlikely to count:
  - Ana edits them all, Ben fills the card, and she frees one block. Her `sync` takes 116 s, and 0.2 s
    if she frees enough for all. With 20,000 notes it takes 2.4 s.
  - She has an unsaved `notes.txt` in each of 100,000 folders, and Ben removes those. Her `wake` takes
    266 s, and 0.14 s if the names differ. With 10,000 it takes 1.9 s.

### What's called proved
I made each of these slips in a scratch copy, and the changed function's claims were still proved.
README now says that these jobs are only tested.
- `sync` or `replace` saves new contents under the old version, so no other machine sees the edit.
- A write doesn't mark its block as unsaved, or a save drops blocks that weren't changed.
- A salvaged read doesn't check the card first, or `salvage` goes by the older header.
