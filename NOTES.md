# Notes

## Rules that must always hold
1. My laptop never writes over what my colleague saved, even if nobody told it that the card was
   out. Nor does a replace, unless I opened that file after my laptop learned of their edit.
2. If we both changed a file, both versions survive whole, under different names.
3. My open file stays the same file. It follows a move, and never turns into another file that took
   its name or its record.
4. My unsaved writes survive the loan, even if their space on the card was taken. They survive a
   replace too, unless they're the target's.
5. An untouched card is ready after one read, and a changed one costs only the regions that changed.
6. A card that is pulled in the middle of a save has each file as it was before or after, never a
   mix. For a replace, that's both files as they were, or the finished result.
7. The pieces that I read through one handle, with no `wake` between them, never mix the bytes from
   before and after another machine's edit.
8. Nothing that's on a card makes any call panic. If I raise a call's limit, the memory for that is
   my own concern.
9. Salvaging never writes to the card. Where only bookkeeping is damaged, it gives me a file's bytes
   as they were last saved, or refuses. It never gives older bytes, another file's, or zeros for
   lost ones.
10. Discarding never reads or writes the card. It only throws away the writes of the file that I
    knew by that path, even if I forgot to wake, and once it has succeeded no later sync saves them.

Rules 1, 3, 6, 7 and 9 rest on the slot reporting a loan, or the machine staying awake during each
call, as README.md says.

## Other rules

### Files and cards
- Names are 1 to 255 bytes of UTF-8, compared exactly. They can't be `.` or `..`, or contain `/` or
  NUL.
- `rename` never replaces anything, and `remove` only takes a folder that's empty. Removing a file
  on this machine discards its unsaved writes too.
- A handle whose file was removed with no unsaved writes fails as `:gone`.
- A volume's `read_all` compares the limit with the size that it would have read, after any check of
  the card. A salvage's fails as `:too_large` before it goes to the card or looks for lost blocks.
- Another card, or this one formatted again, is refused as the wrong card. Unsaved files can still
  be read, and are saved when the right card is back.
- A block-for-block copy of a card counts as the same card, and its differences as another machine's
  edits.
- `format` may fail once as `:card_failed` on a card that has just been put in.

### After a loan
- Any two edits of one file conflict, even if they touch different bytes or give the same contents.
  A move on one machine and an edit on the other don't.
- A conflict's copy is `name (conflict N).ext` in the same folder, with the first free N, and this
  machine's handles follow it. If two of this machine's files want the same new name, either may get
  it. `conflicts` takes any N from 1 that fits an Int, and never pairs a file with itself.
- If the other machine removed a file that has unsaved writes here, it comes back as a new file. If
  the folder of an unsaved file has been removed, the file goes to the top folder.
- A folder that has a file's record isn't that file, whatever its version. The file counts as
  removed, and the folder as something new.
- Unsaved blocks that no longer fit stay in memory, and saving fails as `:full` until room is made.
  The next `wake` or `sync` then finds them homes. Files that do fit are still saved, in no promised
  order, so one may take the room that another needed to be overwritten.
- An outdated handle stays so, even if it later follows a conflict's copy. A move doesn't outdate a
  handle, nor does a conflict whose copy it follows, or a change of my own.
- A `read` that's refused as `:changed` stays so until `wake`, with no call to the card, even for no
  bytes or if the file has since been removed.

### Replacing
- `replace` refuses in this order: `:changed`; `:closed` or `:gone`, target first; `:same_file`;
  `:outdated`; `:full`; `:too_many_files`. A refusal changes neither file.
- It needs room on the card only for the source's unsaved blocks, and a free record only if both
  files are new. It may take room that was promised to my other unsaved files, which then wait in
  memory.
- Another machine sees it as an edit of the target and a removal of the source.

### A save that failed but reached the card
It's my own work, so it isn't a conflict, outdates no handle, and makes no `read` fail as
`:changed`. These are the details and the exceptions.

- **Only the last try counts.** An unsaved file remembers its last failed sync, and until its next
  sync, its last failed replace. An earlier one that turns up on a copy of the card counts as
  another machine's edit. Any failed save that turns up on a copy after my machine has found some
  other edit does make `read` fail as `:changed`.
- **After a replace,** `wake` reports the target as updated and the source as removed. If I've
  written to the target since, my version becomes a conflict's copy, and if to the source, that
  comes back as a new file. If another machine has edited or removed the target since, the unsaved
  writes of both files are kept in the same way, and so are the source's if it has saved that again.
- **After a sync and then a discard,** the file has that sync's contents once the machine catches
  up. If I've written to it since, my version replaces them, but needs room for the whole file. If
  it was new, it comes back with no notice, and its handles work again. A new file that I've given
  its name meanwhile becomes a conflict's copy.
- **If it failed between its two headers,** it has only one, so a bad block there undoes it, whole,
  for `mount` and `salvage` alike. The next save, or the next `sync` by a machine that has seen it,
  writes the other. That is the only time that a `sync` with nothing unsaved goes to the card.

### A damaged card
- `mount` and `wake` make up for one bad header block, and refuse any other damage to the
  bookkeeping. `salvage` makes up for a header block that can't be read, too. For `mount` and
  `salvage`, a header that describes more blocks than the card has is damaged.
- `salvage` tries a ledger twice before it counts the region as lost, and fails as a read would if
  the card has changed meanwhile.
- Good ledgers contradict each other if they break a rule of a sound card, within one ledger or
  across several, or if they need more missing records than the lost regions had room for.
- For a salvaged read, a blank card is another card, and one whose headers have both gone bad has
  changed. A read of no bytes touches no block. A data block that the card won't read fails the read
  as `:card_failed`, and the listing doesn't foresee that. A folder is always marked as readable.
