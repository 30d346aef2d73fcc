# Notes

## Open questions about the spec
- **Should `discard` take back a sync or a replace that failed but reached the card?** It can't tell
  without the card, and the old blocks may have been reused since. Here those writes count as saved,
  so they're back once the machine catches up. The alternative is to refuse until a `wake` succeeds,
  but then it wouldn't work while my colleague has the card.
- **May README's `save_safely` leave a file behind when it can't remove it?** A failed try should
  leave none. But if the card is changed in the middle of the save and then fails, `discard` is
  refused until it's back. And a failed `sync` of a refused version may have reached the card. Here
  it prints the path in both cases. A discard by handle, which needs no `wake`, would close the
  first.

## Rules that must always hold
1. My laptop never writes over what my colleague saved, even if nobody told it that the card was out.
2. If we both changed a file, both versions survive whole, under different names.
3. My open file stays the same file. It follows a move, and never turns into another file that took
   its name or its record.
4. My unsaved writes survive the loan, even if their space on the card was taken.
5. An untouched card is ready after one read, and a changed one costs only the regions that changed.
6. A card that is pulled in the middle of a save has each file as it was before or after, never a mix.
7. Nothing that's on a card makes any call panic. If I raise a call's limit, the memory for that is
   my own concern.
8. Salvaging never writes to the card.
9. Where only bookkeeping is damaged, salvaging gives me a file's bytes as they were last saved, or
   refuses. It never gives older bytes, another file's, or zeros for lost ones.
10. Replacing never destroys what another machine saved, unless I opened that file after my laptop
    learned of it.
11. A card that is pulled during a replace has both files as they were, or the finished result.
12. Replacing loses no unsaved write but the target's.
13. Discarding never reads or writes the card.
14. Once a discard has succeeded, no later sync saves the writes that it threw away.
15. Discarding only throws away the writes of the file that I knew by that path, even if I forgot to
    wake.
16. The pieces that I read through one handle, with no `wake` between them, never mix the bytes from
    before and after another machine's edit.

## Other rules
- The slot must report a loan, as card.stet says, or else the program keeps the machine awake during
  each call. Rules 1, 3, 6, 9, 10, 11 and 16 rest on that.
- Unsaved work is new files and file contents. Making a folder, renaming, removing and replacing are
  saved before the call returns, so a merge never undoes one.
- If the other machine removed a file that has unsaved writes here, it comes back as a new file.
- A folder that has a file's record isn't that file, whatever its version. The file counts as
  removed, and the folder as something new.
- Unsaved blocks that no longer fit stay in memory, and saving fails as full until room is made. The
  next `wake` or `sync` then finds them homes. Files that do fit are still saved, in no promised
  order, so one may take the room that another needed to be overwritten.
- File contents have no checksums, so a flipped bit in a file is returned as data. Forgery needn't
  be detected.
- `mount` and `wake` make up for one bad header block, and refuse any other damage to the
  bookkeeping. `salvage` reads what's left.
- `salvage` makes up for a header block that can't be read, too. It tries a ledger twice before it
  counts the region as lost, and fails as a read would if the card has changed meanwhile. A header
  that describes more blocks than the card has is damaged, as it is for `mount`.
- Good ledgers contradict each other if they break a rule of a sound card, within one ledger or
  across several, or if they need more missing records than the lost regions had room for.
- For a salvaged read, a blank card is another card, and one whose headers have both gone bad has
  changed. A read of no bytes touches no block. A data block that the card won't read fails the read
  as `:card_failed`, and the listing doesn't foresee that. A folder is always marked as readable.
- In a conflict, the version on the card keeps the name. This machine's becomes `name (conflict
  N).ext` in the same folder, with the first free N, and this machine's handles follow it.
- Any two edits of one file conflict, even if they touch different bytes or give the same contents.
  A move on one machine and an edit on the other don't.
- If two of this machine's files want the same new name, either may get it.
- A sync that failed but reached the card isn't a conflict. Only a file's last try is remembered, so
  an earlier one that turns up on a copy of the card counts as another machine's edit. Once
  my machine has found it, only the blocks that I've written since that sync need room.
- A replace that failed but reached the card isn't a conflict either. `wake` finds it done, and
  reports the target as updated and the source as removed. If I've written to the target since, my
  version becomes a conflict's copy, and if to the source, that comes back as a new file. If another
  machine has edited or removed the target since, the unsaved writes of both files are kept in the
  same way, and so are the source's if it has saved that again. Only the last failed replace of each
  unsaved file is remembered, until its next sync.
- A discarded file whose failed sync had reached the card has that sync's contents once the machine
  catches up, and its handles aren't outdated. If I've written to it since, my version replaces them,
  with no conflict, but needs room for the whole file. If it was new, it comes back with no notice,
  and its handles work again. A new file that I've given its name meanwhile becomes a conflict's copy.
- `replace` refuses in this order: `:changed`; `:closed` or `:gone`, target first; `:same_file`;
  `:outdated`; `:full`; `:too_many_files`. A refusal changes neither file. It needs room on the card
  only for the source's unsaved blocks, and a free record only if both files are new. It may take
  room that was promised to my other unsaved files, which then wait in memory.
- Another machine sees a replace as an edit of the target and a removal of the source.
- A handle is outdated from when any call learns that another machine has edited its file, even if
  it later follows a conflict's copy. A move doesn't outdate it, nor does a conflict whose copy it
  follows, or a change of my own, including one that failed but reached the card.
- A `read` that's refused as `:changed` stays so until `wake`, with no call to the card, even for no
  bytes or if the file has since been removed. My own failed save doesn't cause that, unless it turns
  up on a copy of the card after my machine has found some other edit.
- `conflicts` pairs two files in one folder if a conflict on the first's name could give the
  second's, for any N from 1 that fits an Int. A shortened name pairs with each other file that it
  fits.
- A volume's `read_all` compares the limit with the size that it would have read, after any check of
  the card. A salvage's fails as `:too_large` before it goes to the card or looks for lost blocks.
- A save that failed between its two headers has only one, so a bad block there undoes it, whole,
  for `mount` and `salvage` alike. The next save, or the next `sync` by a machine that has seen it,
  writes the other. That is the only time that a `sync` with nothing unsaved goes to the card.
- If the folder of an unsaved file has been removed, the file goes to the top folder.
- A handle whose file was removed with no unsaved writes fails as gone. Removing a file on this
  machine discards its unsaved writes too.
- Another card, or this one formatted again, is refused as the wrong card. Unsaved files can still be
  read, and are saved when the right card is back.
- `format` may fail once as `:card_failed` on a card that has just been put in.
- A block-for-block copy of a card counts as the same card, and its differences as another machine's
  edits.
- `rename` never replaces anything, and `remove` only takes a folder that's empty.
- Names are 1 to 255 bytes of UTF-8, compared exactly. They can't be `.` or `..`, or contain `/` or
  NUL.
- A card has 10 to 2^32 blocks, and a record for every 8 of them, or at least 8 for each region. Each
  file or folder takes one record. A file can't be larger than the card, even if it's mostly gaps.
