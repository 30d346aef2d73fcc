# Notes

## Open questions about the spec
- **Can the real slot tell that the card has been out?** If the laptop is closed in the middle of a
  call, rules 1, 3 and 6 hold only if it can, so card.stet requires that. The library can't find out
  for itself, since the loan may come between any check and the next write. The alternative is for
  the program to keep the machine awake during each call.
- **What is the program's unsaved work?** Here it is new files and file contents. Making a folder,
  renaming and removing are saved before the call returns, so a merge never undoes one.
- **What if the other machine removed a file that has unsaved writes here?** The spec only covers
  two edits. The unsaved version comes back as a new file, since losing it would be worse.
- **What if the unsaved blocks no longer fit?** They stay in memory, and saving fails as full until
  room is made. The next `wake` or `sync` then finds them homes. Files that do fit are still
  saved, in no promised order, so one may take the room that another needed to be overwritten.
- **How much damage should a card survive?** Only one bad header block is made up for. A flipped bit
  in a file is returned as data, and one in a ledger makes the whole card `:damaged`, with no repair.
  Bookkeeping that's forged with the right checksums can make `sync` panic, as when an edited file
  turns into a folder. The alternative is checksums on data and a way to salvage, in a new format.

## Rules that must always hold
1. My laptop never writes over what my colleague saved, even if nobody told it that the card was out.
2. If we both changed a file, both versions survive whole, under different names.
3. My open file stays the same file. It follows a move, and never turns into another file that took
   its name or its record.
4. My unsaved writes survive the loan, even if their space on the card was taken.
5. An untouched card is ready after one read, and a changed one costs only the regions that changed.
6. A card that is pulled in the middle of a save has each file as it was before or after, never a mix.

## Other rules
- In a conflict, the version on the card keeps the name. This machine's becomes `name (conflict N).ext`
  in the same folder, with the first free N, and this machine's handles follow it.
- Any two edits of one file conflict, even if they touch different bytes or give the same contents.
  A move on one machine and an edit on the other don't.
- If two of this machine's files want the same new name, either may get it.
- A sync that failed but reached the card isn't a conflict. Only a file's last try is remembered, so
  an earlier one that turns up on a copy of the card counts as another machine's edit.
- A save that was cut between its two headers has only one until the next save, so a bad block there
  undoes it.
- If the folder of an unsaved file has been removed, the file goes to the top folder.
- A handle whose file was removed with no unsaved writes fails as gone. Removing a file on this
  machine discards its unsaved writes too.
- Another card, or this one formatted again, is refused as the wrong card. Unsaved files can still be
  read, and are saved when the right card is back.
- `format` may fail once as `:card_failed` on a card that has just been put in.
- A block-for-block copy of a card counts as the same card, and its differences as another machine's edits.
- `rename` never replaces anything, and `remove` only takes a folder that's empty.
- Names are 1 to 255 bytes of UTF-8, compared exactly. They can't be `.` or `..`, or contain `/` or NUL.
- A card has 10 to 2^32 blocks, and a record for every 8 of them, or at least 8 for each region. Each
  file or folder takes one record. A file can't be larger than the card, even if it's mostly gaps.
