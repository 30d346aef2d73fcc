# Notes

## Open questions about the spec
- **May `read_all` run out of memory?** Rule 7 says that nothing on a card makes a call panic, but a
  file can be larger than memory, even if it's all gaps, and running out is a panic. Here that's left
  to the caller, who can see the size and read in pieces. The alternative is a limit in `Options`.

## Rules that must always hold
1. My laptop never writes over what my colleague saved, even if nobody told it that the card was out.
2. If we both changed a file, both versions survive whole, under different names.
3. My open file stays the same file. It follows a move, and never turns into another file that took
   its name or its record.
4. My unsaved writes survive the loan, even if their space on the card was taken.
5. An untouched card is ready after one read, and a changed one costs only the regions that changed.
6. A card that is pulled in the middle of a save has each file as it was before or after, never a mix.
7. Nothing that's on a card makes any call panic.
8. Salvaging never writes to the card.
9. Where only bookkeeping is damaged, salvaging gives me a file's bytes as they were last saved, or
   refuses. It never gives older bytes, another file's, or zeros for lost ones.

## Other rules
- The slot must report a loan, as card.stet says, or else the program keeps the machine awake during
  each call. Rules 1, 3, 6 and 9 rest on that.
- Unsaved work is new files and file contents. Making a folder, renaming and removing are saved
  before the call returns, so a merge never undoes one.
- If the other machine removed a file that has unsaved writes here, it comes back as a new file.
- A folder that has a file's record isn't that file, whatever its version. The file counts as
  removed, and the folder as something new.
- Unsaved blocks that no longer fit stay in memory, and saving fails as full until room is made. The
  next `wake` or `sync` then finds them homes. Files that do fit are still saved, in no promised
  order, so one may take the room that another needed to be overwritten.
- File contents have no checksums, so a flipped bit in a file is returned as data. Forgery needn't
  be detected.
- `mount` and `wake` make up for one bad header block, and refuse any other damage to the
  bookkeeping. `salvage` reads what's left.
- `salvage` makes up for a header block that can't be read, too. It tries a ledger twice before it
  counts the region as lost, and fails as a read would if the card has changed meanwhile. A header
  that describes more blocks than the card has is damaged, as it is for `mount`.
- Good ledgers contradict each other if they break a rule of a sound card, within one ledger or
  across several, or if they need more missing records than the lost regions had room for.
- For a salvaged read, a blank card is another card, and one whose headers have both gone bad has
  changed. A read of no bytes touches no block. A data block that the card won't read fails the read
  as `:card_failed`, and the listing doesn't foresee that. A folder is always marked as readable.
- In a conflict, the version on the card keeps the name. This machine's becomes `name (conflict N).ext`
  in the same folder, with the first free N, and this machine's handles follow it.
- Any two edits of one file conflict, even if they touch different bytes or give the same contents.
  A move on one machine and an edit on the other don't.
- If two of this machine's files want the same new name, either may get it.
- A sync that failed but reached the card isn't a conflict. Only a file's last try is remembered, so
  an earlier one that turns up on a copy of the card counts as another machine's edit.
- A save that failed between its two headers has only one, so a bad block there undoes it, whole,
  for `mount` and `salvage` alike. The next save, or the next `sync` by a machine that has seen it,
  writes the other. That is the only time that a `sync` with nothing unsaved goes to the card.
- If the folder of an unsaved file has been removed, the file goes to the top folder.
- A handle whose file was removed with no unsaved writes fails as gone. Removing a file on this
  machine discards its unsaved writes too.
- Another card, or this one formatted again, is refused as the wrong card. Unsaved files can still be
  read, and are saved when the right card is back.
- `format` may fail once as `:card_failed` on a card that has just been put in.
- A block-for-block copy of a card counts as the same card, and its differences as another machine's edits.
- `rename` never replaces anything, and `remove` only takes a folder that's empty.
- Names are 1 to 255 bytes of UTF-8, compared exactly. They can't be `.` or `..`, or contain `/` or NUL.
- A card has 10 to 2^32 blocks, and a record for every 8 of them, or at least 8 for each region. Each
  file or folder takes one record. A file can't be larger than the card, even if it's mostly gaps.
