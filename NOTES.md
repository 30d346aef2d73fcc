# Notes

## Open questions about the spec
- **What is the program's unsaved work?** Here it is new files and file contents. Making a folder,
  renaming and removing are saved before the call returns, so a merge never undoes one.
- **What if the other machine removed a file that has unsaved writes here?** The spec only covers
  two edits. The unsaved version comes back as a new file, since losing it would be worse.
- **What if the unsaved blocks no longer fit?** They stay in memory, and saving fails as full until
  room is made. Files that do fit are still saved.

## Rules that must always hold
1. My laptop never writes over what my colleague saved, even if nobody told it that the card was out.
2. If we both changed a file, both versions survive whole, under different names.
3. My open file stays the same file. It follows a move, and never turns into another file that took
   its name or its record.
4. My unsaved writes survive the loan, even if their space on the card was taken.
5. An untouched card is ready after one read, and a changed one costs only the regions that changed.
6. A card that is pulled in the middle of a save has each file as it was before or after, never a mix.
