// Everything that a call can fail with.

pub table Error  | message: Str {
  card_failed    | "the card is missing or didn't answer"
  not_formatted  | "the card has no file system"
  damaged        | "the card's bookkeeping is damaged"
  wrong_card     | "this is another card, or it has been formatted again"
  bad_geometry   | "the card is too small or too large for that many regions"
  full           | "the card is full"
  too_many_files | "the card has no record left for another file or folder"
  too_large      | "a file can't be larger than the card, or an answer than the call's limit"
  bad_path       | "a path is names of 1 to 255 bytes joined by /, and none can be . or .."
  not_found      | "there's no such file or folder"
  exists         | "that name is taken"
  not_a_folder   | "that's a file, and not a folder"
  not_a_file     | "that's a folder, and not a file"
  not_empty      | "the folder isn't empty"
  into_itself    | "a folder can't be moved into itself"
  changed        | "the card has changed, and wake has yet to report how"
  gone           | "the open file has been removed"
  closed         | "the handle is closed, or belongs to another volume"
  same_file      | "a file can't be replaced with itself"
  outdated       | "another machine has edited the file since this handle was opened"
}

Error is Shown {
  fn text(self) -> Text { @message }
}
