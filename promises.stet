// The terms of the volume's claims.

part of cardfs

// Whether each handle that's still open has the file that it had. If that file had unsaved writes,
// the handle may instead have a file that this machine has made since.
spec fn Volume.keeps_handles_of(self, before: Volume) -> Bool {
  @tags.follows(before.tags) and every handle, was in before.open_files {
    if @open_files.get(handle) is some(now) and now.id != was.id {
      before.drafts.has(was.id) and @tags.has_made(now.id) and not before.tags.has_made(now.id)
    }
  }
}

spec fn Volume.has_same_handles(self, before: Volume) -> Bool {
  every handle: Handle { @open_files.has(handle) == before.open_files.has(handle) }
}
