// What a machine should see and answer, written from SPEC.md and NOTES.md. A file is just a number
// and its bytes. tests/games.tests compares the real volume with it.
import ../../card { block_size }
import ../../cardfs { Entry, Error, Notice }

// The number of the top folder, which has no item.
pub const top = 0

// A file or a folder. The edition changes whenever contents are saved, and is 0 until then.
pub data Item {
  parent: Int,
  name: Text,
  kind: cardfs.Kind,
  contents: Text = "",
  // The indexes of the blocks that aren't gaps.
  blocks: Set<Int> = Set(),
  edition: Int = 0,
}

pub data Tree { items: Map<Int, Item> = Map() }

// What's on a card, and the save that left it so.
pub data Saved { tree: Tree = Tree {}, save: Int = 0 }

// Numbers files, editions and saves, for all of the machines.
pub data Counter { last: Int = 0 }

pub fn Counter.next(edit self) -> Int {
  @last += 1
  @last
}

// A handle is given by its place in the order of opening.
pub type Step =
  | create(Text)
  | open(Text)
  | close(Size)
  | write(Size, Size, Text)
  | resize(Size, Size)
  | read(Size, Size, Size)
  | read_all(Size)
  | discard(Text)
  | make_folder(Text)
  | rename(Text, Text)
  | remove(Text)
  | replace(Size, Size)
  | wake
  | sync

pub fn Tree.path(self, number: Int) -> Text {
  item = @items[number]
  if item.parent == top { item.name } else { "{@path(item.parent)}/{item.name}" }
}

fn Tree.child(self, folder: Int, name: Str) -> Int? {
  @items.keys()
    .first_where(number => @items[number].parent == folder and @items[number].name == name)
}

pub fn Tree.has_edition(self, edition: Int) -> Bool {
  @items.any((_, item) => item.edition == edition)
}

fn Tree.is_folder(self, number: Int) -> Bool {
  number == top or @items.get(number)?.kind == :folder
}

fn Tree.find(self, at: Str) -> Int fails Error {
  var number = top
  for name in at.split('/') {
    if not @is_folder(number) { fail :not_a_folder }
    number = @child(number, name) else fail :not_found
  }

  number
}

// Returns the folder and the name for something that's to be put at a path.
fn Tree.free_place(self, at: Str) -> (Int, Text) fails Error {
  (parent, name): (Int, Text) = match at.cut_last('/') {
    (folder, some(last)) => (@find(folder), last)
    (whole, none) => (top, whole)
  }

  if not @is_folder(parent) { fail :not_a_folder }
  if @child(parent, name) is not none { fail :exists }
  (parent, name)
}

fn copy_name(name: Str, number: Int) -> Text {
  (stem, extension) = name.cut_last('.')
  ending = extension.map(text => ".{text}") else ""
  "{stem} (conflict {number}){ending}"
}

fn Tree.free_name(self, folder: Int, wanted: Str) -> Text {
  var name = copy wanted, number = 0
  while @child(folder, name) is not none {
    number += 1
    name = copy_name(wanted, number)
  }

  name
}

// No game makes a copy with a number over 20.
pub fn Tree.conflicts(self) -> List<(Text, Text)> {
  files = @items.filter((_, item) => item.kind == :file)
  var pairs = List<(Text, Text)>()
  for second, other in files {
    if not other.name.contains("conflict") { continue }
    for first, original in files {
      if original.parent != other.parent { continue }
      for number in 1..=20 {
        if copy_name(original.name, number) == other.name {
          pairs.push((@path(first), @path(second)))
        }
      }
    }
  }

  pairs.sorted_by(((original, other)) => (other[..], original[..]))
}

// Returns the path of everything in the tree, with its entry, in order.
pub fn Tree.listing(self) -> List<(Text, Entry)> {
  @items
    .map((number, item) => {
      (@path(number), Entry { name: item.name, kind: item.kind, size: item.contents.size })
    })
    .sorted_by(((at, _)) => at[..])
}

pub fn Tree.files(self) -> List<(Text, Text)> {
  files = @items.filter((_, item) => item.kind == :file)
  files.map((number, file) => (@path(number), file.contents)).sorted()
}

// The file is removed, and a new folder takes its place. That's numbered by the record that it has,
// since two copies of a card may both get it.
pub fn Tree.turn_into_folder(edit self, number: Int) {
  file = @items.swap_remove(number) else panic("the file is in the tree")
  @items[-number] = Item { parent: file.parent, name: file.name, kind: :folder }
}

// A file with unsaved writes. Its item has the edition that it was made from.
pub data Draft {
  item: Item,
  unsaved_blocks: Set<Int> = Set(),
  // The edition that a failed sync left on the card, and whether the file has been edited since.
  attempt: Int? = none,
  is_edited: Bool = false,
  // The blocks that have been written since that sync. It's none if a discarded draft made it.
  written_since: Set<Int>? = none,
  // The edition that a failed replace of it or from it left on the card, until it's edited again.
  replaced_by: Int? = none,
}

// One machine's view of the card.
pub data View {
  max_records: Int,
  max_blocks: Int,
  max_held_bytes: Size,
  seen: Saved = Saved {},
  drafts: Map<Int, Draft> = Map(),
  // The file of each handle, unless it's closed.
  handles: List<Int?> = [],
  outdated: Set<Size> = Set(),
  // The editions that its failed writes and replaces left on the card, and its failed syncs of
  // files that it then discarded.
  failed_editions: Set<Int> = Set(),
  // Those of them that are from since it last found an edit.
  recent_failures: Set<Int> = Set(),
  // The last of those syncs' editions for each file, until it's written to again.
  discarded_attempts: Map<Int, Int> = Map(),
  // Whether some unsaved blocks may be without homes. The rules don't say which.
  is_crowded: Bool = false,
  // Whether it last saw the card with a save that had been cut between its two headers.
  has_older_header: Bool = false,
  // What has been found since the last wake.
  has_news: Bool = false,
  edited: Set<Int> = Set(),
  // The handles that were open when another machine's edit of their file was found.
  overtaken: Set<Size> = Set(),
  notices: List<Notice> = [],
}

// Returns what was seen on the card, with the unsaved files laid over it.
pub fn View.tree(self) -> Tree {
  var tree = copy @seen.tree
  for number, draft in @drafts { tree.items[number] = draft.item }
  tree
}

pub fn View.unsaved_files(self) -> List<Text> {
  tree = @tree()
  @drafts.map((number, _) => tree.path(number)).sorted()
}

// The blocks that are free on the card.
pub fn View.room(self) -> Int {
  @max_blocks - @seen.tree.items.map((_, item) => Int(item.blocks.size)).sum()
}

pub fn View.spare_records(self) -> Int { @max_records - @seen.tree.items.size }

pub fn View.unsaved_blocks(self) -> Int {
  @drafts.map((_, draft) => Int(draft.unsaved_blocks.size)).sum()
}

// Whether the draft could be saved, if it were the only one.
pub fn View.has_room_for(self, draft: Draft) -> Bool {
  draft.unsaved_blocks.size <= @room() and (draft.item.edition != 0 or @spare_records() > 0)
}

// How many free blocks a write or a resize would take.
pub fn View.blocks_needed(self, step: Step) -> Int fails Error {
  var after = copy self
  if step is :write(handle, at, text) { after.draft(handle).write(at, text) }
  if step is :resize(handle, size) { after.draft(handle).resize(size) }
  after.unsaved_blocks() - @unsaved_blocks()
}

pub fn View.file_of(self, handle: Size) -> Int fails Error {
  number = @handles[handle] else fail :closed
  if not @drafts.has(number) and not @seen.tree.items.has(number) { fail :gone }
  number
}

pub fn View.item_of(self, handle: Size) -> Item fails Error {
  number = @file_of(handle)
  if @drafts.get(number) is some(draft) { draft.item } else { @seen.tree.items[number] }
}

// Takes in what's on the card, and returns how many drafts had to become new files.
//
// If several of those want one name, the rules don't say which goes first. So the next is any one
// whose handle is, by `real_path`, where the rules would put it now.
pub fn View.catch_up(
  edit self,
  card: Saved,
  edit counter: Counter,
  real_path: fn(Size) -> Text,
) -> Int {
  if card.save == @seen.save { return 0 }
  before = @tree()
  edited = card.tree.items.filter((number, item) => {
    @seen.tree.items.get(number)?.edition != item.edition
  })

  @edited.extend(edited.keys())
  @seen = card
  @has_news = true
  edited_elsewhere = edited.filter((number, item) => {
    not @failed_editions.has(item.edition) and @drafts.get(number)?.attempt != item.edition
  })

  overtaking = edited.filter((number, item) => {
    not @recent_failures.has(item.edition) and not @drafts.has(number)
  })

  if edited.any((_, item) => item.kind == :file) { @recent_failures.clear() }

  // A failed replace is found done, but a source that's back on the card keeps its unsaved writes.
  @drafts.retain((number, draft) => {
    edition = draft.replaced_by else return true
    is_back = card.tree.items.get(number) is some(item) and item.edition != edition
    is_back or not card.tree.has_edition(edition)
  })

  var displaced = List<(Int, Draft)>()
  for number, _ in before.items {
    if not @drafts.has(number) {
      if @handles.has(number) { @notice(number, before.path(number), edited.has(number)) }
    } else if @merge(number) {
      @edited.swap_remove(number)
      @notice(number, before.path(number), false)
    } else {
      displaced.push((number, @drafts.swap_remove(number) else continue))
    }
  }

  splits = displaced.size
  while not displaced.is_empty() {
    next = displaced.find_where(((number, draft)) => {
      real_path(@handles.find(number) else panic("a draft keeps a handle")) == @new_path(draft.item)
    })

    (number, draft) = displaced.remove(next else panic("a draft isn't where the rules put it"))
    @set_aside(number, draft, before.path(number), counter.next())
  }

  for handle, file in @handles {
    if file is some(number) and edited_elsewhere.has(number) { @outdated.add(handle) }
    if file is some(number) and overtaking.has(number) { @overtaken.add(handle) }
  }

  @is_crowded = @unsaved_blocks() > @room()
  splits
}

fn View.notice(edit self, number: Int, old_path: Str, is_edited: Bool) {
  tree = @tree()
  if not tree.items.has(number) { return @notices.push(:removed(old_path)) }
  at = tree.path(number)
  if at != old_path { @notices.push(:moved(old_path, at)) }
  if is_edited { @notices.push(:updated(at)) }
}

// Returns whether the draft can go on as the same file.
fn View.merge(edit self, number: Int) -> Bool {
  edit draft = @drafts[number]
  theirs = @seen.tree.items.get(number)
    else return draft.item.edition == 0
      and not @seen.tree.items.has(-number)
      and @seen.tree.is_folder(draft.item.parent)
      and @seen.tree.child(draft.item.parent, draft.item.name) is none

  draft.item.parent = theirs.parent
  draft.item.name = theirs.name
  if theirs.edition == draft.item.edition { return true }
  if theirs.edition != draft.attempt { return false }

  // The card has this machine's own save, which it took for a failure.
  if draft.is_edited {
    unsaved_blocks = draft.item.blocks.intersection(draft.written_since else draft.item.blocks)
    draft = Draft { item: Item { ..draft.item, edition: theirs.edition }, unsaved_blocks }
  } else {
    @drafts.swap_remove(number)
  }

  true
}

fn View.new_place(self, item: Item) -> (Int, Text) {
  parent = if @seen.tree.is_folder(item.parent) { item.parent } else { top }
  (parent, @tree().free_name(parent, item.name))
}

fn View.new_path(self, item: Item) -> Text {
  (parent, name) = @new_place(item)
  if parent == top { name } else { "{@seen.tree.path(parent)}/{name}" }
}

// Makes the draft a new file, and takes its handles along.
fn View.set_aside(edit self, number: Int, draft: Draft, old_path: Str, new_number: Int) {
  at = @new_path(draft.item)
  rival = @seen.tree.child(draft.item.parent, draft.item.name)
  @notices.push(
    if rival is some(theirs) {
      :kept_both(@seen.tree.path(theirs), at)
    } else {
      :rescued(old_path, at)
    }
  )

  (parent, name) = @new_place(draft.item)
  @drafts[new_number] = Draft.whole(Item { ..draft.item, parent, name, edition: 0 })
  for edit file in @handles {
    if file == number { file = new_number }
  }
}

// Whether the step asks for what the machine already has, and so does nothing at all.
pub fn View.is_idle(self, step: Step) -> Bool {
  match step {
    :resize(handle, size) => (@item_of(handle) catch _ { return false }).contents.size == size
    :sync => @drafts.is_empty() and not @has_older_header
    else => false
  }
}

// Whether the step has to check the card. It's none if that depends on the cache.
pub fn View.goes_to_card(self, step: Step) -> Bool? {
  if @is_idle(step) { return false }
  match step {
    :create(_) | :open(_) | :close(_) | :discard(_) => false
    :read(handle, _, _) if @overtaken.has(handle) => false
    :write(handle, _, _) | :resize(handle, _) | :read(handle, _, _) | :read_all(handle) => {
      number = @file_of(handle) catch _ { return false }
      if @drafts.has(number) { false } else if @saves_at_once(step) { true } else { none }
    }
    :make_folder(_) | :rename(_, _) | :remove(_) | :replace(_, _) | :wake | :sync => true
  }
}

// Whether the step changes a file that's too large to hold.
fn View.saves_at_once(self, step: Step) -> Bool {
  :write(handle, _, _) | :resize(handle, _) = step else return false
  number = @file_of(handle) catch _ { return false }
  if @drafts.has(number) { return false }
  size = @seen.tree.items[number].contents.size
  (if step is :resize(_, new_size) { min(size, new_size) } else { size }) > @max_held_bytes
}

// Takes any step but a sync, once the view has caught up, or fails as the volume should. Returns
// what the card should hold, if the step saves at once.
pub fn View.take_step(edit self, step: Step, edit counter: Counter) -> Tree? fails Error {
  tree = @tree()
  saves_at_once = @saves_at_once(step)
  var card = copy @seen.tree
  match step {
    :create(at) => {
      item = @new_item(at, :file)
      number = counter.next()
      @drafts[number] = Draft { item }
      @handles.push(number)
    }
    :open(at) => {
      number = tree.find(at)
      if tree.is_folder(number) { fail :not_a_file }
      @handles.push(number)
    }
    :close(handle) => if @handles[handle].take() is none { fail :closed }
    :write(handle, at, text) => @draft(handle).write(at, text)
    :resize(handle, size) => @draft(handle).resize(size)
    :read(handle, _, _) if @handles[handle] is not none and @overtaken.has(handle) => fail :changed
    :read(handle, _, _) | :read_all(handle) => _ = @file_of(handle)
    :discard(at) => {
      if @has_news { fail :changed }
      number = tree.find(at)
      if tree.is_folder(number) { fail :not_a_file }
      if @drafts.swap_remove(number)?.attempt is some(edition) {
        @failed_editions.add(edition)
        @recent_failures.add(edition)
        @discarded_attempts[number] = edition
      }
    }
    :make_folder(at) => card.items[counter.next()] = @new_item(at, :folder)
    :rename(from, to) => {
      if @has_news { fail :changed }
      number = tree.find(from)
      (parent, name) = tree.free_place(to)
      if to.starts_with("{from}/") { fail :into_itself }
      if edit @drafts.get(number) is some(draft) {
        draft.item = Item { ..draft.item, parent, name }
      }

      if edit card.items.get(number) is some(item) { item = Item { ..item, parent, name } }
    }
    :remove(at) => {
      if @has_news { fail :changed }
      number = tree.find(at)
      if tree.items.any((_, item) => item.parent == number) { fail :not_empty }
      @drafts.swap_remove(number)
      card.items.swap_remove(number)
    }
    :replace(target, source) => {
      @check_replace(target, source)
      (kept, removed) = (@file_of(target), @file_of(source))
      Item { parent, name, .. } = tree.items[kept]
      card.items[kept] = Item { ..tree.items[removed], parent, name, edition: counter.next() }
      card.items.swap_remove(removed)
      for number in [kept, removed] { @drafts.swap_remove(number) }
    }
    :wake => {
      @has_news = false
      @edited.clear()
      @overtaken.clear()
      @notices.clear()
      @is_crowded = @unsaved_blocks() > @room()
    }
    :sync => {}
  }

  if saves_at_once and step is :write(handle, _, _) | :resize(handle, _) {
    card.items[@file_of(handle)] = Item { ..@item_of(handle), edition: counter.next() }
    @drafts.swap_remove(@file_of(handle))
  }

  if card == @seen.tree { none } else { card }
}

fn View.check_replace(self, target: Size, source: Size) fails Error {
  if @has_news { fail :changed }
  if @file_of(target) == @file_of(source) { fail :same_file }
  if @outdated.has(target) or @outdated.has(source) { fail :outdated }
  if @drafts.get(@file_of(source)) is some(draft) and draft.unsaved_blocks.size > @room() {
    fail :full
  }

  if @item_of(target).edition == 0 and @item_of(source).edition == 0 and @spare_records() == 0 {
    fail :too_many_files
  }
}

// The step failed, but left this tree on the card.
pub fn View.note_failed_save(edit self, step: Step, tree: Tree) fails Error {
  :write(handle, _, _) | :resize(handle, _) | :replace(handle, _) = step else return
  edition = tree.items[@file_of(handle)].edition
  @failed_editions.add(edition)
  @recent_failures.add(edition)
  :replace(target, source) = step else return
  for number in [@file_of(target), @file_of(source)] {
    if edit @drafts.get(number) is some(draft) { draft.replaced_by = edition }
  }
}

fn View.new_item(self, at: Str, kind: cardfs.Kind) -> Item fails Error {
  tree = @tree()
  (parent, name) = tree.free_place(at)
  if tree.items.size >= @max_records { fail :too_many_files }
  Item { parent, name, kind }
}

fn View.draft(edit self, handle: Size) -> edit Draft fails Error {
  number = @file_of(handle)
  if not @drafts.has(number) {
    if @edited.has(number) { fail :changed }
    attempt = @discarded_attempts.swap_remove(number)
    @drafts[number] = Draft { item: @seen.tree.items[number], attempt }
  }

  @drafts[number]
}

// Returns a draft that shares no block with the card.
fn Draft.whole(item: Item) -> Draft { Draft { item, unsaved_blocks: item.blocks } }

fn Draft.write(edit self, at: Size, text: Str) {
  end = at + text.size
  @resize(max(end, @item.contents.size))
  @item.contents = @item.contents[..at] + text + @item.contents[end..]
  for index in at / block_size..end.ceil_div(block_size) {
    @item.blocks.add(index)
    @note_written(index)
  }
}

fn Draft.note_written(edit self, index: Int) {
  @unsaved_blocks.add(index)
  if edit @written_since is some(indexes) { indexes.add(index) }
}

fn Draft.resize(edit self, size: Size) {
  // To grow, a file has to clear the rest of its last block.
  last = @item.contents.size / block_size
  if size > @item.contents.size and @item.blocks.has(last) { @note_written(last) }

  @item.contents = @item.contents.first_bytes(size).pad_end(size, '\u{0}')
  @item.blocks.retain(index => index * block_size < size)
  @unsaved_blocks.retain(index => index * block_size < size)
  @is_edited = true
  @replaced_by = none
}
