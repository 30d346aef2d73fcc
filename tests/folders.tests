// Making, moving and removing folders.
import ../card { Card }
import ../cardfs
import ../simulated { SimulatedCard }
import ./helpers/machines { names_in, two_machines }

with Card = SimulatedCard(66)

test "folders are made, moved and removed, and each change is on the card at once" {
  var (mine, _) = two_machines()
  for folder in ["site", "site/b", "site/a", "old"] { mine.make_folder(folder) }
  mine.rename("site", "old/site 1")
  mine.remove("old/site 1/b")

  again = cardfs.mount()
  expect names_in(again) == ["old"] and names_in(again, "/old/site 1") == ["a"]
}

test "a change that would break the tree is refused" {
  var (mine, _) = two_machines()
  for folder in ["a", "a/b", "c"] { mine.make_folder(folder) }
  expect mine.make_folder("a") fails :exists
  expect mine.make_folder("x/y") fails :not_found
  expect mine.rename("a", "c") fails :exists
  expect mine.rename("a", each("a/d", "a/b/d")) fails :into_itself
  expect mine.remove("a") fails :not_empty
  expect mine.remove("/") fails :bad_path
}

test "every record can be used, with the longest name" {
  var (mine, _) = two_machines()
  for i in 0..32 { mine.make_folder("{i}".pad_end(255)) }
  expect mine.make_folder("one more") fails :too_many_files
  expect cardfs.mount().list("").size == 32
}

test "a machine that wasn't woken keeps the other's folders, and removes nothing unawares" {
  var (mine, theirs) = two_machines()
  theirs.make_folder("theirs")
  mine.make_folder("mine")
  expect names_in(cardfs.mount()) == ["mine", "theirs"]

  expect mine.remove("theirs") fails :changed
  expect mine.wake().regions_reloaded == 1
  mine.remove("theirs")
}
