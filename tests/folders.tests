// Making, moving and removing folders.
import ../card { Card }
import ../cardfs
import ../simulated { SimulatedCard }
import ./helpers/machines { names_in, two_machines }

with Card = SimulatedCard(66)

test "folders are made, moved and removed, and each change is on the card at once" {
  var (ana, _) = two_machines()
  for folder in ["site", "site/b", "site/a", "old"] { ana.make_folder(folder) }
  ana.rename("site", "old/site 1")
  ana.remove("old/site 1/b")

  again = cardfs.mount()
  expect names_in(again) == ["old"] and names_in(again, "/old/site 1") == ["a"]
}

test "a change that would break the tree is refused" {
  var (ana, _) = two_machines()
  for folder in ["a", "a/b", "c"] { ana.make_folder(folder) }
  expect ana.make_folder("a") fails :exists
  expect ana.make_folder("x/y") fails :not_found
  expect ana.rename("a", "c") fails :exists
  expect ana.rename("a", each("a/d", "a/b/d")) fails :into_itself
  expect ana.remove("a") fails :not_empty
  expect ana.remove("/") fails :bad_path
}

test "every record can be used, with the longest name" {
  var (ana, _) = two_machines()
  for i in 0..32 { ana.make_folder("{i}".pad_end(255)) }
  expect ana.make_folder("one more") fails :too_many_files
  expect cardfs.mount().list("").size == 32
}

test "a machine that wasn't woken keeps the other's folders, and removes nothing unawares" {
  var (ana, ben) = two_machines()
  ben.make_folder("theirs")
  ana.make_folder("mine")
  expect names_in(cardfs.mount()) == ["mine", "theirs"]

  expect ana.remove("theirs") fails :changed
  expect ana.wake().regions_reloaded == 1
  ana.remove("theirs")
}
