import system { FakeStdout }
import ../card { Card }
import ../simulated { SimulatedCard }
import ../tests/helpers { files_on_card, names_in, save, two_machines }

const readme: [u8] = embed "../README.md"
const source: [u8] = embed "safe_save.stet"

with Card = SimulatedCard(1026), Console = FakeStdout.new()

fn append_elsewhere(at: Str, text: Str) {
  var ben = cardfs.mount()
  ben.append(ben.open(at), text)
  ben.sync()
}

test "README.md shows just the code that these tests run" {
  code = source.cut_bytes("\n\n").1 else panic("a blank line follows the imports")
  expect readme.contains(concat(["```stet\n", code, "```\n"]))
}

test "a save that the card failed can be tried again, wherever it was cut" {
  var (ana, _) = two_machines()
  c = save(edit ana, "c", "C")
  Card.fail_after(each(0..10))  // This save makes ten calls.
  expect save_safely(edit ana, c, "one") fails :card_failed
  Card.stop_failing()

  save_safely(edit ana, c, "one")
  expect ana.unsaved_files().is_empty() and files_on_card() == [("c", "one")]
}

test "a version that was kept after a refusal stays through the next save" {
  var (ana, _) = two_machines()
  c = save(edit ana, "c", "C")
  append_elsewhere("c", "1")
  save_safely(edit ana, c, "one")
  expect Console.out.utf8_lossy()
    == "c has new contents\nSomeone else has edited it, so your version is c.tmp.\n"

  save_safely(edit ana, ana.open("c"), "two")
  expect ana.unsaved_files().is_empty() and files_on_card() == [("c", "two"), ("c.tmp", "one")]
}
