import system { FakeStdout }
import ../card { Card }
import ../simulated { SimulatedCard }
import ../tests/helpers/lending { LendingSlot, Loan }
import ../tests/helpers/machines { append_elsewhere, files_on_card, names_in, save, two_machines }

const readme: [u8] = embed "../README.md"
const source: [u8] = embed "safe_save.stet"

with Card = SimulatedCard(1026), Console = FakeStdout.new()

test "README.md shows just the code that these tests run" {
  code = source.cut_bytes("\n\n").1 else panic("a blank line follows the imports")
  expect readme.contains(concat(["```stet\n", code, "```\n"]))
}

test "a save that the card failed can be tried again, wherever it was cut" {
  var (ana, _) = two_machines()
  c = save(edit ana, "c", "C")
  Card.fail_after(each(0..10))  // This save makes ten calls.
  expect save_safely(edit ana, c, "one") fails :card_failed
  Card.stop_failing()

  expect ana.unsaved_files().is_empty() and names_in(ana) == ["c"]
  save_safely(edit ana, c, "one")
  expect ana.unsaved_files().is_empty() and files_on_card() == [("c", "one")]
}

test "a version that was kept after a refusal stays through the next save" {
  var (ana, _) = two_machines()
  c = save(edit ana, "c", "C")
  append_elsewhere("c", "1")
  save_safely(edit ana, c, "one")
  expect Console.out.utf8_lossy()
    == "c has new contents\nSomeone else has edited it, so your version is c.tmp.\n"

  save_safely(edit ana, ana.open("c"), "two")
  expect ana.unsaved_files().is_empty() and files_on_card() == [("c", "two"), ("c.tmp", "one")]
}

test "my other files stay unsaved, unless the save is refused" {
  var (ana, _) = two_machines()
  c = save(edit ana, "c", "C")
  ana.append(save(edit ana, "other", "O"), "x")
  is_refused = each(true, false)
  if is_refused { append_elsewhere("c", "1") }

  save_safely(edit ana, c, "one")
  if is_refused {
    expect files_on_card() == [("c", "C1"), ("c.tmp", "one"), ("other", "Ox")]
  } else {
    expect ana.unsaved_files() == ["other"] and files_on_card() == [("c", "one"), ("other", "O")]
  }
}

test "a refused version that the card fails to keep is only left if it reached the card" {
  var (ana, _) = two_machines()
  c = save(edit ana, "c", "C")
  append_elsewhere("c", "1")
  _ = ana.wake()
  calls = each(2..11)  // The sync makes nine calls, after two that read the header.
  Card.fail_after(calls)
  expect save_safely(edit ana, c, "one") fails :card_failed
  Card.stop_failing()

  expect Console.out.utf8_lossy() == "Someone else has edited it. Your version may be c.tmp.\n"
  ana.sync()
  expect files_on_card() == if calls < 7 { [("c", "C1")] } else { [("c", "C1"), ("c.tmp", "one")] }
}

test "a file in a folder can be saved, whatever the length of its name" {
  var (ana, _) = two_machines()
  folder = "é".repeat(127)
  ana.make_folder(folder)
  at = "{folder}/{"é".repeat(127)}"
  file = save(edit ana, at, "C")
  save_safely(edit ana, file, "one")
  expect files_on_card() == [(at, "one")]
}

type Calls = Int where 0 <= it <= 14
type Trouble = edited_before | too_large | cut(Calls) | lent(Lending)
type Neighbor = saved | unsaved | folder

// After this many calls, Ben edits the file or another. The card may fail some calls after that.
data Lending { calls: Calls, edits_the_file: Bool, cut: Calls? }

test "whatever goes wrong, the next save works, and leaves only the files that I was told of" (
  tries: List<Trouble>,
  neighbor: Neighbor,
  has_long_name: Bool,
) with Card = LendingSlot { card: SimulatedCard(1026) } {
  var (ana, _) = two_machines()
  name = if has_long_name { "c".repeat(251) } else { "c" }
  file = save(edit ana, name, "C")
  save(edit ana, "other", "")
  match neighbor {
    :saved => save(edit ana, "{name}.tmp", "mine")
    :unsaved => ana.append(ana.create("{name}.tmp"), "mine")
    :folder => ana.make_folder("{name}.tmp")
  }

  var kept = List<(Text, Text)>()
  if neighbor != :folder { kept.push(("{name}.tmp", "mine")) }
  for turn, trouble in tries.first_items(12) {
    var text = "try {turn}"
    match trouble {
      :edited_before => append_elsewhere(name, "1")
      :too_large => text = "x".repeat(ana.capacity())
      :cut(calls) => Card.card.fail_after(calls)
      :lent(Lending { calls, edits_the_file, cut }) => {
        edited = if edits_the_file { name[..] } else { "other" }
        Card.loan = Loan { calls, errand: :append(edited), cut }
      }
    }

    names = names_in(ana)
    Console.out.clear()
    save_safely(edit ana, file, text) catch :card_failed | :changed | :full {}
    Card.card.stop_failing()
    Card.loan = none

    // Discarding takes a wake once a change has been found, so a loan and a cut may leave a file.
    _ = ana.wake()
    may_stay = Console.out.contains("Someone else has edited it")
      or (trouble is :lent(loan) and loan.cut is not none)
    for added in names_in(ana).filter(each => not names.has(each)) {
      expect may_stay and Console.out.contains(" {added}.\n")
      kept.push((added, text))
    }
  }

  save_safely(edit ana, ana.open(name), "last")
  ana.sync()
  expect files_on_card().filter(((at, _)) => at != "other") == (kept + [(name, "last")]).sorted()
}
