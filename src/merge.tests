test conflict_name {
  "log.txt", 1   => "log (conflict 1).txt"
  "a.tar.gz", 12 => "a.tar (conflict 12).gz"
  "log", 1       => "log (conflict 1)"
  ".profile", 1  => ".profile (conflict 1)"
}

test "a long name is shortened between characters" {
  long = "é".repeat(125)
  expect conflict_name("{long}.txt", 1) == "é".repeat(119) + " (conflict 1).txt"
  expect conflict_name("a.{long}", 1) == "a." + "é".repeat(120) + " (conflict 1)"
}

test "the first name that's free is chosen" {
  taken = Set.of<Text>(["log", "log (conflict 1)"])
  expect free_name("map", name => taken.has(name)) == "map"
  expect free_name("log", name => taken.has(name)) == "log (conflict 2)"
}

// Joins pieces that make marks, things that look like them, and names that have to be shortened.
fn odd_name(choices: [u8]) -> Text {
  pieces: List<Text> = [
    "a",
    "é",
    ".",
    ".txt",
    " (conflict 1)",
    " (conflict 2)",
    " (conflict 10)",
    " (conflict 01)",
    " (conflict ",
    ")",
    "x".repeat(113),
    "é".repeat(64),
    "x".repeat(227),
  ]

  name = choices.first_items(5).map(choice => pieces[choice % pieces.size]).join("")
  if name.is_empty() { "a" } else { name.first_bytes(max_name_size) }
}

test "the pairs are just those that a conflict could give" (choices: List<List<u8>>) {
  // No other number can be made of the pieces.
  numbers = [1, 2, 10]
  var names = Set<Text>()
  for name in choices.first_items(8).map(each => odd_name(each)) {
    names.add(name)
    for number in numbers { names.add(conflict_name(name, number)) }
  }

  var wanted = List<(Text, Text)>()
  for name in names {
    for other in names {
      if other != name and numbers.any(number => conflict_name(name, number) == other) {
        wanted.push((name, other))
      }
    }
  }

  listed = names.keys()
  var pairs = Set<(Text, Text)>()
  visit_conflicts(listed.map(name => name[..]), (name, other) => { pairs.add((name, other)) })
  expect pairs.keys().sorted() == wanted.sorted()
}
