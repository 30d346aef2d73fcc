test conflict_name {
  "log.txt", 1   => "log (conflict 1).txt"
  "a.tar.gz", 12 => "a.tar (conflict 12).gz"
  "log", 1       => "log (conflict 1)"
  ".profile", 1  => ".profile (conflict 1)"
}

test "a long name is shortened between characters" {
  long = "é".repeat(125)
  expect conflict_name("{long}.txt", 1) == "é".repeat(119) + " (conflict 1).txt"
  expect conflict_name("a.{long}", 1) == "a." + "é".repeat(120) + " (conflict 1)"
}

test "the first name that's free is chosen" {
  taken = Set.of<Text>(["log", "log (conflict 1)"])
  expect free_name("map", name => taken.has(name)) == "map"
  expect free_name("log", name => taken.has(name)) == "log (conflict 2)"
}
