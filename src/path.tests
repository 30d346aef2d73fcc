test "a path is split into names" {
  expect split(each("", "/")).is_empty()
  expect split(each("site/log.txt", "/site/log.txt")) == ["site", "log.txt"]
  expect split("n".repeat(255)).size == 1
}

test "a path with a bad name is refused" {
  expect split(each("a//b", "a/", "//", "a/../b", ".", "a\u{0}")) fails :bad_path
  expect split("n".repeat(256)) fails :bad_path
}
