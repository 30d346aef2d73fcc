import system { FakeLog, FakeStdout }

test "Ana and Ben both keep their work" {
  var stdout = FakeStdout.new()
  code = with Console = edit stdout, Log = FakeLog.new() { main() }
  expect code == 0
  expect stdout.out.utf8_lossy().trim_end() == """
    Nobody touched the card, and waking took 1 read.
    After Ben's loan:
      1 region reloaded
      2 blocks relocated
      route.txt was moved to north/route.txt
      todo.txt was removed
      counts.txt is the other machine's, and this one's is now counts (conflict 1).txt
      Ana's old handle on todo.txt: the open file has been removed
    On the card:
      /counts (conflict 1).txt: 4 herons, 1 kingfisher
      /counts.txt: 4 herons, 2 otters
      /todo.txt: return the card
      /north/route.txt: bridge, weir
    """
}
