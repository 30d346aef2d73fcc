// Ana closes her laptop with files open, and lends its card to Ben.
import cardfs { Volume }
import cardfs/card { Card }
import cardfs/simulated { SimulatedCard }

fn save(edit volume: Volume, path: Str, contents: Str) {
  file = volume.create(path)
  volume.write(file, 0, contents)
  volume.close(file)
  volume.sync()
}

fn ben_borrows_the_card() {
  var ben = cardfs.mount()
  ben.append(ben.open("counts.txt"), ", 2 otters")
  ben.make_folder("north")
  ben.rename("route.txt", "north/route.txt")
  ben.remove("todo.txt")
  save(edit ben, "todo.txt", "return the card")
}

fn print_files(edit volume: Volume, folder: Str) {
  for entry in volume.list(folder) {
    if entry.kind == :folder { continue }
    path = "{folder}/{entry.name}"
    file = volume.open(path)
    Console.print("  {path}: {volume.read_all(file).utf8_lossy()}")
    volume.close(file)
  }
}

fn main() {
  var card = SimulatedCard(8 << 20)  // 32 GiB
  var ana = with Card = edit card {
    cardfs.format()
    var volume = cardfs.mount()
    save(edit volume, "counts.txt", "4 herons")
    save(edit volume, "route.txt", "bridge")
    save(edit volume, "todo.txt", "buy boots")
    volume
  }

  todo = ana.open("todo.txt")
  with Card = edit card {
    ana.append(ana.open("counts.txt"), ", 1 kingfisher")
    ana.append(ana.open("route.txt"), ", weir")
  }

  card.take_traffic()
  _ = with Card = edit card { ana.wake() }
  Console.print("Nobody touched the card, and waking took {card.take_traffic().reads} read.")

  with Card = edit card {
    ben_borrows_the_card()

    report = ana.wake()
    Console.print("After Ben's loan:")
    Console.print("  {report.regions_reloaded.with_noun("region", "regions")} reloaded")
    Console.print("  {report.blocks_relocated.with_noun("block", "blocks")} relocated")
    for notice in report.notices { Console.print("  {notice}") }
    _ = ana.read_all(todo) catch e { Console.print("  Ana's old handle on todo.txt: {e}") }

    ana.sync()
    Console.print("On the card:")
    for folder in ["", "/north"] { print_files(edit ana, folder) }
  }
}
