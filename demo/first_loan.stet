// README.md's first example. There the package is imported by the name that it was added under.
import cardfs
import cardfs/card { Card }
import cardfs/simulated { SimulatedCard }

fn main() {
  with Card = SimulatedCard(8 << 20) {  // 32 GiB, in blocks of 4,096 bytes
    cardfs.format()
    var ana = cardfs.mount()
    log = ana.create("log.txt")
    ana.append(log, "4 herons")
    ana.sync()
    ana.append(log, ", 1 kingfisher")  // This is unsaved when Ana closes her laptop.

    var ben = cardfs.mount()
    ben.append(ben.open("log.txt"), ", 2 otters")
    ben.sync()

    for notice in ana.wake().notices { Console.print("{notice}") }
    ana.sync()
  }
}
