// README.md's safe save, word for word.
import cardfs { Handle, Volume }

fn save_safely(edit volume: Volume, file: Handle, text: Str) {
  for notice in volume.wake().notices { Console.print("{notice}") }
  temporary = volume.create("{volume.path_of(file)}.tmp")
  volume.write(temporary, 0, text)
  volume.replace(file, temporary) catch :outdated {
    volume.sync()
    Console.print("Someone else has edited it, so your version is {volume.path_of(temporary)}.")
  }

  volume.close(temporary)
}
