// README.md's safe save, word for word.
import cardfs { Handle, Volume }

fn save_safely(edit volume: Volume, file: Handle, text: Str) {
  wake_and_tell(edit volume)
  temporary = create_beside(edit volume, volume.path_of(file))
  {
    volume.write(temporary, 0, text)
    volume.replace(file, temporary) catch :outdated { keep_version(edit volume, temporary) }
  } catch e {
    throw_away(edit volume, temporary) catch _ {
      Console.print("Your version is left in {volume.path_of(temporary)}.")
    }

    volume.close(temporary)
    fail e
  }

  volume.close(temporary)
}

fn wake_and_tell(edit volume: Volume) {
  for notice in volume.wake().notices { Console.print("{notice}") }
}

// Makes a file in the same folder, with a name that's free and isn't too long.
fn create_beside(edit volume: Volume, path: Str) -> Handle {
  stem = path.first_bytes((path.find_last('/') else 0) + 200)
  var name = "{stem}.tmp", number = 1
  loop {
    return volume.create(name) catch :exists {
      number += 1
      name = "{stem}.{number}.tmp"
      continue
    }
  }
}

fn keep_version(edit volume: Volume, temporary: Handle) {
  volume.sync() catch e {
    Console.print("Someone else has edited it. Your version may be {volume.path_of(temporary)}.")
    fail e
  }

  Console.print("Someone else has edited it, so your version is {volume.path_of(temporary)}.")
}

// The call that failed may have found changes, which have to be reported first.
fn throw_away(edit volume: Volume, temporary: Handle) {
  volume.discard(volume.path_of(temporary)) catch :changed {
    wake_and_tell(edit volume)
    volume.discard(volume.path_of(temporary))
  }
}
