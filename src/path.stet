// Names and paths. Names are compared byte for byte.

must not panic

import ./error { Error }
import ./geometry { max_name_size }

pub type Name = Text where 1 <= it.size <= max_name_size

pub fn is_name(name: Str) -> Bool {
  claim if result { 1 <= name.size <= max_name_size }

  1 <= name.size <= max_name_size
    and name != "."
    and name != ".."
    and not name.has('/')
    and not name.has(0)
}

// Returns a path's names, from the top down. It may begin with a slash, and the top folder's has
// none.
pub fn split(path: Str) -> List<Str> fails Error {
  relative = path.trim_prefix("/")
  if relative.is_empty() { return [] }
  names = relative.split('/').list()
  if not names.all(name => is_name(name)) { fail :bad_path }
  names
}
