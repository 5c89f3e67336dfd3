// A short episode that's known to be good. A worker that has failed is given a copy of it, to tell
// a bad episode from a worker that can't do any.
import io

pub type Canary { pub readonly contents: List<u8> }

pub fn Canary.read(file: Path) -> Canary {
  // Reading a pipe or a device might never end.
  if io.stat(file) is some(found) and found.kind is not :file { fail io.error(file, :not_file) }
  Canary { contents: io.read(file) }
}
