// A short episode that's known to be good. A worker that has failed is given a copy of it, to tell
// a bad episode from a worker that can't do any.
import io
import ./folders { CopyName }

// A file's name has up to 255 bytes, of which ".canary-" and a worker's name may take 72.
const max_ending_bytes = 183

pub type Canary { pub readonly contents: List<u8>, ending: Text }

// `given_as` is the file's path as the operator wrote it.
pub fn Canary.read(file: Path, given_as: Str) -> Canary {
  // Reading a pipe or a device might never end.
  if io.stat(file)?.kind is some(kind) and kind is not :file | :folder {
    fail io.error(file, :not_file)
  }

  Canary { contents: io.read(file), ending: ending_of(given_as) }
}

pub fn Canary.copy_name(self, worker: Str) -> CopyName { ".canary-{worker}{@ending}" }

// A worker may go by the ending to choose its decoder.
fn ending_of(path: Str) -> Text {
  (_, some(extension)) = path.cut_last('.') else return ""
  ending = ".{extension}"
  if ending.has('/') or ending.size > max_ending_bytes or not folders.is_one_line(ending) {
    return ""
  }

  ending
}

expect ending_of(each("tone.wav", "../v1.2/tone.old.wav", ".wav")) == ".wav"
expect ending_of(each("tone", "./tone", "v1.2/tone", "tone.two\nlines")) == ""
expect ending_of("tone." + "w".repeat(182)).size == 183
expect ending_of("tone." + "w".repeat(183)) == ""
