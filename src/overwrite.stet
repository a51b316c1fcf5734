// The rule that `-o` never saves a drawing over a routine.
import io
import ./routine
import ./source { Source }

// Says whether saving to `out` would lose a routine: one of `sources`, even if it has a mistake, or
// any other. Fails if the file that's there can't be read, since it might be one.
pub fn would_overwrite(sources: [Source], out: Path?) -> Bool {
  // Whatever the sources are, a file is given up only after it's been read and holds no routine.
  claim if succeeds and not result and out is some(path) {
    any io.stat(path: asked) returned found {
      asked == path
        and if found?.kind is some(:file) {
          any io.read(path: opened) returned contents {
            opened == path and holds_routine(contents) returned false
          }
        }
    }
  }

  path = out else return false
  output = io.stat(path) else return false
  if sources.any(source => source.file is some(input) and input.is_same_file(output)) {
    return true
  }

  // Reading a pipe or a device could wait, or use up what's in it.
  if output.kind is not :file { return false }
  contents = io.read(path)
  if holds_routine(contents) { return true }

  // A pipe hides where an answer came from, so one with a mistake is known only by its bytes.
  not contents.trim().is_empty()
    and sources.any(source => source.file?.kind is not some(:file) and source.bytes == contents)
}

fn holds_routine(contents: [u8]) -> Bool {
  text = contents.utf8() else return false
  _ = routine.parse(text) catch _ { return false }
  not text.is_blank()
}
