// Reads a routine's bytes, and remembers where they came from.
import cli
import io

// `name` is as it was typed. `file` is the file or named pipe that was read, if that's known.
pub data Source { name: Text, bytes: List<u8>, file: io.Stat? = none }

// Reads standard input if there's no file.
pub fn read_source(file: cli.File?) -> Source {
  if file is some(named) {
    path = named.path()
    return Source { name: named.text(), bytes: io.reader(path).read_all(), file: io.stat(path) }
  }

  redirected = io.open_stdin() else return Source { name: "-", bytes: io.read_stdin() }
  Source { name: "-", bytes: redirected.read_all(), file: redirected.stat() }
}
