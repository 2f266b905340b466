// Standard output and standard error, and whether an output leads to either.
import io
import system { FileKind }
import unix { Stderr }

pub type Stream = stdout | stderr

pub fn Stream.print(self, text: Str) {
  match self {
    :stdout => io.write_stdout(text)
    :stderr => if Stderr.write(text) is :failed(reason) { fail io.error("/dev/stderr", reason) }
  }
}

const write_size = 64 * 1024

// Like `io.with_stdout`, but it fails if the reader has gone, where that would end the program.
pub fn with_stdout(fill: fn(fn([u8]) fails io.Error) fails io.Error) {
  var waiting = List<u8>()
  fill(piece => {
    waiting.extend(piece)
    if waiting.size >= write_size {
      io.write_stdout(waiting)
      waiting.clear()
    }
  })

  io.write_stdout(waiting)
}

fn Stream.stat(self) -> io.Stat? {
  match self {
    :stdout => io.stat("/dev/stdout")
    :stderr => io.stat("/dev/stderr")
  }
}

// The kind of file that an output shares with this stream. It's none if they're apart, or if the
// system can't tell. An output that can't be looked at fails later, when it's saved.
pub fn Stream.shared_kind(self, output: Path) -> FileKind? {
  found = (io.stat(output), @stat()) catch _ { return none }
  (some(written), some(printed)) = found else return none
  if written.is_same_file(printed) { written.kind } else { none }
}

pub fn is_named_stdout(output: Path) -> Bool { output.display() is "/dev/stdout" | "/dev/fd/1" }

// Whether an output is written to standard output. By any other name than those two, an ordinary
// file doesn't count, since saving it could replace what was printed there.
pub fn is_stdout(output: Path) -> Bool {
  is_named_stdout(output) or Stream.stdout.shared_kind(output) is some(:pipe | :socket)
}
