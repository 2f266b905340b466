// Where the report and the outputs go, and the rules that keep them apart. An output is the plot or
// the list of wedges.
import cli
import file_changes
import file_details
import io
import system { FileKind }
import unix { Stderr }
import ./failure { Failure }
import ./listing { Listing }
import ./options { Options }

pub type Stream = stdout | stderr

pub fn Stream.print(self, text: Str) {
  match self {
    :stdout => io.write_stdout(text) catch e {
      fail if e.reason is :closed { Failure.reader_gone } else { lost(e) }
    }
    :stderr => if Stderr.write(text) is :failed(reason) {
      fail lost(io.error("/dev/stderr", reason))
    }
  }
}

fn lost(cause: io.Error) -> Failure { :output_lost("{cause.unquoted()}") }

fn Stream.stat(self) -> io.Stat? {
  match self {
    :stdout => io.stat("/dev/stdout")
    :stderr => io.stat("/dev/stderr")
  }
}

// The kind of file that an output shares with this stream. It's none if they're apart, or if the
// system can't tell. An output that can't be looked at fails later, when it's saved.
fn Stream.shared_kind(self, output: Path) -> FileKind? {
  found = (io.stat(output), @stat()) catch _ { return none }
  (some(written), some(printed)) = found else return none
  if written.is_same_file(printed) { written.kind } else { none }
}

// What an output's path leads to.
type Destination =
  | stdout         // standard output, by one of its own two names
  | stdout_pipe    // the pipe or socket that standard output goes to, by any other name
  | ordinary_file  // one that's there, or will be made
  | other          // a link, a device, another stream, or something that can't be looked at

// Names come first, since on some systems a stream's name looks like a file's, or isn't there at
// all. A file that standard output was sent to is only a file by any other name, since saving it
// could replace what was printed there.
fn destination_of(output: Path) -> Destination {
  name = output.display()
  if name is "/dev/stdout" | "/dev/fd/1" { return :stdout }
  if Stream.stdout.shared_kind(output) is some(:pipe | :socket) { return :stdout_pipe }
  if name.starts_with("/dev/std") or name.starts_with("/dev/fd/") { return :other }

  found = file_details.metadata(output, follow: false) catch _ { return :other }
  if found is none or found?.kind == :file { :ordinary_file } else { :other }
}

fn takes_stdout(output: cli.File?) -> Bool {
  output is some(file) and destination_of(file.path()) is :stdout | :stdout_pipe
}

fn refuse_overwrite(output: cli.File?, other: cli.File?) {
  (some(written), some(kept)) = (output, other) else return
  is_same = io.is_same_file(written.path(), kept.path()) catch e {
    if e.reason is not (:denied | :invalid) { fail Failure.bad_input("{e.unquoted()}") }
    false  // An output that can't be reached fails when it's saved, without stopping the other.
  }

  if is_same or (takes_stdout(written) and takes_stdout(kept)) {
    fail Failure.bad_input("writing {written.text()} would overwrite {kept.text()}")
  }
}

fn refuse_report_overwrite(output: cli.File?, stream: Stream) {
  if output is some(written) and stream.shared_kind(written.path()) == :file {
    fail Failure.bad_input("writing {written.text()} would overwrite the report")
  }
}

// Refuses an output that would overwrite an input or the other output.
pub fn refuse_overwrites(options: Options) {
  refuse_overwrite(options.plot, options.fractures)
  refuse_overwrite(options.plot, options.walls)
  refuse_overwrite(options.plot, options.sets)
  refuse_overwrite(options.wedges, options.fractures)
  refuse_overwrite(options.wedges, options.walls)
  refuse_overwrite(options.wedges, options.sets)
  refuse_overwrite(options.wedges, options.plot)
}

// An output that goes to standard output has it to itself, so the report moves aside. It fails if
// an output would still overwrite the report.
pub fn report_stream(options: Options) -> Stream {
  is_taken = takes_stdout(options.plot) or takes_stdout(options.wedges)
  stream: Stream = if is_taken { :stderr } else { :stdout }
  refuse_report_overwrite(options.plot, stream)
  refuse_report_overwrite(options.wedges, stream)
  stream
}

const write_size = 64 * 1024

// Like `io.with_stdout`, but it fails if the reader has gone, where that would end the program.
fn with_stdout(fill: fn(fn([u8]) fails io.Error) fails io.Error) {
  var waiting = List<u8>()
  fill(piece => {
    waiting.extend(piece)
    if waiting.size >= write_size {
      io.write_stdout(waiting)
      waiting.clear()
    }
  })

  io.write_stdout(waiting)
}

pub fn save(path: Path, fill: fn(fn([u8]) fails io.Error) fails io.Error) {
  {
    if destination_of(path) == :stdout { with_stdout(fill) } else { io.save_or_print(path, fill) }
  } catch e {
    fail lost(e)
  }
}

// Only an ordinary file can be written while the other cores work.
pub fn save_listing(path: Path, wedges: Listing) {
  if destination_of(path) != :ordinary_file { return save(path, add => wedges.stream(add)) }
  file_changes.save_by_writer(path, (edit out) => wedges.write(edit out)) catch e { fail lost(e) }
}
