import system { FakeDisk }

with Fs, Disk, FileInfo, FileControl = FakeDisk.new()

test "if the system can't tell where a stream goes, only the two names lead there" {
  io.save("out.csv", "")
  if each(true, false) { Fs.denied = ["/dev/stdout", "/dev/stderr"] }
  expect each(Stream.all).shared_kind("out.csv") is none
  expect destination_of("out.csv") == :ordinary_file
  expect destination_of("/dev/stdout") == :stdout and destination_of("/dev/fd/1") == :stdout
}

test "a path that isn't there yet is an ordinary file, unless it's named like a stream" {
  expect destination_of("new.csv") == :ordinary_file
  expect destination_of("/dev/stderr") == :other and destination_of("/dev/fd/7") == :other
}
