import system { FakeDisk }

with Fs, Disk, FileInfo, FileControl = FakeDisk.new()

test "if the system can't tell where a stream goes, only the two names lead there" {
  io.save("out.csv", "")
  if each(true, false) { Fs.denied = ["/dev/stdout", "/dev/stderr"] }
  expect each(Stream.all).shared_kind("out.csv") is none
  expect not is_stdout("out.csv")
  expect is_stdout("/dev/stdout") and is_stdout("/dev/fd/1")
}
