import system { FakeDisk }

with Fs, Disk, FileInfo, FileControl = FakeDisk.new()

test "a log holds exactly what was added, and nothing of an earlier run" (chunks: List<List<u8>>) {
  Fs.files["logs/a.out.log"] = copy "an earlier run".bytes
  var all = open_all("logs", ["a"]), expected = List<u8>()
  for chunk in chunks {
    all[0].output.add(chunk)
    expected.extend(chunk)
  }

  expect Fs.files["logs/a.out.log"] == expected
  expect Fs.files["logs/a.err.log"] == []
}

test "a second run is refused, and empties nothing" {
  Fs.files["logs/b.out.log"] = copy "kept".bytes
  var all = open_all("logs", ["a"])
  all[0].error.add("mine")
  expect open_all("logs", ["b", "a"]) fails io.Error { reason: :busy, .. }
  expect Fs.files["logs/b.out.log"] == "kept".bytes
  expect Fs.files["logs/a.err.log"] == "mine".bytes
  expect not all[0].error.has_failed
}

test "a log has no gap after a full disk" {
  var all = open_all("logs", ["a"])
  all[0].output.add("one")
  Fs.free_bytes = 0
  expect all[0].output.add("x".repeat(10_000)) fails io.Error { reason: :full, .. }
  Fs.free_bytes = 1_000_000
  all[0].output.add("two")
  expect all[0].output.has_failed
  expect not Fs.files["logs/a.out.log"].contains("two")
}
