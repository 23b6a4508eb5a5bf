import system { FakeDisk }
import ./fake_proc { Stat }

with Fs, Disk, FileInfo, FileControl = FakeDisk.new()

fn add(stat: Stat) { Fs.files[stat.path()] = stat.bytes() }

test "no name that a process gives itself changes how it's read" (name: Text) {
  plain = Stat { pid: 9, session: 7 }
  expect parse(9, plain.bytes())?.session == 7
  expect parse(9, Stat { ..plain, name: "{name}) Z 1 1 1 ({name}" }.bytes())
    == parse(9, plain.bytes())
}

test "the processes of the given sessions are found, oldest first" {
  add(Stat { pid: 10, session: 7, start_time: 600 })
  add(Stat { pid: 11, session: 70 })
  add(Stat { pid: 12, session: 7, state: "Z" })
  add(Stat { pid: 100, session: 7, state: "Z", threads: 2 })
  add(Stat { pid: 99, session: 8, state: "T" })
  Fs.files["/proc/uptime"] = []
  census = find([7, 8])
  expect census.is_complete
  expect census.members.map(member => (member.pid, member.state))
    == [(12, :dead), (99, :paused), (100, :waiting), (10, :waiting)]
}

test "what can't be read isn't taken to be gone, unless it's hidden from this user" {
  expect not find([7]).is_complete
  Fs.files["/proc/10/stat"] = []
  expect not find([7]).is_complete
  Fs.denied.push("/proc/10/stat")
  expect find([7]).is_complete
}
