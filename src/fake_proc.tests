// What Linux gives for a process in /proc/PID/stat.
pub data Stat {
  pid: Int,
  session: Int,
  name: Text = "db",
  state: Text = "S",
  threads: Int = 1,
  start_time: Int = 500,
  ignored_signals: u32 = 0,
}

pub fn Stat.path(self) -> Text { "/proc/{@pid}/stat" }

pub fn Stat.bytes(self) -> List<u8> {
  concat([
    "{@pid} ({@name}) {@state} 1 {@pid} {@session} 0 -1 4194560 134 0 0 0 0 0 0 0 20 0 {@threads} ",
    "0 {@start_time} 448352256 444 18446744073709551615 1 1 1 0 0 0 0 {@ignored_signals} ",
    "0 0 0 0 17 3 0 0 0 0 0\n",
  ])
}
