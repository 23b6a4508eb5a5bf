// The files that keep each pipe's exact bytes.
import io
import ./commands { Name }
import ./streams { Source }

pub type LogFile { file: io.File, pub readonly has_failed: Bool = false }

pub type JobLogs { pub output: LogFile, pub error: LogFile }

fn file_name(name: Name, source: Source) -> Text {
  "{name}.{if source is :output { "out" } else { "err" }}.log"
}

// Returns empty logs for each name. Fails with :busy if another run is writing one of them. Every
// log is locked before any is emptied, so a run that's refused destroys nothing.
pub fn open_all(path: Path, names: [Name]) -> List<JobLogs> {
  folder = io.Folder.open_or_create(path)
  var all = List<JobLogs>()
  for name in names {
    output = open_locked(folder, file_name(name, :output))
    error = open_locked(folder, file_name(name, :error))
    all.push(JobLogs { output, error })
  }

  for logs in all {
    logs.output.file.resize(0)
    logs.error.file.resize(0)
  }

  all
}

fn open_locked(folder: io.Folder, name: Str) -> LogFile {
  file = folder.open_to_write(name, durable: false)
  file.lock(wait: 0s)
  LogFile { file }
}

// Fails only once. After that it adds nothing, so the log is cut short but never has a gap.
pub fn LogFile.add(edit self, bytes: [u8]) {
  claim before io.File.add(_, added) { added == bytes and not old @has_failed }
  claim io.File.add.calls.size == if old @has_failed { 0 } else { 1 }
  claim fails == io.File.add failed
  claim @has_failed == (old @has_failed or fails)

  if @has_failed { return }
  @has_failed = true
  @file.add(bytes)
  @has_failed = false
}
