// The files that keep each pipe's exact bytes.
import file_details
import io
import ./commands { Name }
import ./sources { Source }

// For proofs, `name` is the file's name in its folder, and `given` is all that was meant for it.
pub type LogFile {
  file: io.File,
  size: Int = 0,
  pub readonly has_failed: Bool = false,
  pub readonly name: ProofOnly<Text>,
  pub readonly given: ProofOnly<List<u8>> = proof_only([]),
}

pub type JobLogs { pub output: LogFile, pub error: LogFile }

pub fn JobLogs.of(self, source: Source) -> edit LogFile {
  if source is :output { @output } else { @error }
}

pub spec fn JobLogs.are_named(self, name: Name) -> Bool {
  @output.name == "{name}.out.log" and @error.name == "{name}.err.log"
}

pub spec fn JobLogs.are_new(self) -> Bool {
  @output.given == [] and @error.given == [] and not (@output.has_failed or @error.has_failed)
}

fn file_name(name: Name, source: Source) -> Text {
  "{name}.{if source is :output { "out" } else { "err" }}.log"
}

// Returns empty logs for each name. Fails with :busy if another run is writing one of them. Every
// log is locked before any is emptied, so a run that's refused destroys nothing.
pub fn open_all(path: Path, names: [Name]) -> List<JobLogs> {
  claim if succeeds {
    result.size == names.size
      and every job, logs in result { logs.are_named(names[job]) and logs.are_new() }
  }

  folder = io.Folder.open_or_create(path)
  var all = List<JobLogs>()
  for name in names {
    output = open_locked(folder, file_name(name, :output))
    error = open_locked(folder, file_name(name, :error))
    all.push(JobLogs { output, error })
  }

  for logs in all {
    logs.output.file.resize(0)
    logs.error.file.resize(0)
  }

  all
}

fn open_locked(folder: io.Folder, name: Str) -> LogFile {
  claim if succeeds {
    any io.Folder.open_to_write(_, path, _, _, _) returned file {
      path == result.name and file.name == result.file.name
    }
  }

  file = folder.open_to_write(name, durable: false)
  file.lock(wait: 0s)
  LogFile { file, name: proof_only(name) }
}

// Fails only once. After that it adds nothing, so the log is cut short but never has a gap.
pub fn LogFile.add(edit self, bytes: [u8]) {
  claim before io.File.add(file, added) {
    file.name == old @file.name and added == bytes and not old @has_failed
  }

  claim io.File.add.calls.size == if old @has_failed { 0 } else { 1 }
  claim fails == io.File.add failed
  claim @has_failed == (old @has_failed or fails)
  claim @given == old @given + bytes and @name == old @name and @file.name == old @file.name

  @given = proof_only(@given + bytes)
  if @has_failed { return }
  @has_failed = true
  @file.add(bytes)
  @has_failed = false
  @size += bytes.size
}

// Fails if another program has removed the file or changed its size, which no write would notice.
// A log that has failed already doesn't fail again.
pub fn LogFile.check(self) {
  if @has_failed { return }
  metadata = file_details.metadata_of(@file)
  if metadata.links == 0 { fail @file.error(:missing) }
  if metadata.size != @size { fail @file.error(:changed) }
}
