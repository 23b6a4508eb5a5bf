// That each pipe's log is exact, or else is reported.
import exec { ScriptStep }
import server/scenarios { main_host, read_file, run_command, start_command, wait }
import ./machine { script, with_tool }

with scenarios

type Job = Size where it < 3
data Write { job: Job, is_error: Bool, bytes: List<u8>, pause: u8 }
type Writes = List<Write> where it.size <= 12

test "whatever three commands write at once, each pipe's log has exactly its own bytes" (
  writes: Writes,
) {
  with_tool(() => {
    for job in 0..3 {
      var steps = List<ScriptStep>()
      for write in writes.filter(write => write.job == job) {
        text = write.bytes.utf8_lossy()
        steps.push(if write.is_error { :stderr(text) } else { :stdout(text) })
        steps.push(:sleep(100ms * (write.pause % 4)))
      }

      script("c{job}", steps)
    }

    expect run_command("c0 c1 c2").exit_code == 0
    for job in 0..3 {
      for (pipe, is_error) in [("out", false), ("err", true)] {
        own = writes.filter(write => write.job == job and write.is_error == is_error)
        expect read_file("braid-logs/c{job}.{pipe}.log")
          == own.map(write => write.bytes.utf8_lossy()).join("")
      }
    }
  })
}

test "a full disk is reported, and the screen goes on" {
  with_tool(() => {
    script("a", [:sleep(2s), :stdout("one\n"), :sleep(1s), :stdout("two\n")])
    process = start_command("a")
    wait(1s)
    main_host().edit_disk(disk => disk.free_bytes = 0)
    expect process.wait_for_exit(1m) == 3
    expect process.stdout().count("a * the log is incomplete: ") == 1
    expect process.stdout().ends_with("a | one\na | two\na * exited with 0\n")
    expect process.stderr() == "braid: a log is incomplete\n"
  })
}

type Meddling = leave | remove | empty | add_to

test "whatever is done to a log during a run, I'm told exactly if it ends up wrong" {
  meddling = each(Meddling.all)
  (path, written) = each(("braid-logs/a.out.log", "one\ntwo\n"), ("braid-logs/a.err.log", "no\n"))
  moment = each(1s, 3s, 5s)
  with_tool(() => {
    script("a", [
      :sleep(2s),
      :stdout("one\n"),
      :stderr("no\n"),
      :sleep(2s),
      :stdout("two\n"),
      :sleep(2s),
    ])
    process = start_command("a")
    wait(moment)
    main_host().edit_disk(disk => match meddling {
      :leave => {}
      :remove => _ = disk.files.swap_remove(path)
      :empty => disk.files[path] = []
      :add_to => disk.files[path].push('x')
    })

    exit_code = process.wait_for_exit(1m)
    is_exact = read_file(path) == written
    expect exit_code == if is_exact { 0 } else { 3 }
    expect process.stdout().count("a * the log is incomplete: ") == if is_exact { 0 } else { 1 }
  })
}

test "whatever fails, no row is mixed, and success means that the logs are exact" {
  with_tool(() => {
    script("a", [:stdout("aa"), :sleep(50ms), :stdout("a\n a\n"), :stderr("aaaa")])
    script("b", [:stdout("bb"), :sleep(300ms), :stdout("b\n")])
    result = simulate(except: [:power_loss], () => run_command("a b"))
    for row in result.stdout.lines() {
      expect row[2] == '*' or row[3..].replace(row[..1], "").is_blank()
    }

    for (path, written) in [("a.out", "aaa\n a\n"), ("a.err", "aaaa"), ("b.out", "bbb\n")] {
      kept = read_file("braid-logs/{path}.log") else ""
      expect if result.exit_code == 0 { kept == written } else { written.starts_with(kept) }
    }
  })
}

test "two runs at once can't share a log" {
  with_tool(() => {
    script("a", [:stdout("mine\n"), :sleep(1m)])
    first = start_command("a")
    wait(1s)
    second = run_command("a")
    expect second.exit_code == 2 and second.stderr.contains("pass --logs")
    expect first.wait_for_exit(2m) == 0
    expect read_file("braid-logs/a.out.log") == "mine\n"
  })
}
