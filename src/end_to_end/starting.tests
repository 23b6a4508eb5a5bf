// Mistakes in the command line, and commands that can't start.
import server/scenarios { CommandResult, read_file, run_command }
import ./machine { script, with_tool }

with scenarios

test "commands with no name are named after their programs" {
  with_tool(() => {
    script("PORT=80 /bin/echo one", [:stdout("one\n")])
    script("sleep 0.7", [:sleep(700ms)])
    script("sleep 1.4", [:sleep(1.4s)])

    // Without the --, the simulator would take the first command for a variable of braid's own.
    expect run_command("-- 'PORT=80 /bin/echo one' 'sleep 0.7' 'sleep 1.4'").stdout
      == "echo    | one\necho    * exited with 0\nsleep   * exited with 0\nsleep-2 * exited with 0\n"
  })
}

test "mistakes are reported before anything starts" {
  with_tool(() => {
    expect run_command("").exit_code == 2
    expect run_command("--wait 0s a").exit_code == 2
    expect run_command("'a: x' 'a: y'")
      == CommandResult { exit_code: 2, stderr: "braid: two commands are named a\n" }
    expect Exec.calls == []
  })
}

test "a command that can't start is reported, and the others run" {
  with_tool(() => {
    Exec.only_scripts = true
    script("b", [:stdout("hi\n")])
    result = run_command("a b")
    expect result.exit_code == 1
    expect result.stdout.starts_with("a * couldn't start: ") and result.stdout.contains("b | hi\n")
  })
}

test "an unknown name after --pipes is refused before any log is touched" {
  with_tool(() => {
    script("hello", [:stdout("hello\n")])
    expect run_command("'web: hello'").exit_code == 0
    expect run_command("{each("--tty", "")} --pipes wbe 'web: hello'")
      == CommandResult { exit_code: 2, stderr: "braid: --pipes: no command is named wbe\n" }
    expect read_file("braid-logs/web.out.log") == "hello\n"
  })
}

test "a command whose terminals can't be had couldn't start, and the others run" {
  with_tool(() => {
    script("a", [:stdout("never\n")])
    script("b", [:stdout("hi\n")])
    Exec.open_terminal.answer_next(:failed(:denied))
    expect run_command("--tty --pipes b a b") == CommandResult {
      exit_code: 1,
      stdout: "a * couldn't start: access is denied\nb | hi\nb * exited with 0\n",
    }
  })
}
