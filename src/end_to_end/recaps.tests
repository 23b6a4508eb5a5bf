// What --recap shows.
import exec { ScriptStep }
import server/scenarios { CommandResult, read_file, run_command, start_command, wait }
import /src/fake_proc { Stat }
import /src/helpers { escaped }
import ./machine { script, with_tool }
import ./traces { error_rows, long_traces }

with scenarios

test "a recap has the last lines of both pipes, after everything else" {
  with_tool(() => {
    script(
      "db",
      [
        :stdout("starting\n"),
        :sleep(500ms),
        :stdout("connecting\n"),
        :sleep(500ms),
        :stderr("refused\n"),
      ],
      code: 4,
    )
    script("web", [:sleep(2s), :stdout("up\n")])
    expect run_command("--recap 2 db web") == CommandResult {
      exit_code: 1,
      stdout: "db  | starting\ndb  | connecting\ndb  ! refused\ndb  * exited with 4\n"
        + "web | up\nweb * exited with 0\n"
        + "db  * recap: exited with 4\ndb  | connecting\ndb  ! refused\n",
    }
  })
}

test "recaps come in the commands' order, and only for those that failed or couldn't start" {
  with_tool(() => {
    script("a", [:sleep(2s), :stdout("late\n")], code: 2)
    script("b", [:sleep(1s), :stderr("a warning\n")])
    Exec.open_terminal.answer_next(:failed(:denied))
    expect run_command("--recap 100 --tty --pipes a --pipes b a b c") == CommandResult {
      exit_code: 1,
      stdout: "c * couldn't start: access is denied\nb ! a warning\nb * exited with 0\n"
        + "a | late\na * exited with 2\n"
        + "a * recap: exited with 2\na | late\nc * recap: couldn't start: access is denied\n",
    }
  })
}

test "a recap's line has the color that an earlier line set" {
  with_tool(() => {
    script("a", [:stdout("\u{1b}[31mred\n"), :sleep(500ms), :stdout("still\n")], code: 1)
    (line, note) = ("^0;36ma |^0m ^0;31m", "^0;36ma *^0m")
    expect run_command("--color always --recap 1 a").stdout
      == escaped("{line}red^0m\n{line}still^0m\n{note} exited with 1\n")
        + escaped("{note} recap: exited with 1\n{line}still^0m\n")
  })
}

test "after a stop, only a command that had failed before it has a recap" {
  with_tool(() => {
    script("a", [:stderr("broke\n")], code: 3)
    script("b", [:sleep(1s), :stdout("up\n"), :sleep(5s)])
    process = start_command("--recap 5 a b")
    wait(1.5s)
    process.signal(:term)
    expect process.wait_for_exit(1s) == 143
    expect process.stdout()
      == "a ! broke\na * exited with 3\nb | up\nb * ended by SIGTERM\n"
        + "a * recap: exited with 3\na ! broke\n"
  })
}

test "a recap that isn't of 1 to 100 lines is refused before any log is touched" {
  with_tool(() => {
    script("a", [:stdout("hello\n")])
    expect run_command("a").exit_code == 0
    result = run_command("--recap {each("0", "101", "-1", "1.5", "1e1", "all", "''")} a")
    expect result.exit_code == 2 and result.stdout == "" and result.stderr.contains("recap")
    expect read_file("braid-logs/a.out.log") == "hello\n"
  })
}

test "a recap leaves out a ~ row whose line went on, and ends with the line that didn't" {
  with_tool(() => {
    steps: List<ScriptStep> = [
      :stdout("one\ntwo\nStarting"),
      :sleep(1s),
      :stdout(" done\n"),
      :sleep(500ms),
      :stderr("no space"),
      :sleep(1s),
    ]
    script("a", steps, code: 1)
    expect run_command("--recap 3 a").stdout
      == "a | one\na | two\na ~ Starting\na | Starting done\na ~ no space\na * exited with 1\n"
        + "a * recap: exited with 1\na | two\na | Starting done\na ~ no space\n"
  })
}

// The rows of the only command's recap, without its note.
fn recap_after(steps: List<ScriptStep>, count: Int) -> Text {
  script("a", steps, code: 1)
  (_, recap) = run_command("--recap {count} a").stdout.cut_text("a * recap: exited with 1\n")
  recap else panic("it failed")
}

test "a recap that would begin inside a trace begins at its first line" {
  java = """
    Exception in thread "main" IllegalStateException: no config
        at Boom.load(Boom:9)
        at Boom.main(Boom:3)
    Caused by: IOException: no such file
        at Boom.read(Boom:14)
        at Boom.load(Boom:7)
        ... 1 more

    """
  node =
    "Error: port 3000 is taken\n    at listen (app:8:9)\n    at main (app:2:1)\n\nRuntime v22\n"
  python = """
    Traceback (most recent call last):
      File "app", line 4, in <module>
        load()
      File "app", line 2, in load
    ValueError: bad row

    """
  (count, trace) =
    each((2, java), (3, node), (3, python), (1, long_traces()[0]), (1, long_traces()[1]))

  with_tool(() => {
    expect recap_after([:stderr("starting\n{trace}")], count) == error_rows("a", trace)
  })
}

test "a recap doesn't reach back for lines that only their timing joins" {
  with_tool(() => {
    written = "Error: retrying\n    at fetch (app:5:1)\none\ntwo\nthree\nfour\n"
    expect recap_after([:stdout(written)], 3) == "a | two\na | three\na | four\n"
  })
}

test "a line that never ended comes last, even if that parts it from its trace" {
  (count, between) = each((3, "a | out\n"), (1, ""))
  with_tool(() => {
    steps: List<ScriptStep> = [
      :stderr("starting\nError\n  at f\n  at g"),
      :sleep(1s),
      :stdout("out\n"),
    ]
    expect recap_after(steps, count) == "a ! Error\na !   at f\n{between}a ~   at g\n"
  })
}
