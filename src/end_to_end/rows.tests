// How lines are labeled and shown.
import server/scenarios { CommandResult, read_file, run_command, start_command, wait }
import /src/helpers { escaped }
import ./machine { script, with_tool }

with scenarios

test "half lines from two commands aren't mixed, and the logs are exact" {
  with_tool(() => {
    script("one", [:stdout("\u{1b}[1mhel"), :sleep(100ms), :stdout("lo\r\n")])
    script("two", [:sleep(50ms), :stderr("wor"), :sleep(100ms), :stderr("ld\n")], code: 7)
    expect run_command("'a: one' two") == CommandResult {
      exit_code: 1,
      stdout: "a   | hello\na   * exited with 0\ntwo ! world\ntwo * exited with 7\n",
    }

    expect read_file("braid-logs/a.out.log") == "\u{1b}[1mhello\r\n"
    expect read_file("braid-logs/a.err.log") == ""
    expect read_file("braid-logs/two.err.log") == "world\n"
  })
}

test "an unfinished line appears while its command is still running" {
  with_tool(() => {
    script("a", [:stdout("Working"), :sleep(1m), :stdout(" done\n")])
    process = start_command("--wait 2s a")
    wait(1s)
    expect process.stdout() == ""
    wait(2s)
    expect process.stdout() == "a ~ Working\n"
    expect process.wait_for_exit(2m) == 0
    expect process.stdout() == "a ~ Working\na | Working done\na * exited with 0\n"
  })
}

test "a live line is shown, and then finished, while its command is silent" {
  with_tool(() => {
    redraw = "\u{1b}[2A\u{1b}[2KTWO\r\u{1b}[2B"
    script("a", [:stdout("one\ntwo\nthree\n"), :sleep(700ms), :stdout(redraw), :sleep(4.3s)])
    script("b", [:sleep(1.6s), :stdout("early\n"), :sleep(2.4s), :stdout("late\n")])
    expect run_command("a b").stdout
      == "a | one\na | two\na | three\na ~ TWO\nb | early\na | TWO\nb | late\n"
        + "b * exited with 0\na * exited with 0\n"
  })
}

test "a quiet command is heard in the middle of a flood" {
  with_tool(() => {
    flood = "{"x".repeat(99)}\n".repeat(3000)
    script("loud", [:stdout(flood)])
    script("shy", [:stdout("hello\n")])
    result = run_command("--logs here loud shy")
    expect result.stdout.find_bytes("shy  | hello\n") is some(at) and at < 100_000
    expect result.stdout.count("loud | x") == 3000
    expect read_file("here/loud.out.log") == flood
  })
}

test "each kind of redraw leaves only its last text" {
  drawn = "10%\r50%\r100%\nDownloading\rDone\nwait |\u{8}/\u{8}-\ngot \u{1b}710%\u{1b}820%\n"
    + escaped("\u{1b}]0;title\u{7}^?25lplain\nleft^40Gright\n")
  with_tool(() => {
    script("a", [:stdout(drawn)])
    expect run_command("--wait 5s a").stdout
      == "a | 100%\na | Done\na | wait -\na | got 20%\na | plain\na | left right\n"
        + "a * exited with 0\n"
  })
}

test "a color lasts on its own pipe, and reaches no other" {
  with_tool(() => {
    red = escaped("^31mred\n")
    script("a", [:stdout(red), :sleep(700ms), :stderr("error\n"), :sleep(1.4s), :stdout("still\n")])
    script("b", [:sleep(1.4s), :stdout("plain\n")])
    expect run_command("--color always a b").stdout
      == escaped("^0;36ma |^0m ^0;31mred^0m\n^0;36ma !^0m error\n")
        + escaped("^0;33mb |^0m plain\n^0;33mb *^0m exited with 0\n")
        + escaped("^0;36ma |^0m ^0;31mstill^0m\n^0;36ma *^0m exited with 0\n")
  })
}

test "a line that's too long is cut on the screen, and not in its log" {
  full = "x".repeat(65_536)
  with_tool(() => {
    script("a", [:stdout("{full}\n{full}xxx\n")])
    expect run_command("--wait 5s a").stdout
      == "a | {full}\na + {full}\na | xxx\na * exited with 0\n"
    expect read_file("braid-logs/a.out.log") == "{full}\n{full}xxx\n"
  })
}
