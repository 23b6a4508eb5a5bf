// What's shown when the screen is a terminal, or has colors.
import extra/tui
import server/scenarios { run_command, start_command, wait }
import ./machine { script, with_tool }

with scenarios

// What a person would see on the terminal.
fn visible(process: scenarios.HostProcess) -> Text {
  var pane = tui.Pane.new(80, 24, 0)
  _ = pane.push(process.terminal_output().replace("\n", "\r\n"))
  pane.frame(0).text().lines().map(row => "{row.trim_end()}").join("\n").trim_end()
}

test "on a terminal, progress is redrawn in place below the finished lines" {
  with_tool(() => {
    script("a", [:stdout("10%"), :sleep(2s), :stdout("\r50%"), :sleep(2s), :stdout("\rdone\n")])
    script("b", [:stderr("[=  ]"), :sleep(2s), :stdout("news\n"), :sleep(4s)])
    process = start_command("a b", has_terminal: true)
    wait(1s)
    expect visible(process) == "a ~ 10%\nb ~ [=  ]"
    wait(2s)
    expect visible(process) == "b | news\na ~ 50%\nb ~ [=  ]"
    expect process.wait_for_exit(1m) == 0
    expect visible(process) == "b | news\na | done\na * exited with 0\nb ~ [=  ]\nb * exited with 0"
    expect process.terminal_output().contains("\u{1b}[0;36ma |")
  })
}

test "a resize lays out the unfinished lines again, though no command speaks" {
  with_tool(() => {
    script("a", [:stdout("abcdefghij"), :sleep(1m)])
    process = start_command("a", has_terminal: true)
    wait(1s)
    expect visible(process) == "a ~ abcdefghij"
    process.resize(10, 24)
    wait(1s)
    expect visible(process) == "a ~ abcdef\na ~ ghij"
    expect process.wait_for_exit(2m) == 0
  })
}

test "--color overrides what the screen is" {
  with_tool(() => {
    script("a", [:stdout("\u{1b}[31mred\n")])
    expect run_command("--color always a").stdout.contains("\u{1b}[0;31mred\u{1b}[0m\n")
    expect not run_command("--color off a", has_terminal: true).stdout.contains("\u{1b}")
  })
}
