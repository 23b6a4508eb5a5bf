// braid [OPTIONS] COMMAND...
import cli
import io
import sockets
import system
import terminal
import ./commands
import ./logs
import ./recaps
import ./runner { Outcome }
import ./screen { Screen }
import ./windows

const exit_command_failed = 1
const exit_not_started = 2
const exit_output_lost = 3
const exit_pipe_closed = 141

// Runs shell commands together, and labels each line of their output. Name one as in 'web: npm
// start'. The mark after a name is | for output, ! for errors, ~ for an unfinished line, + for part
// of a very long line, and * for a note from braid.
data Options {
  commands: ShellLines,
  logs: cli.File?,             // the folder for the logs, instead of braid-logs
  wait: Wait = 200ms,          // how long to wait for the rest of a line or a stack trace
  grace: Grace = 5s,           // how long the commands get to stop before they're killed
  color: ColorChoice = :auto,  // whether to show colors
  tty: Bool,                   // give the commands terminals instead of pipes
  pipes: List<Text>,           // keep this command on pipes under --tty
  recap: recaps.Count?,        // at the end, show each failed command's last N lines again
}

type ShellLines = List<Text> where it.size > 0
type Wait = Duration where it > 0s, "has to be more than 0s"
type Grace = Duration where it >= 0s, "can't be negative"
type ColorChoice = auto | always | off

Options is cli.Cli {
  commands as "COMMAND",
  logs as "--logs FOLDER",
  color as "--color",
  pipes as "--pipes NAME",
  recap as "--recap N"
}

fn has_colors(choice: ColorChoice) -> Bool {
  match choice {
    :auto => terminal.palette(:output) is not :plain | :no_color
    :always => true
    :off => false
  }
}

fn read_jobs(options: Options) -> List<commands.Job> {
  var jobs = commands.parse(options.commands)
  commands.choose_terminals(edit jobs, options.tty, options.pipes)
  jobs
}

fn report(exit_code: u8, message: Str) -> u8 {
  io.report(exit_code, "braid: {system.unquoted_line(message)}")
}

fn exit_code(outcome: Outcome) -> u8 {
  claim if outcome.has_incomplete_log { result == 3 }

  if outcome.has_incomplete_log { return report(exit_output_lost, "a log is incomplete") }
  if outcome.screen_failure is some(failure) {
    if failure.reason is :closed { return exit_pipe_closed }
    return report(exit_output_lost, "the screen is incomplete: {failure}")
  }

  if outcome.has_failed_command { exit_command_failed } else { 0 }
}

fn main() -> u8 {
  claim every runner.run(_, _, _, _) returned outcome {
    if outcome.has_incomplete_log { result == 3 }
  }

  options = cli.read<Options>("braid") catch e { return cli.report(e) }
  jobs = read_jobs(options) catch e { return report(exit_not_started, e.message()) }
  names = jobs.map(job => job.name)
  folder: Path = if options.logs is some(chosen) { chosen.path() } else { "braid-logs" }
  log_files = logs.open_all(folder, names) catch e {
    hint = if e.reason is :busy { ". If another run is using it, pass --logs" } else { "" }
    return report(exit_not_started, "can't open a log: {e}{hint}")
  }

  display = screen.Options {
    wait: options.wait,
    has_colors: has_colors(options.color),
    window: windows.measure_for_footer(),
    recap_lines: options.recap,
  }

  outcome = runner.run(jobs, log_files, Screen.new(names, display), options.grace)

  // Shells expect a program to end by the signal that stopped it.
  if outcome.signal is some(signal) { Signals.exit_with_signal(signal) }

  // Without --recap, this run would have lost nothing, so it keeps its exit code.
  if outcome.recap_failure is some(failure) and failure.reason is not :closed {
    io.print_error("braid: the recap is incomplete: {failure}")
  }

  exit_code(outcome)
}
