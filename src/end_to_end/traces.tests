// Which lines stay together.
import exec { ScriptStep }
import server/scenarios { CommandResult, run_command }
import /src/main
import ./machine { script, with_tool }

with scenarios

const crash_reports: [Str] = [
  """
    thread 'main' panicked at app.src:1:83:
    index out of bounds: the len is 0 but the index is 1
    stack backtrace:
       0: app::main
    note: Some details are omitted
    """,
  """
    panic: runtime error: invalid memory address or nil pointer dereference
    [signal SIGSEGV: segmentation violation code=0x1 addr=0x0 pc=0x47a750]

    goroutine 1 [running]:
    main.main()
            app.src:3 +0x10
    """,
  """
    Error: ENOENT: no such file or directory, open 'nope'
        at main (app.src:1:15) \{
      errno: -2
    }
    """,
]

test "a crash report has no other command's line inside it" {
  report = crash_reports[each(0..crash_reports.size)]
  rows = report.lines().map(line => "{"app ! {line}".trim_end()}\n").join("")
  with_tool(() => {
    script("app", [:stderr("{report}\n"), :sleep(2s)], code: 2)
    script("web", [:sleep(1s), :stdout("GET /\n")])
    expect run_command("--wait 5s app web") == CommandResult {
      exit_code: 1,
      stdout: "web | GET /\nweb * exited with 0\n{rows}app * exited with 2\n",
    }
  })
}

pub fn long_traces() -> List<Text> {
  go_frames = (
    "main.walk(0x0?, \{0x48fa90?, 0x0?})\n"
      + "\texample/shop/internal/services/billing/invoices/main:2 +0x45\n"
  ).repeat(50)
  python_frame = "  File \"example/shop/billing/invoices\", line 5, in walk\n    walk(n - 1)\n"
  [
    "panic: bad node\n\ngoroutine 1 [running]:\n{go_frames}...402 frames elided...\n{go_frames}",
    "\rloading 40%Traceback (most recent call last):\n{python_frame.repeat(160)}ValueError: bad row\n",
  ]
}

pub fn error_rows(name: Str, text: Str) -> Text {
  lines = text.replace("\r", "").replace("\t", " ".repeat(8))
  lines.lines().map(line => "{"{name} ! {line}".trim_end()}\n").join("")
}

test "a trace of over 8 KiB has no other command's line inside it" {
  trace = long_traces()[each(0, 1)]
  with_tool(() => {
    script("x", [:sleep(300ms), :stderr(trace), :sleep(1s)], code: 1)
    script(
      "b",
      List.filled(50, [ScriptStep.stdout("tick\n"), :sleep(20ms)]).flat_map(steps => steps),
    )
    is_whole = run_command("x b").stdout.contains(error_rows("x", trace))
    expect is_whole
  })
}

test "a line is shown as soon as a later one turns out not to belong with it" {
  with_tool(() => {
    script("a", [:stdout("one\n"), :sleep(500ms), :stdout("two\n"), :sleep(2s)])
    script("b", [:sleep(1.5s), :stdout("between\n")])
    expect run_command("--wait 5s a b").stdout
      == "a | one\nb | between\nb * exited with 0\na | two\na * exited with 0\n"
  })
}
