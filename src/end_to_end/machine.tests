// The tests in this folder run the real main on a simulated machine, where each command plays a
// script.
import exec { Script, ScriptStep }
import server/scenarios
import /src/main

with scenarios

// The machine's /proc lists only the processes that a test puts there.
pub fn with_tool(scene: fn()) {
  scenarios.run(main.main, autostart: false, files: [("/proc/uptime", "")], scene)
}

pub fn script(shell_line: Text, steps: List<ScriptStep>, code: Int = 0) {
  Exec.register("/bin/sh", Script { steps, code }, [shell_line])
}
