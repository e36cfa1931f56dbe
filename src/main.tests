// Runs the real main on a simulated machine. The tests in commands/ do that for each subject.
import server/scenarios { CommandResult, run_command }
import ./commands/files { File }

pub fn with_tool(scene: fn()) { scenarios.run(main, autostart: false, scene) }

// Runs one command on a machine that has just these files.
pub fn run_with(given: [File], arguments: Str) -> CommandResult {
  var found = CommandResult {}
  with_tool(() => {
    for file in given { file.write() }
    found = run_command(arguments)
  })

  found
}

test "a command and a file are needed" with scenarios {
  with_tool(() => {
    expect run_command(each("", "list", "show a")).exit_code == 2
    expect run_command("--help").stdout.contains("usage")
  })
}
