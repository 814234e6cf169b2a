// This folder has the owner's own cases, by subject, with all that the command prints for each.
import server/scenarios { CommandResult, run_command }
import ../main

pub fn check_command(input: Str, expected: CommandResult) {
  scenarios.run(main.main, autostart: false, () => {
    expect run_command("", input: input) == expected
  })
}

// Passes the input as a named file, and not on standard input.
pub fn check_file(input: Str, expected: CommandResult) {
  scenarios.run(main.main, autostart: false, files: [("store.json", input)], () => {
    expect run_command("store.json") == expected
  })
}
