// What the tests of the whole command share. They run the real main on a simulated machine.
import server/scenarios { CommandResult, run_command }
import ../main

// Runs the scene on a machine that has the driveline in t.txt, and the catalog in c.csv.
pub fn with_files(driveline: Str, catalog: Str, scene: fn()) {
  files = [("t.txt", driveline.bytes), ("c.csv", catalog.bytes)]
  scenarios.run(main.main, autostart: false, files: files, scene)
}

pub fn refusal(message: Str) -> CommandResult {
  CommandResult { exit_code: 2, stderr: "driveline: {message}\n" }
}

// The run that these options give, but with these lines for its verdict.
pub fn with_verdict(options: Str, lines: [Str]) -> CommandResult {
  usual = run_command("t.txt c.csv {options}")
  (opening, some(tables)) = usual.stdout.cut_text("\n\n") else panic("a report has tables")
  CommandResult { ..usual, stdout: "{opening.lines()[0]}\n{lines.join("\n")}\n\n{tables}" }
}
