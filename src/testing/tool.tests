// Runs the real main on a simulated machine.
import server/scenarios { CommandResult, run_command, write_file }
import ../main
import ./samples { after, before }

// The machine starts with the two example charts, in the files "before" and "after".
pub fn with_tool(scene: fn()) {
  scenarios.run(main.main, autostart: false, files: [("before", before), ("after", after)], scene)
}

// Compares two charts, which messages call "a" and "b".
pub fn run_compare(options: Str, first: Str, second: Str) -> CommandResult {
  write_file("a", first)
  write_file("b", second)
  run_command("compare {options} a b")
}

pub fn printed(lines: [Str]) -> Text { lines.join("\n") + "\n" }
