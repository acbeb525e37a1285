// How the scenes read what the command printed, and say what they expect of it.
import server/scenarios { CommandResult }

pub fn printed(exit_code: u8, lines: [Str]) -> CommandResult {
  CommandResult { exit_code, stdout: lines.map(line => "{line}\n").join("") }
}

pub fn refused(message: Str) -> CommandResult {
  CommandResult { exit_code: 2, stderr: "chronogram: {message}\n" }
}

// Returns what follows the label on each line that has it.
pub fn labeled(outcome: CommandResult, label: Str) -> List<Text> {
  outcome.stdout.lines().filter_map(line => line.strip_prefix("  {label}: ").map(rest => copy rest))
}

pub fn matches(outcome: CommandResult) -> List<Text> {
  labeled(outcome, "match").map(line => copy line.cut(' ').0)
}
