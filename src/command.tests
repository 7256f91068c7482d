// Runs the real main on a simulated machine, and takes its report apart.
import server/scenarios { CommandResult, run_command, write_file }
import ./main as tool

pub fn with_tool(scene: fn()) { scenarios.run(tool.main, autostart: false, scene) }

// The two files are named old and new.
pub fn run_on(before: Str, after: Str, options: Str = "") -> CommandResult {
  write_file("old", before)
  write_file("new", after)
  run_command("{options} old new")
}

pub fn run_on_articles(before: Str, after: Str, options: Str = "") -> CommandResult {
  run_on(before, after, "--wiki {options}")
}

// A run that gives no verdict, and says just this.
pub fn refusal(message: Str) -> CommandResult {
  CommandResult { exit_code: 2, stderr: "cladediff: {message}\n" }
}

// The titles of the sections that list the species in only one drawing.
pub const only_in_old = "Species only in the old drawing"
pub const only_in_new = "Species only in the new drawing"

fn sections(report: Str) -> List<Str> { report.split_text("\n\n") }

fn has_title(section: Str, title: Str) -> Bool { section.starts_with("{title} (") }

// The lines of the sections with this title, without their indent.
pub fn listed_under(outcome: CommandResult, title: Str) -> List<Text> {
  sections(outcome.stdout)
    .filter(section => has_title(section, title))
    .flat_map(section => section.lines()[1..].map(line => "{line.trim()}"))
}

pub fn without_sections(outcome: CommandResult, titles: [Str]) -> CommandResult {
  kept =
    sections(outcome.stdout).filter(section => not titles.any(title => has_title(section, title)))
  CommandResult { ..outcome, stdout: kept.join("\n\n") }
}
