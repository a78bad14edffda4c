// What the screen shows, and what each key does.
import extra/term_ui as ui
import ./roster { Roster }

pub fn show(roster: Roster) {
  for team in roster.teams { ui.label("{team.name}: {team.members.join(", ")}") }
  ui.spacer()
  if ui.is_pressed(:char('q'), help: "quit") { ui.quit() }
  ui.key_help()
}
