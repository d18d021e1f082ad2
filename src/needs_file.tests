// Writes a test's needs file, and runs commands with it.
import json
import server/scenarios { CommandResult, run_command, write_file }
import ./steps { Step }

// Returns one application, as JSON. Its needs have spaces between them.
pub fn entry(
  name: Str,
  needs: Str,
  steps: List<Step>? = none,
  recovery: List<Step>? = none,
  method: Str? = none,
) -> Text {
  var object = json.object().text("name", name).put("needs", needs.words().map(need => Text(need)))
  if steps is some(given) {
    object = object.put("steps", given.map(step => step.title()))
  }

  if recovery is some(given) {
    object = object.put("recovery", given.map(step => step.title()))
  }

  if method is some(title) { object = object.text("method", title) }
  object.finish()
}

pub fn write_needs(entries: [Text]) {
  write_file("needs.json", "\{\"applications\": [{entries.join(", ")}]}")
}

// Runs a command, such as "check" or "judge --brief", on the share for these applications.
pub fn run_for(command: Str, entries: [Text]) -> CommandResult {
  write_needs(entries)
  run_command("{command} share --needs needs.json")
}
