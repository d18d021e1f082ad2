// These tests run `check` and `judge` with --brief on a simulated machine.
import server/scenarios { CommandResult, read_file, run_command, write_file }
import ./test_machine { crashed_run, expect_share_as_it_began, leave_file, with_share }

fn write_needs(entries: Str) { write_file("needs.json", "\{\"applications\": [{entries}]}") }

// Runs a command in an ordinary folder, which has to be left as it was.
fn expect_lines(command: Str, entries: Str, exit_code: u8, stdout: Str) {
  with_share(() => {
    write_needs(entries)
    expect run_command(command) == CommandResult { exit_code, stdout }
    expect_share_as_it_began()
  })
}

const check = "check share --needs needs.json --brief"
const judge = "judge share --needs needs.json --brief"

test "check gives each application its method, or none" with scenarios {
  set_time_limit(120s)
  entries = """
    \{"name": "Letters", "needs": ["whole_for_readers", "survives_kill", "keeps_previous"]},
    \{"name": "Case register",
     "needs": ["one_writer", "survives_kill", "saves_after_kill", "keeps_hard_links"]},
    \{"name": "Old forms viewer", "needs": ["case_insensitive"]}
    """

  lines =
    "Letters\tyes\tlink-backup\nCase register\tyes\tflock-undo-copy\nOld forms viewer\tno\t-\n"
  expect_lines(check, entries, 1, lines)
}

test "a name can't split its line, and check ignores a stated way" with scenarios {
  set_time_limit(120s)
  entries = """
    \{"name": "Forms\\tand\\nnotices", "needs": []},
    \{"name": "Notes", "needs": ["survives_kill", "keeps_hard_links"], "method": "overwrite"}
    """

  lines = "Forms\u{fffd}and\u{fffd}notices\tyes\trename\nNotes\tyes\tundo-copy\n"
  expect_lines(check, entries, 0, lines)
}

const overwrite =
  `"open the document", "empty it", "write the first half", "write the second half", "close it"`

test "judge lists the unmet needs, or says that it didn't judge" with scenarios {
  set_time_limit(120s)
  entries = """
    \{"name": "Letters", "needs": ["whole_for_readers", "survives_kill"], "method": "link-backup"},
    \{"name": "Notes",
     "needs": ["whole_for_readers", "keeps_hard_links", "survives_kill", "whole_for_readers"],
     "steps": [{overwrite}]},
    \{"name": "Maps", "needs": ["survives_kill"]},
    \{"name": "Half done", "needs": ["keeps_hard_links", "one_writer"],
     "steps": ["open the document", "empty it", "write the first half", "close it"]}
    """

  lines = "Letters\tyes\t-\nNotes\tno\twhole_for_readers,survives_kill\n"
    + "Maps\tno\tnot judged\nHalf done\tno\tsaving\n"
  expect_lines(judge, entries, 1, lines)
}

test "judge exits with 0 if every line says yes, wherever --brief stands" with scenarios {
  set_time_limit(120s)
  entries = """
    \{"name": "Case register", "needs": ["one_writer", "saves_after_kill"],
     "method": "flock-undo-copy"},
    \{"name": "Notes", "needs": ["keeps_hard_links"], "steps": [{overwrite}]}
    """

  lines = "Case register\tyes\t-\nNotes\tyes\t-\n"
  expect_lines("judge --brief share --needs needs.json", entries, 0, lines)
}

const copy_document = `"copy in the first half of the document", `
  + `"copy in the second half of the document", "close it"`

// This is all of a save but its last step, which has to deal with the undo copy.
const save =
  "\"create a draft\", {copy_document}, \"rename the draft to the undo copy\", {overwrite}"

const copy_back = `"copy in the first half of the undo copy", `
  + `"copy in the second half of the undo copy", "close it", "remove the undo copy"`

const roll_back = "\"open the document\", \"empty it\", {copy_back}"

test "a recovery may tidy up after a finished save, but not roll it back" with scenarios {
  set_time_limit(120s)
  entries = """
    \{"name": "Rolls back", "needs": ["keeps_hard_links"],
     "steps": [{save}], "recovery": [{roll_back}]},
    \{"name": "Finishes", "needs": ["keeps_hard_links", "survives_kill"],
     "steps": [{save}, "remove the undo copy"], "recovery": [{roll_back}]},
    \{"name": "Tidies later", "needs": ["keeps_hard_links"],
     "steps": ["create the undo copy", {copy_document}, {overwrite}],
     "recovery": ["remove the undo copy"]}
    """

  expect_lines(
    judge,
    entries,
    1,
    "Rolls back\tno\tsaving\nFinishes\tyes\t-\nTidies later\tyes\t-\n",
  )
}

test "a recovery has to cope with a shorter version, and with an earlier save" with scenarios {
  set_time_limit(120s)
  ledger = """
    "create a draft", "write the first half", "write the second half", "close it",
    "rename the draft to the undo copy", {overwrite}, "remove the undo copy"
    """

  entries = """
    \{"name": "Ledger", "needs": ["survives_kill"],
     "steps": [{ledger}], "recovery": ["open the document", {copy_back}]},
    \{"name": "Ledger, mended", "needs": ["survives_kill", "saves_after_kill"],
     "steps": [{ledger}], "recovery": [{roll_back}]},
    \{"name": "Saved before", "needs": ["survives_kill", "saves_after_kill", "keeps_previous"],
     "steps": [{save}, "rename the undo copy over the backup"],
     "recovery": ["hard-link the undo copy as the backup", {roll_back}]}
    """

  lines = "Ledger\tno\tsurvives_kill\nLedger, mended\tyes\t-\n"
    + "Saved before\tno\tsurvives_kill,saves_after_kill\n"
  expect_lines(judge, entries, 1, lines)
}

test "a recovery after a kill has to leave the links and the permissions" with scenarios {
  set_time_limit(120s)
  needs = `["survives_kill", "keeps_hard_links", "keeps_symbolic_links", "keeps_permissions"]`
  steps = "[{save}, \"remove the undo copy\"]"
  with_mode = steps.replace(
    `"create a draft"`,
    `"create a draft", "try to give it the document's permissions"`,
  )
  rename_back = `["rename the undo copy over the document"]`
  entries = """
    \{"name": "Casework", "needs": {needs}, "steps": {steps}, "recovery": {rename_back}},
    \{"name": "Links alone", "needs": ["keeps_hard_links"],
     "steps": {steps}, "recovery": {rename_back}},
    \{"name": "Copies the mode", "needs": {needs}, "steps": {with_mode}, "recovery": {rename_back}},
    \{"name": "Copies back", "needs": {needs}, "steps": {steps}, "recovery": [{roll_back}]},
    \{"name": "By name", "needs": {needs}, "method": "flock-undo-copy"}
    """

  lines = "Casework\tno\tkeeps_hard_links,keeps_symbolic_links,keeps_permissions\n"
    + "Links alone\tno\tkeeps_hard_links\n"
    + "Copies the mode\tno\tkeeps_hard_links,keeps_symbolic_links\n"
    + "Copies back\tyes\t-\nBy name\tyes\t-\n"
  expect_lines(judge, entries, 1, lines)
}

test "a way that renames half a version into place costs no one else their yes" with scenarios {
  set_time_limit(120s)
  entries = """
    \{"name": "Hasty", "needs": ["whole_for_readers"],
     "steps": ["create a draft", "write the first half", "rename the draft over the document",
       "write the second half", "close it"]},
    \{"name": "Letters", "needs": ["whole_for_readers", "survives_kill"], "method": "rename"}
    """

  expect_lines(judge, entries, 1, "Hasty\tno\twhole_for_readers\nLetters\tyes\t-\n")
}

test "an application that has to survive a power cut never gets a yes" with scenarios {
  set_time_limit(120s)
  entries = """
    \{"name": "Payroll", "needs": ["survives_power_cut"], "method": "rename"},
    \{"name": "Rota", "needs": ["survives_power_cut", "case_insensitive"],
     "method": "unflushed-rename"}
    """

  (command, detail) = each((check, "-"), (judge, "survives_power_cut,case_insensitive"))
  expect_lines(command, entries, 1, "Payroll\tno\tnot confirmed\nRota\tno\t{detail}\n")
}

test "setting a draft's permissions doesn't make its flush late" with scenarios {
  set_time_limit(120s)
  write = `"create a draft", "write the first half", "write the second half", `
    + `"try to give it the document's permissions"`
  commit = `"close it", "rename the draft over the document", "flush the folder"`
  entries = """
    \{"name": "Payroll", "needs": ["survives_power_cut"], "steps": [{write}, "flush it", {commit}]},
    \{"name": "Unflushed data", "needs": ["survives_power_cut"], "steps": [{write}, {commit}]}
    """

  lines = "Payroll\tno\tnot confirmed\nUnflushed data\tno\tsurvives_power_cut\n"
  expect_lines(judge, entries, 1, lines)
}

test "a save may flush a file that has lost its last name" with scenarios {
  set_time_limit(120s)
  entry = """
    \{"name": "Scanner", "needs": ["survives_kill"],
     "steps": ["create a draft", "write the first half", "write the second half", "close it",
       "open the document", "rename the draft over the document", "flush it", "close it"]}
    """

  expect_lines(judge, entry, 0, "Scanner\tyes\t-\n")
}

test "with no applications, nothing is printed" with scenarios {
  set_time_limit(120s)
  expect_lines(each(check, judge), "", 0, "")
}

test "a mistake stops a brief run before it touches the folder" with scenarios {
  (command, message) = each(
    ("check share --brief", "--needs"),
    ("judge share --brief", "--needs"),
    (check, "step 2"),
    (judge, "step 2"),
  )

  entry =
    `{"name": "Payroll", "needs": [], "steps": ["create a draft", "write it all", "close it"]}`
  with_share(() => {
    write_needs(entry)
    crashed = crashed_run("server")
    leftover = leave_file(crashed, crashed.file_name(1, :lock), "")
    result = run_command(command)
    expect result.exit_code == 2 and result.stdout == "" and result.stderr.contains(message)
    expect read_file(leftover) == ""
  })
}

test "a run that can't finish ends as it does without --brief" with scenarios {
  command = each(check, judge)
  with_share(() => {
    write_needs(`{"name": "Letters", "needs": []}`)
    result = run_command(command.replace("share", "nowhere"))
    expect result.exit_code == 3 and result.stdout == ""
    expect result == run_command(command.replace("share", "nowhere").trim_suffix(" --brief"))
  })
}
