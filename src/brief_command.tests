// These tests run `check` and `judge` with --brief on a simulated machine.
import server/scenarios { CommandResult, read_file, run_command }
import ./needs_file { entry, write_needs }
import ./sample_steps {
  copy_and_close, leave_undo_copy, make_undo_copy, overwrite, roll_back, write_draft,
}
import ./steps { Step }
import ./test_machine { crashed_run, expect_share_as_it_began, leave_file, with_share }

// Runs a command in an ordinary folder, which has to be left as it was.
fn expect_lines(command: Str, entries: [Text], exit_code: u8, stdout: Str) {
  with_share(() => {
    write_needs(entries)
    expect run_command(command) == CommandResult { exit_code, stdout }
    expect_share_as_it_began()
  })
}

const check = "check share --needs needs.json --brief"
const judge = "judge share --needs needs.json --brief"

test "check gives each application its method, or none" with scenarios {
  set_time_limit(120s)
  entries = [
    entry("Letters", "whole_for_readers survives_kill keeps_previous"),
    entry("Case register", "one_writer survives_kill saves_after_kill keeps_hard_links"),
    entry("Old forms viewer", "case_insensitive"),
  ]

  lines =
    "Letters\tyes\tlink-backup\nCase register\tyes\tflock-undo-copy\nOld forms viewer\tno\t-\n"
  expect_lines(check, entries, 1, lines)
}

test "a name can't split its line, and check ignores a stated way" with scenarios {
  set_time_limit(120s)
  entries = [
    entry("Forms\tand\nnotices", ""),
    entry("Notes", "survives_kill keeps_hard_links", method: "overwrite"),
  ]

  lines = "Forms\u{fffd}and\u{fffd}notices\tyes\trename\nNotes\tyes\tundo-copy\n"
  expect_lines(check, entries, 0, lines)
}

test "judge lists the unmet needs, or says that it didn't judge" with scenarios {
  set_time_limit(120s)
  entries = [
    entry("Letters", "whole_for_readers survives_kill", method: "link-backup"),
    entry("Notes", "whole_for_readers keeps_hard_links survives_kill whole_for_readers", overwrite),
    entry("Maps", "survives_kill"),
    entry("Half done", "keeps_hard_links one_writer", [
      :open(:document),
      :truncate,
      :write(:first_half),
      :close,
    ]),
  ]

  lines = "Letters\tyes\t-\nNotes\tno\twhole_for_readers,survives_kill\n"
    + "Maps\tno\tnot judged\nHalf done\tno\tsaving\n"
  expect_lines(judge, entries, 1, lines)
}

test "judge exits with 0 if every line says yes, wherever --brief stands" with scenarios {
  set_time_limit(120s)
  entries = [
    entry("Case register", "one_writer saves_after_kill", method: "flock-undo-copy"),
    entry("Notes", "keeps_hard_links", overwrite),
  ]

  lines = "Case register\tyes\t-\nNotes\tyes\t-\n"
  expect_lines("judge --brief share --needs needs.json", entries, 0, lines)
}

// This is all of a save but its last step, which has to deal with the undo copy.
const save: List<Step> = make_undo_copy + overwrite

test "a recovery may tidy up after a finished save, but not roll it back" with scenarios {
  set_time_limit(120s)
  entries = [
    entry("Rolls back", "keeps_hard_links", save, recovery: roll_back),
    entry(
      "Finishes",
      "keeps_hard_links survives_kill",
      save + [:remove(:undo)],
      recovery: roll_back,
    ),
    entry("Tidies later", "keeps_hard_links", leave_undo_copy, recovery: [:remove(:undo)]),
  ]

  expect_lines(
    judge,
    entries,
    1,
    "Rolls back\tno\tsaving\nFinishes\tyes\t-\nTidies later\tyes\t-\n",
  )
}

test "a recovery has to cope with a shorter version, and with an earlier save" with scenarios {
  set_time_limit(120s)
  ledger = write_draft + [:rename(:draft, :undo)] + overwrite + [:remove(:undo)]
  copy_back = [:open(:document)] + copy_and_close(:undo) + [:remove(:undo)]
  entries = [
    entry("Ledger", "survives_kill", ledger, recovery: copy_back),
    entry("Ledger, mended", "survives_kill saves_after_kill", ledger, recovery: roll_back),
    entry(
      "Saved before",
      "survives_kill saves_after_kill keeps_previous",
      save + [:replace(:undo, :backup)],
      recovery: [:link(:undo, :backup)] + roll_back,
    ),
  ]

  lines = "Ledger\tno\tsurvives_kill\nLedger, mended\tyes\t-\n"
    + "Saved before\tno\tsurvives_kill,saves_after_kill\n"
  expect_lines(judge, entries, 1, lines)
}

test "a recovery after a kill has to leave the links and the permissions" with scenarios {
  set_time_limit(120s)
  needs = "survives_kill keeps_hard_links keeps_symbolic_links keeps_permissions"
  steps = save + [:remove(:undo)]
  with_mode = steps[..1] + [:adopt_permissions] + steps[1..]
  rename_back: List<Step> = [:replace(:undo, :document)]
  entries = [
    entry("Casework", needs, steps, recovery: rename_back),
    entry("Links alone", "keeps_hard_links", steps, recovery: rename_back),
    entry("Copies the mode", needs, with_mode, recovery: rename_back),
    entry("Copies back", needs, steps, recovery: roll_back),
    entry("By name", needs, method: "flock-undo-copy"),
  ]

  lines = "Casework\tno\tkeeps_hard_links,keeps_symbolic_links,keeps_permissions\n"
    + "Links alone\tno\tkeeps_hard_links\n"
    + "Copies the mode\tno\tkeeps_hard_links,keeps_symbolic_links\n"
    + "Copies back\tyes\t-\nBy name\tyes\t-\n"
  expect_lines(judge, entries, 1, lines)
}

test "a stale lock file only saves the links if the lock covers the save" with scenarios {
  set_time_limit(120s)
  locked = [:lock(:file)] + save + [:remove(:undo), :unlock(:file)]
  needs = "keeps_hard_links survives_kill"
  rename_back: List<Step> = [:replace(:undo, :document)]
  entries = [
    entry("Locks throughout", needs, locked, recovery: rename_back),
    entry("Unlocks early", needs, locked + [:flush_folder], recovery: rename_back),
  ]

  lines = "Locks throughout\tno\tsurvives_kill\nUnlocks early\tno\tkeeps_hard_links,survives_kill\n"
  expect_lines(judge, entries, 1, lines)
}

test "a way that renames half a version into place costs no one else their yes" with scenarios {
  set_time_limit(120s)
  entries = [
    entry("Hasty", "whole_for_readers", [
      :create(:draft),
      :write(:first_half),
      :replace(:draft, :document),
      :write(:second_half),
      :close,
    ]),
    entry("Letters", "whole_for_readers survives_kill", method: "rename"),
  ]

  expect_lines(judge, entries, 1, "Hasty\tno\twhole_for_readers\nLetters\tyes\t-\n")
}

test "an application that has to survive a power cut never gets a yes" with scenarios {
  set_time_limit(120s)
  entries = [
    entry("Payroll", "survives_power_cut", method: "rename"),
    entry("Rota", "survives_power_cut case_insensitive", method: "unflushed-rename"),
  ]

  (command, detail) = each((check, "-"), (judge, "survives_power_cut,case_insensitive"))
  expect_lines(command, entries, 1, "Payroll\tno\tnot confirmed\nRota\tno\t{detail}\n")
}

test "setting a draft's permissions doesn't make its flush late" with scenarios {
  set_time_limit(120s)
  write: List<Step> = [
    :create(:draft),
    :write(:first_half),
    :write(:second_half),
    :adopt_permissions,
  ]
  commit: List<Step> = [:close, :replace(:draft, :document), :flush_folder]
  entries = [
    entry("Payroll", "survives_power_cut", write + [:flush] + commit),
    entry("Unflushed data", "survives_power_cut", write + commit),
  ]

  lines = "Payroll\tno\tnot confirmed\nUnflushed data\tno\tsurvives_power_cut\n"
  expect_lines(judge, entries, 1, lines)
}

test "a save may flush a file that has lost its last name" with scenarios {
  set_time_limit(120s)
  steps = write_draft + [:open(:document), :replace(:draft, :document), :flush, :close]
  expect_lines(judge, [entry("Scanner", "survives_kill", steps)], 0, "Scanner\tyes\t-\n")
}

test "with no applications, nothing is printed" with scenarios {
  set_time_limit(120s)
  expect_lines(each(check, judge), [], 0, "")
}

test "a mistake stops a brief run before it touches the folder" with scenarios {
  (command, message) = each(
    ("check share --brief", "--needs"),
    ("judge share --brief", "--needs"),
    (check, "step 2"),
    (judge, "step 2"),
  )

  misstated: Text =
    `{"name": "Payroll", "needs": [], "steps": ["create a draft", "write it all", "close it"]}`
  with_share(() => {
    write_needs([misstated])
    crashed = crashed_run("server")
    leftover = leave_file(crashed, crashed.file_name(1, :lock), "")
    result = run_command(command)
    expect result.exit_code == 2 and result.stdout == "" and result.stderr.contains(message)
    expect read_file(leftover) == ""
  })
}

test "a run that can't finish ends as it does without --brief" with scenarios {
  command = each(check, judge)
  with_share(() => {
    write_needs([entry("Letters", "")])
    result = run_command(command.replace("share", "nowhere"))
    expect result.exit_code == 3 and result.stdout == ""
    expect result == run_command(command.replace("share", "nowhere").trim_suffix(" --brief"))
  })
}
