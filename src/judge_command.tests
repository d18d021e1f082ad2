// These tests run `judge` on a simulated machine.
import server/scenarios { CommandResult }
import ./faulty_folder { Fault, trials_with, with_fault }
import ./methods { Method }
import ./needs { Need }
import ./needs_file { entry, run_for }
import ./sample_steps {
  copy_and_close, leave_undo_copy, make_undo_copy, overwrite, roll_back, write_and_close,
  write_draft,
}
import ./steps { Step }
import ./test_machine { expect_share_as_it_began, with_share }

const scope = """
  WHAT THIS DOESN'T SHOW
    No power cut was tested. A killed writer's data is still in the system's memory, so surviving a
    kill is no proof of surviving a power cut, and nor is a flush that was accepted.
    Writers were killed between steps, and never in the middle of one or during a recovery.
    All the writers and the reader ran on this machine, as this user. On a network share, locks and
    replacements may look different from another desktop.
    The stated steps were tried, and not the applications themselves.

  """

// Judges some applications in an ordinary folder, which has to be left as it was.
fn judged(entries: [Text]) -> CommandResult {
  var result = CommandResult {}
  with_share(() => {
    result = run_for("judge", entries)
    expect_share_as_it_began()
  })

  result
}

fn report(exit_code: u8, sections: Str) -> CommandResult {
  CommandResult { exit_code, stdout: "{sections}\n\n{scope}" }
}

test "ways that meet their needs fit, by name or as steps" with scenarios {
  set_time_limit(120s)
  entries = [
    entry("Letters", "whole_for_readers survives_kill keeps_previous", method: "link-backup"),
    entry("Notes", "keeps_hard_links", overwrite),
    entry("Mail", "whole_for_readers survives_kill", [
      :create(:draft),
      :write(:first_half),
      :write(:second_half),
      :rename(:draft, :document),
      :close,
    ]),
  ]

  expected = """
    == Letters: fits
      Provided:  each save's draft has a new name

    == Notes: fits

    == Mail: fits
      Provided:  each save's draft has a new name

    SUMMARY
      Letters  fits
      Notes    fits
      Mail     fits
    """

  expect judged(entries) == report(0, expected)
}

test "each unmet need comes with its own reason" with scenarios {
  set_time_limit(120s)
  back_up = [:remove(:backup), :create(:backup)] + copy_and_close(:document)
  entries = [
    entry(
      "Editor",
      "survives_kill keeps_previous one_writer keeps_hard_links",
      back_up + overwrite,
    ),
    entry("Forms", "one_writer case_insensitive saves_after_kill", method: "lock-file-rename"),
  ]

  expected = """
    == Editor: DOESN'T FIT
      Unmet:     survives_kill, one_writer
        Fails survives_kill (after a kill and a restart, the document is whole):
          1. writer: remove the backup
          2. writer: create the backup
          3. writer: copy in the first half of the document
          4. writer: copy in the second half of the document
          5. writer: close it
          6. writer: open the document
          7. writer: empty it
          8. writer: is killed
          9. reader: reads the document and finds it empty
        Fails one_writer (a second writer is kept out until the save is over):
          1. writer: remove the backup
          2. second writer: remove the backup: isn't kept out
      Instead:   recommended: flock-undo-copy

    == Forms: DOESN'T FIT
      Unmet:     case_insensitive, saves_after_kill
        Relies on finding a name in any case, which didn't work:
          1. writer: create "case"
          2. writer: write the first half
          3. writer: write the second half
          4. writer: close it
          5. reader: reads "CASE" and finds it missing
        Fails saves_after_kill (after a kill and a restart, the next save works):
          1. writer: take a lock file
          2. writer: is killed
          3. second writer: take a lock file: fails, it already exists (EEXIST)
      Instead:   NO METHOD meets its needs here

    SUMMARY
      Editor  DOESN'T FIT
      Forms   DOESN'T FIT
    """

  expect judged(entries) == report(1, expected)
}

test "a power cut is never confirmed, and the flushes have to be in order" with scenarios {
  set_time_limit(120s)
  write: List<Step> = [:write(:first_half), :write(:second_half)]
  (create, commit) = (Step.create(:draft), Step.replace(:draft, :document))
  entries = [
    entry(
      "Payroll",
      "survives_power_cut",
      [create] + write + [:flush, :close, commit, :flush_folder],
    ),
    entry(
      "Ledger",
      "survives_power_cut",
      [create] + write + [commit, :flush, :close, :flush_folder],
    ),
    entry("Rota", "survives_power_cut", method: "unflushed-rename"),
    entry(
      "Stock",
      "survives_power_cut survives_kill",
      [:open(:document), :truncate] + write + [:flush, :close],
    ),
  ]

  expected = """
    == Payroll: NOT CONFIRMED: a power cut wasn't tested
      Provided:  each save's draft has a new name

    == Ledger: DOESN'T FIT
      Unmet:     survives_power_cut
        Flushes too little or too late, so it's no candidate for survives_power_cut.
      Instead:   NOT CONFIRMED: a power cut wasn't tested. The candidate is rename

    == Rota: DOESN'T FIT
      Unmet:     survives_power_cut
        Never flushes, so it's no candidate for survives_power_cut.
      Instead:   NOT CONFIRMED: a power cut wasn't tested. The candidate is rename

    == Stock: DOESN'T FIT
      Unmet:     survives_power_cut, survives_kill
        Fails survives_kill (after a kill and a restart, the document is whole):
          1. writer: open the document
          2. writer: empty it
          3. writer: is killed
          4. reader: reads the document and finds it empty
      Instead:   NOT CONFIRMED: a power cut wasn't tested. The candidate is rename

    SUMMARY
      Payroll  NOT CONFIRMED: a power cut wasn't tested
      Ledger   DOESN'T FIT
      Rota     DOESN'T FIT
      Stock    DOESN'T FIT
    """

  expect judged(entries) == report(1, expected)
}

test "a way that doesn't save is told just that, and a missing one isn't judged" with scenarios {
  set_time_limit(120s)
  entries = [
    entry("Scanner", "survives_kill one_writer", [:open(:document)] + write_and_close),
    entry("Viewer", "case_sensitive"),
  ]

  expected = """
    == Scanner: DOESN'T FIT
      Unmet:     saving
        Fails saving (a save finishes, and leaves the new version):
          1. writer: open the document
          2. writer: write the first half
          3. writer: write the second half
          4. writer: close it
          5. second writer: open the document
          6. second writer: write the first half
          7. second writer: write the second half
          8. second writer: close it
          9. reader: reads the document and finds 17,490 bytes, not a whole version
      Instead:   recommended: flock-rename

    == Viewer: NOT JUDGED: no way of saving is stated

    SUMMARY
      Scanner  DOESN'T FIT
      Viewer   NOT JUDGED: no way of saving is stated
    """

  expect judged(entries) == report(1, expected)
}

test "a stated recovery runs after each kill" with scenarios {
  set_time_limit(120s)
  steps = [:lock(:range)] + make_undo_copy + overwrite + [:remove(:undo), :unlock(:range)]
  entries = [
    entry("Register", "one_writer survives_kill saves_after_kill", steps, recovery: roll_back),
    entry("Old register", "one_writer survives_kill", steps),
  ]

  expected = """
    == Register: fits
      Recovery:  before each open or save, holding the lock, if there's an undo copy, open the document,
                 empty it, copy in the first half of the undo copy,
                 copy in the second half of the undo copy, close it, remove the undo copy
      Provided:  the lock is on a file of its own that is never removed,
                 all the document's names and links share one lock, each save's draft has a new name,
                 all the document's names and links share one undo copy

    == Old register: DOESN'T FIT
      Unmet:     survives_kill
        Fails survives_kill (after a kill and a restart, the document is whole):
          1. writer: take a byte-range lock
          2. writer: create a draft
          3. writer: copy in the first half of the document
          4. writer: copy in the second half of the document
          5. writer: close it
          6. writer: rename the draft to the undo copy
          7. writer: open the document
          8. writer: empty it
          9. writer: is killed
         10. reader: reads the document and finds it empty
      Instead:   recommended: flock-rename

    SUMMARY
      Register      fits
      Old register  DOESN'T FIT
    """

  expect judged(entries) == report(1, expected)
}

test "a sequence says when the killed save was making the document shorter" with scenarios {
  set_time_limit(120s)
  stated = entry(
    "Ledger",
    "survives_kill",
    write_draft + [:rename(:draft, :undo)] + overwrite + [:remove(:undo)],
    recovery: [:open(:document)] + copy_and_close(:undo) + [:remove(:undo)],
  )

  expected = """
    == Ledger: DOESN'T FIT
      Unmet:     survives_kill
        Fails survives_kill (after a kill and a restart, the document is whole):
          1. writer: begins to save the second new version, which is shorter
          2. writer: create a draft
          3. writer: write the first half
          4. writer: write the second half
          5. writer: close it
          6. writer: rename the draft to the undo copy
          7. writer: is killed
          8. second writer: open the document
          9. second writer: copy in the first half of the undo copy
         10. second writer: copy in the second half of the undo copy
         11. second writer: close it
         12. second writer: remove the undo copy
         13. reader: reads the document and finds 13,810 bytes, not a whole version
      Instead:   recommended: rename

    SUMMARY
      Ledger  DOESN'T FIT
    """

  expect judged([stated]) == report(1, expected)
}

test "a sequence shows the save that came before the killed one" with scenarios {
  set_time_limit(120s)
  stated = entry(
    "Saved before",
    "survives_kill",
    make_undo_copy + overwrite + [:replace(:undo, :backup)],
    recovery: [:link(:undo, :backup)] + roll_back,
  )

  expected = """
    == Saved before: DOESN'T FIT
      Unmet:     survives_kill
        Fails survives_kill (after a kill and a restart, the document is whole):
          1. writer: begins to save the new version, which is longer
          2. writer: create a draft
          3. writer: copy in the first half of the document
          4. writer: copy in the second half of the document
          5. writer: close it
          6. writer: rename the draft to the undo copy
          7. writer: open the document
          8. writer: empty it
          9. writer: write the first half
         10. writer: write the second half
         11. writer: close it
         12. writer: rename the undo copy over the backup
         13. writer: begins to save the second new version, which is shorter
         14. writer: create a draft
         15. writer: copy in the first half of the document
         16. writer: copy in the second half of the document
         17. writer: close it
         18. writer: rename the draft to the undo copy
         19. writer: is killed
         20. second writer: hard-link the undo copy as the backup: fails, it already exists (EEXIST)
      Instead:   recommended: rename

    SUMMARY
      Saved before  DOESN'T FIT
    """

  expect judged([stated]) == report(1, expected)
}

test "a sequence shows how a recovery loses the permissions or a link" with scenarios {
  set_time_limit(120s)
  stated = entry(
    "Casework",
    "keeps_permissions keeps_hard_links keeps_symbolic_links",
    make_undo_copy + overwrite + [:remove(:undo)],
    recovery: [:replace(:undo, :document)],
  )

  expected = """
    == Casework: DOESN'T FIT
      Unmet:     keeps_permissions, keeps_hard_links, keeps_symbolic_links
        Fails keeps_permissions (the document keeps its permission bits):
          1. set the document's permissions to 640
          2. writer: create a draft
          3. writer: copy in the first half of the document
          4. writer: copy in the second half of the document
          5. writer: close it
          6. writer: rename the draft to the undo copy
          7. writer: is killed
          8. second writer: rename the undo copy over the document
          9. reader: finds that its permissions are 600
        Fails keeps_hard_links (a hard link to the document shows the new version):
          1. give the document another name, by a hard link
          2. writer: create a draft
          3. writer: copy in the first half of the document
          4. writer: copy in the second half of the document
          5. writer: close it
          6. writer: rename the draft to the undo copy
          7. writer: is killed
          8. second writer: rename the undo copy over the document
          9. write the second new version in the document
         10. reader: reads the other name and finds the old version
        Fails keeps_symbolic_links (saving to a symbolic link updates the file that it leads to):
          1. move the document to another name
          2. make the document a symbolic link to the other name
          3. writer: create a draft
          4. writer: copy in the first half of the document
          5. writer: copy in the second half of the document
          6. writer: close it
          7. writer: rename the draft to the undo copy
          8. writer: is killed
          9. second writer: rename the undo copy over the document
         10. reader: finds that the link is gone
      Instead:   recommended: undo-copy

    SUMMARY
      Casework  DOESN'T FIT
    """

  expect judged([stated]) == report(1, expected)
}

test "an undo copy gets the document's permissions before it gets its text" with scenarios {
  set_time_limit(120s)
  stated = entry("Register", "whole_for_readers", method: "undo-copy")
  expected = """
    == Register: DOESN'T FIT
      Unmet:     whole_for_readers
        Fails whole_for_readers (a reader always finds a whole version, even during a save):
          1. writer: create a draft
          2. writer: try to give it the document's permissions
          3. writer: copy in the first half of the document
          4. writer: copy in the second half of the document
          5. writer: flush it
          6. writer: close it
          7. writer: rename the draft to the undo copy
          8. writer: flush the folder
          9. writer: open the document
         10. writer: empty it
         11. reader: reads the document and finds it empty
      Instead:   recommended: rename

    SUMMARY
      Register  DOESN'T FIT
    """

  expect judged([stated]) == report(1, expected)
}

// The report's paragraphs, one for each application.
fn sections(result: CommandResult) -> List<Text> {
  expect result.exit_code <= 1 and result.stderr == ""
  result.stdout.cut_text("\n\nSUMMARY\n").0.split_text("\n\n").map(section => Text(section))
}

test "a draft that a recovery leaves isn't in the way of the next save" with scenarios {
  set_time_limit(120s)
  stated = entry(
    "App",
    "survives_kill saves_after_kill",
    [:link(:document, :undo)] + write_draft + [:replace(:draft, :document), :remove(:undo)],
    recovery: [:rename(:undo, :draft)],
  )

  expect sections(judged([stated]))[0].starts_with("== App: fits\n")
}

test "a recovery that undoes a finished save fails saving" with scenarios {
  set_time_limit(120s)
  stated = entry(
    "App",
    "keeps_hard_links survives_kill",
    [:lock(:file)] + leave_undo_copy + [:unlock(:file)],
    recovery: [:replace(:undo, :document)],
  )

  expect sections(judged([stated]))[0] == """
    == App: DOESN'T FIT
      Unmet:     saving
        Fails saving (a save finishes, and leaves the new version):
          1. writer: take a lock file
          2. writer: create the undo copy
          3. writer: copy in the first half of the document
          4. writer: copy in the second half of the document
          5. writer: close it
          6. writer: open the document
          7. writer: empty it
          8. writer: write the first half
          9. writer: write the second half
         10. writer: close it
         11. writer: give up the lock
         12. second writer: take a lock file
         13. second writer: rename the undo copy over the document
         14. second writer: give up the lock
         15. reader: reads the document and finds the old version
      Instead:   recommended: undo-copy
    """
}

test "a recovery that fails after the first save or the second fails saving" with scenarios {
  set_time_limit(120s)
  (step, number) = each((Step.exchange(:undo, :backup), 10), (Step.link(:undo, :backup), 21))
  stated = entry("App", "", leave_undo_copy, recovery: [step, :remove(:undo)])
  section = sections(judged([stated]))[0]
  expect section.contains("  Unmet:     saving\n")
  expect section.contains(" {number}. second writer: {step.title()}: fails, ")
}

test "a recovery may clear the way for the next save, and for the next writer" with scenarios {
  set_time_limit(120s)
  needs = "one_writer saves_after_kill keeps_permissions keeps_symbolic_links"
  entries = [
    entry("App", needs, leave_undo_copy, recovery: [:remove(:undo)]),
    entry("App", needs, leave_undo_copy),
  ]

  found = sections(judged(entries))
  expect found[0].starts_with("== App: fits\n") and found[1].contains("  Unmet:     saving\n")
}

test "a recovery may not spoil what a finished save has kept" with scenarios {
  set_time_limit(120s)
  cases: List<(List<Step>, Text)> = [
    ([:remove(:backup)], "keeps_previous"),
    (
      [:create(:draft)] + copy_and_close(:document) + [:replace(:draft, :document)],
      "keeps_permissions, keeps_hard_links, keeps_symbolic_links",
    ),
  ]

  (recovery, unmet) = each(cases)
  stated = entry(
    "App",
    "keeps_previous keeps_permissions keeps_hard_links keeps_symbolic_links",
    leave_undo_copy + [:remove(:backup), :link(:undo, :backup)],
    recovery: recovery + [:remove(:undo)],
  )

  expect sections(judged([stated]))[0].contains("  Unmet:     {unmet}\n")
}

test "a save may not leave it to the recovery to put the new version in place" with scenarios {
  set_time_limit(120s)
  stated =
    entry("App", "", write_draft + [:rename(:draft, :undo)], recovery: [:replace(:undo, :document)])

  expect sections(judged([stated]))[0]
    .contains("6. reader: reads the document and finds the old version\n")
}

test "a draft that a finished save leaves isn't in the way of the recovery" with scenarios {
  set_time_limit(120s)
  stated = entry(
    "App",
    "saves_after_kill",
    [:link(:document, :undo)] + write_draft + [:exchange(:draft, :document)],
    recovery: [:create(:draft), :close, :remove(:undo)],
  )

  expect sections(judged([stated]))[0].starts_with("== App: fits\n")
}

fn judged_with(fault: Fault, entries: [Text]) -> List<Text> {
  var found = List<Text>()
  with_fault(fault, () => { found = sections(run_for("judge", entries)) })
  found
}

fn written_out(method: Method, needs: Str) -> Text {
  entry("App", needs, method.steps(), recovery: method.recovery())
}

// Returns what check says against a method for the one need of its one application, if anything.
fn rejection_of(method: Method, check_section: Str) -> Text? {
  for paragraph in check_section.split_text("\n\n") {
    lines = (paragraph.strip_prefix("  Rejected:") else continue).lines()
    reason_at = lines.find_where(line => line.starts_with("    ") and line[4] != ' ') else continue
    titles = lines[..reason_at].join(" ").replace(",", "")
    if titles.words().has(method.title) { return lines[reason_at..].join("\n") }
  }

  none
}

test "a method is judged as check judges it, by name or written out" with scenarios {
  set_time_limit(10m)
  fault = each(Fault.links_empty_backup, :refuses_removal(:backup), :refuses_to_replace)
  needs = Need.all.filter(need => need is not :survives_power_cut)
  with_fault(fault, () => {
    checked = run_for("check", needs.map(need => entry("App", need.name))).stdout
      .split_text("\n== ")[1..]
      .map(part => Text(part))

    cases = needs.flat_map(need => Method.all.map(method => (need, method)))
    named = cases.map(((need, method)) => entry("App", need.name, method: method.title))
    by_name = sections(run_for("judge", named))
    as_steps = cases.map(((need, method)) => written_out(method, need.name))
    expect sections(run_for("judge", as_steps.reversed())).reversed() == by_name

    for at, (need, method) in cases {
      // A way that doesn't save at all is told only that.
      reason = rejection_of(method, checked[0]) else rejection_of(method, checked[Int(need)])
      expect by_name[at].starts_with("== App: fits") == (reason is none)
      if reason is some(text) { expect by_name[at].contains("\n{text}\n  Instead:") }
    }
  })
}

test "a rename to the document isn't trusted with a kill where replacing has a gap" with scenarios {
  set_time_limit(120s)
  needs = "survives_kill whole_for_readers survives_power_cut"
  found = judged_with(:replaces_in_place, [
    entry("App", needs, write_draft + [:rename(:draft, :document)]),
    entry("App", needs, write_draft + [:replace(:draft, :document)]),
    entry("App", "", write_draft + [:rename(:draft, :document)]),
  ])

  expect found[0] == found[1] and found[2].starts_with("== App: fits\n")
  expect found[0].contains(
    "  Unmet:     survives_kill, whole_for_readers, survives_power_cut\n"
      + "    Relies on replacing without disturbing readers, which didn't work:\n"
  )

  expect found[0].count("Relies on") == 1
}

test "a gap in a stated way's trial counts against a method that had passed" with scenarios {
  set_time_limit(120s)

  // The probe makes 40 exchanges, and the method's trials make the rest that come before the way's.
  gap_at = 40 + trials_with(:pauses_in(:exchange, 0, 0), [Method.exchange.way()]).1 + 1
  found = judged_with(:pauses_in(:exchange, gap_at, gap_at), [
    written_out(:exchange, ""),
    entry("App", "", write_draft + [:exchange(:document, :draft)]),
    written_out(:rename, "whole_for_readers"),
  ])

  expect found[0] == found[1] and found[2].starts_with("== App: fits\n")
  expect found[0].contains("    Relies on exchanging two names, which didn't work:\n")
  expect found[0].contains("      7. second writer: exchange the document with the draft\n")
}

test "where replacing is refused, only renames onto free names save" with scenarios {
  set_time_limit(120s)
  swap_in: List<Step> = [:rename(:document, :backup), :rename(:draft, :document)]
  found = judged_with(:refuses_to_replace, [
    entry("App", "keeps_previous", write_draft + [:remove(:backup)] + swap_in),
    entry("App", "keeps_previous", write_draft + swap_in),
  ])

  expect found[0].starts_with("== App: fits\n")
  expect found[1].starts_with(
    "== App: DOESN'T FIT\n  Unmet:     saving\n    Relies on replacing a file by renaming,"
  )
}

test "where replacing is refused, a recovery may free the undo copy's name" with scenarios {
  set_time_limit(120s)
  steps = make_undo_copy + overwrite
  found = judged_with(:refuses_to_replace, [
    entry("App", "", steps, recovery: [:remove(:undo)]),
    entry("App", "", steps),
  ])

  expect found[0].starts_with("== App: fits\n")
  expect found[1].contains("Relies on replacing a file by renaming,")
}

test "a lock that isn't the first step doesn't keep a second writer out" with scenarios {
  set_time_limit(120s)
  steps = write_draft + [:lock(:flock), :replace(:draft, :document), :unlock(:flock)]
  expect sections(judged([entry("App", "one_writer", steps)]))[0]
    .contains("      2. second writer: create a draft: isn't kept out\n")
}

test "a recovery holds the save's lock, wherever the save takes it" with scenarios {
  set_time_limit(120s)
  stated = entry(
    "App",
    "survives_kill",
    write_draft + [:lock(:file), :replace(:draft, :document), :unlock(:file)],
    recovery: [:remove(:undo)],
  )

  expect sections(judged([stated]))[0]
    .contains("6. writer: is killed\n      7. second writer: take a lock file: fails, ")
}

test "a recovery is told to hold the lock only if that covers the whole save" with scenarios {
  set_time_limit(120s)
  (lock, unlock, tidy_up) = (Step.lock(:flock), Step.unlock(:flock), Step.remove(:undo))
  entries = [
    ("Diary", make_undo_copy + [lock] + overwrite + [unlock, tidy_up]),
    ("Locks late", make_undo_copy + [lock] + overwrite + [tidy_up, unlock]),
    ("Locks throughout", [lock] + make_undo_copy + overwrite + [tidy_up, unlock]),
  ].map(((name, steps)) => entry(name, "survives_kill", steps, recovery: roll_back))

  unlocked = """
      Recovery:  before each open or save, only while no save is under way, if there's an undo copy,
                 open the document, empty it, copy in the first half of the undo copy,
                 copy in the second half of the undo copy, close it, remove the undo copy
      Provided:  each save's draft has a new name,
                 all the document's names and links share one undo copy,
                 the lock is on a file of its own that is never removed,
                 all the document's names and links share one lock
    """

  expected = """
    == Diary: fits
    {unlocked}

    == Locks late: fits
    {unlocked}

    == Locks throughout: fits
      Recovery:  before each open or save, holding the lock, if there's an undo copy, open the document,
                 empty it, copy in the first half of the undo copy,
                 copy in the second half of the undo copy, close it, remove the undo copy
      Provided:  the lock is on a file of its own that is never removed,
                 all the document's names and links share one lock, each save's draft has a new name,
                 all the document's names and links share one undo copy

    SUMMARY
      Diary             fits
      Locks late        fits
      Locks throughout  fits
    """

  expect judged(entries) == report(0, expected)
}

test "each condition is given once, whichever step calls for it" with scenarios {
  set_time_limit(120s)
  stated = entry(
    "App",
    "",
    write_draft
      + [:replace(:draft, :undo)]
      + write_draft
      + [:replace(:draft, :document), :remove(:undo)],
    recovery: [:remove(:undo)],
  )

  expect sections(judged([stated]))[0] == """
    == App: fits
      Recovery:  before each open or save, only while no save is under way, if there's an undo copy,
                 remove the undo copy
      Provided:  each save's draft has a new name,
                 all the document's names and links share one undo copy
    """
}

test "with no applications, nothing fails to fit" with scenarios {
  set_time_limit(120s)
  expect judged([]) == CommandResult { stdout: scope }
}
