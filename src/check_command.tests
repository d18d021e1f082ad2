// These tests run `check` on a simulated machine, and read its findings and its advice.
import system { FakeDisk }
import server/scenarios { CommandResult, main_host, run_command }
import ./faulty_folder { lacking, rows }
import ./features { Feature }
import ./needs_file { entry, run_for }
import ./sample_steps { write_draft }
import ./steps { Step }
import ./test_machine { expect_share_as_it_began, with_share }

test "check probes in a subfolder, and removes it" with scenarios {
  set_time_limit(120s)
  with_share(() => {
    result = run_command("check share")
    expect result.exit_code == 0 and result.stderr == ""
    expect lacking(result.stdout) == [:ignored_case]
    expect_share_as_it_began()
  })
}

// Ways in which a folder differs from an ordinary local one.
type Quirk = no_links | no_exchange | no_flock | no_folder_flush | ignores_case | fixed_mode

fn give_quirk(edit disk: FakeDisk, quirk: Quirk) {
  match quirk {
    :no_links => disk.supports_links = false
    :no_exchange => disk.supports_swaps = false
    :no_flock => disk.has_flock = false
    :no_folder_flush => disk.can_sync_folders = false
    :ignores_case => disk.ignores_case = true
    :fixed_mode => disk.fixed_mode = 0o755
  }
}

table lacking_with(quirk: Quirk) -> List<Feature> {
  :no_links        => [:hard_links, :symbolic_links, :ignored_case]
  :no_exchange     => [:exchanging, :ignored_case]
  :no_flock        => [:whole_file_locks, :ignored_case]
  :no_folder_flush => [:folder_flush, :ignored_case]
  :ignores_case    => [:distinct_case]
  :fixed_mode      => [:permissions, :ignored_case]
}

test "the probes find just what a folder lacks" with scenarios {
  set_time_limit(120s)
  quirk = each(Quirk.all)
  with_share(() => {
    main_host().edit_disk(disk => give_quirk(edit disk, quirk))
    expect lacking(run_command("check share").stdout) == lacking_with(quirk)
    expect_share_as_it_began()
  })
}

// Worked out by hand from what each method does. The columns are saves, readers, kill, resave,
// writers, backup, mode, link and symlink.
pub const ordinary_results: List<Text> = [
  "rename ok ok ok ok FAIL FAIL ok FAIL FAIL",
  "link-backup ok ok ok ok FAIL ok ok FAIL FAIL",
  "exchange ok ok ok ok FAIL ok ok FAIL FAIL",
  "undo-copy ok FAIL ok ok FAIL ok ok ok ok",
  "flock-rename ok ok ok ok ok FAIL ok FAIL FAIL",
  "flock-link-backup ok ok ok ok ok ok ok FAIL FAIL",
  "flock-undo-copy ok FAIL ok ok ok ok ok ok ok",
  "range-lock-rename ok ok ok ok ok FAIL ok FAIL FAIL",
  "range-lock-undo-copy ok FAIL ok ok ok ok ok ok ok",
  "lock-file-rename ok ok ok FAIL ok FAIL ok FAIL FAIL",
  "unflushed-rename ok ok ok ok FAIL FAIL ok FAIL FAIL",
  "unflushed-flock-rename ok ok ok ok ok FAIL ok FAIL FAIL",
  "move-aside ok FAIL FAIL FAIL FAIL ok FAIL FAIL FAIL",
  "delete-first ok FAIL FAIL ok FAIL FAIL ok FAIL FAIL",
  "overwrite ok FAIL FAIL ok FAIL FAIL ok ok ok",
]

test "the trials find each method's known weaknesses, and no others" with scenarios {
  set_time_limit(120s)
  with_share(() => {
    found = rows(run_command("check share").stdout)
    for row in ordinary_results { expect found.has(row) }
    expect found.has("HOW THE METHODS DID (752 writers killed, one after each step)")
  })
}

// Checks the share for some applications, each given as its needs with spaces between them.
fn check_for(applications: [Str]) -> CommandResult {
  run_for("check", applications.map(needs => entry("App", needs)))
}

fn headlines(result: CommandResult) -> List<Str> {
  result.stdout.lines().filter_map(line => line.strip_prefix("== App: "))
}

test "each application gets the method that its needs call for" with scenarios {
  set_time_limit(120s)
  cases: List<(Str, Str)> = [
    ("", "recommended: rename"),
    ("whole_for_readers keeps_previous", "recommended: link-backup"),
    ("survives_kill keeps_symbolic_links", "recommended: undo-copy"),
    ("one_writer saves_after_kill", "recommended: flock-rename"),
    ("whole_for_readers keeps_hard_links", "NO METHOD meets its needs here"),
    ("case_insensitive", "NO METHOD meets its needs here"),
  ]

  with_share(() => {
    result = check_for(cases.map(case => case.0))
    expect headlines(result) == cases.map(case => case.1)
    expect result.exit_code == 1
  })
}

test "surviving a kill passes the check, but isn't taken for surviving a power cut" with scenarios {
  set_time_limit(120s)
  (needs, exit_code, headline) = each(
    ("survives_kill", 0, "recommended: rename"),
    (
      "survives_kill survives_power_cut",
      1,
      "NOT CONFIRMED: a power cut wasn't tested. The candidate is rename",
    ),
  )

  with_share(() => {
    result = check_for([needs])
    expect headlines(result) == [headline] and result.exit_code == exit_code
    expect result.stdout.contains("No power cut was tested.")
  })
}

test "the advice follows what the folder can do" with scenarios {
  set_time_limit(120s)
  (quirk, needs, headline) = each(
    (Quirk.no_links, "keeps_previous", "recommended: exchange"),
    (Quirk.no_links, "keeps_hard_links", "NO METHOD meets its needs here"),
    (Quirk.no_flock, "one_writer", "recommended: range-lock-rename"),
    (Quirk.no_folder_flush, "survives_kill", "recommended: unflushed-rename"),
    (Quirk.no_folder_flush, "one_writer", "recommended: unflushed-flock-rename"),
    (Quirk.no_folder_flush, "survives_power_cut", "NO METHOD meets its needs here"),
    (Quirk.ignores_case, "case_insensitive", "recommended: rename"),
    (Quirk.fixed_mode, "survives_kill", "recommended: rename"),
    (Quirk.fixed_mode, "keeps_permissions", "NO METHOD meets its needs here"),
  )

  with_share(() => {
    main_host().edit_disk(disk => give_quirk(edit disk, quirk))
    expect headlines(check_for([needs])) == [headline]
  })
}

test "an application is told to look for an undo copy only while it holds the lock" with scenarios {
  set_time_limit(120s)
  with_share(() => {
    expect check_for(["one_writer keeps_hard_links survives_kill"]).stdout
      .contains("Recovery:  before each open or save, holding the lock, if there's an undo copy,")
  })
}

test "check says the same whatever way an application states" with scenarios {
  set_time_limit(10m)
  needs = "one_writer keeps_previous saves_after_kill"
  steps: List<Step> = [:lock(:range)]
    + write_draft
    + [:exchange(:draft, :document), :rename(:draft, :backup), :unlock(:range)]
  entries = [
    entry("App", needs),
    entry("App", needs, method: "overwrite"),
    entry("App", needs, steps),
  ]

  with_share(() => {
    results = entries.map(stated => run_for("check", [stated]))
    expect results[0].exit_code == 0 and results.all(result => result == results[0])
  })
}

const rejected_for_kills = """
    Rejected:  move-aside
      Fails survives_kill (after a kill and a restart, the document is whole):
        1. writer: rename the document over the backup
        2. writer: is killed
        3. reader: reads the document and finds it missing

    Rejected:  delete-first
      Fails survives_kill (after a kill and a restart, the document is whole):
        1. writer: create a draft
        2. writer: try to give it the document's permissions
        3. writer: write the first half
        4. writer: write the second half
        5. writer: close it
        6. writer: remove the document
        7. writer: is killed
        8. reader: reads the document and finds it missing

    Rejected:  overwrite
      Fails survives_kill (after a kill and a restart, the document is whole):
        1. writer: open the document
        2. writer: empty it
        3. writer: is killed
        4. reader: reads the document and finds it empty
  """

test "each rejected method comes with its shortest failing sequence" with scenarios {
  set_time_limit(120s)
  with_share(() => {
    output = check_for(["survives_kill"]).stdout
    expect output.contains(rejected_for_kills)
    expect output.count("Rejected:") == 3
  })
}

test "a method that a probe rules out comes with that probe's sequence" with scenarios {
  set_time_limit(120s)
  with_share(() => {
    main_host().edit_disk(disk => give_quirk(edit disk, :no_links))
    expect check_for([""]).stdout.contains(
      "  Rejected:  link-backup, flock-link-backup\n"
        + "    Relies on hard links, which didn't work:\n"
        + "      1. writer: hard-link the document as the other name: fails, "
    )
  })
}
