// These tests run the real main on a simulated machine.
import file_details
import sim
import system { FakeDisk }
import tasks
import server/scenarios {
  CommandResult, HostProcess, main_host, read_file, run_command, start_command, write_file,
}
import ./faulty_folder { lacking, rows }
import ./features { Feature }
import ./names { Owner, Role, Run }
import ./needs_file { entry, run_for, write_needs }
import ./sample_steps { write_draft }
import ./samples { Version }
import ./steps { Step }
import ./test_machine { crashed_run, expect_share_as_it_began, leave_file, names_in, with_share }

test "clean removes what a crashed run left" with scenarios {
  with_share(() => {
    run = crashed_run("server")
    _ = leave_file(run, run.file_name(1, :document), Version.original.bytes())
    _ = leave_file(run, run.file_name(1, :draft), Version.first.bytes()[..100])
    _ = leave_file(run, run.file_name(1, :lock), "")
    expect run_command("clean share") == CommandResult { stdout: "removed {run.folder_name}\n" }
    expect_share_as_it_began()
  })
}

test "clean keeps what anyone else put there" with scenarios {
  with_share(() => {
    run = crashed_run("server")
    own = leave_file(run, run.file_name(1, :draft), Version.first.bytes())
    edited = leave_file(run, run.file_name(1, :document), "My own notes")
    dropped = leave_file(run, "document", "")
    nested = leave_file(run, "{run.file_name(1, :backup)}/inner", "")
    write_file("share/will-saves-work-results/{run.file_name(1, :draft)}", "")

    result = run_command("clean share")
    expect result.exit_code == 1 and result.stdout.contains("files that aren't the tester's")
    expect read_file(own) is none
    expect read_file(edited) == "My own notes"
    expect read_file(dropped) == "" and read_file(nested) == ""
    expect names_in("share/will-saves-work-results").size == 1
  })
}

test "clean leaves another machine's run alone, unless it's told otherwise" with scenarios {
  with_share(() => {
    run = crashed_run("laptop")
    path = leave_file(run, run.file_name(1, :lock), "")
    expect run_command("clean share").exit_code == 1
    expect read_file(path) == ""
    expect run_command("clean share --other-machines").exit_code == 0
    expect_share_as_it_began()
  })
}

test "a folder that's missing is reported" with scenarios {
  with_share(() => {
    result = run_command("clean nowhere")
    expect result.exit_code == 3 and result.stderr.contains("no such file or folder")
  })
}

test "a writer refuses to work outside a test subfolder" with scenarios {
  with_share(() => { expect run_command("writer . share").exit_code == 2 })
}

test "check probes in a subfolder, and removes it" with scenarios {
  set_time_limit(120s)
  with_share(() => {
    result = run_command("check share")
    expect result.exit_code == 0 and result.stderr == ""
    expect lacking(result.stdout) == [:ignored_case]
    expect_share_as_it_began()
  })
}

// Ways in which a folder differs from an ordinary local one.
type Quirk = no_links | no_exchange | no_flock | no_folder_flush | ignores_case | fixed_mode

fn give_quirk(edit disk: FakeDisk, quirk: Quirk) {
  match quirk {
    :no_links => disk.supports_links = false
    :no_exchange => disk.supports_swaps = false
    :no_flock => disk.has_flock = false
    :no_folder_flush => disk.can_sync_folders = false
    :ignores_case => disk.ignores_case = true
    :fixed_mode => disk.fixed_mode = 0o755
  }
}

table lacking_with(quirk: Quirk) -> List<Feature> {
  :no_links        => [:hard_links, :symbolic_links, :ignored_case]
  :no_exchange     => [:exchanging, :ignored_case]
  :no_flock        => [:whole_file_locks, :ignored_case]
  :no_folder_flush => [:folder_flush, :ignored_case]
  :ignores_case    => [:distinct_case]
  :fixed_mode      => [:permissions, :ignored_case]
}

test "the probes find just what a folder lacks" with scenarios {
  set_time_limit(120s)
  quirk = each(Quirk.all)
  with_share(() => {
    main_host().edit_disk(disk => give_quirk(edit disk, quirk))
    expect lacking(run_command("check share").stdout) == lacking_with(quirk)
    expect_share_as_it_began()
  })
}

// Worked out by hand from what each method does. The columns are saves, readers, kill, resave,
// writers, backup, mode, link and symlink.
const ordinary_results: List<Text> = [
  "rename ok ok ok ok FAIL FAIL ok FAIL FAIL",
  "link-backup ok ok ok ok FAIL ok ok FAIL FAIL",
  "exchange ok ok ok ok FAIL ok ok FAIL FAIL",
  "undo-copy ok FAIL ok ok FAIL ok ok ok ok",
  "flock-rename ok ok ok ok ok FAIL ok FAIL FAIL",
  "flock-link-backup ok ok ok ok ok ok ok FAIL FAIL",
  "flock-undo-copy ok FAIL ok ok ok ok ok ok ok",
  "range-lock-rename ok ok ok ok ok FAIL ok FAIL FAIL",
  "range-lock-undo-copy ok FAIL ok ok ok ok ok ok ok",
  "lock-file-rename ok ok ok FAIL ok FAIL ok FAIL FAIL",
  "unflushed-rename ok ok ok ok FAIL FAIL ok FAIL FAIL",
  "unflushed-flock-rename ok ok ok ok ok FAIL ok FAIL FAIL",
  "move-aside ok FAIL FAIL FAIL FAIL ok FAIL FAIL FAIL",
  "delete-first ok FAIL FAIL ok FAIL FAIL ok FAIL FAIL",
  "overwrite ok FAIL FAIL ok FAIL FAIL ok ok ok",
]

test "the trials find each method's known weaknesses, and no others" with scenarios {
  set_time_limit(120s)
  with_share(() => {
    found = rows(run_command("check share").stdout)
    for row in ordinary_results { expect found.has(row) }
  })
}

// Checks the share for some applications, each given as its needs with spaces between them.
fn check_for(applications: [Str]) -> CommandResult {
  run_for("check", applications.map(needs => entry("App", needs)))
}

fn headlines(result: CommandResult) -> List<Str> {
  result.stdout.lines().filter_map(line => line.strip_prefix("== App: "))
}

test "each application gets the method that its needs call for" with scenarios {
  set_time_limit(120s)
  cases: List<(Str, Str)> = [
    ("", "recommended: rename"),
    ("whole_for_readers keeps_previous", "recommended: link-backup"),
    ("survives_kill keeps_symbolic_links", "recommended: undo-copy"),
    ("one_writer saves_after_kill", "recommended: flock-rename"),
    ("whole_for_readers keeps_hard_links", "NO METHOD meets its needs here"),
    ("case_insensitive", "NO METHOD meets its needs here"),
  ]

  with_share(() => {
    result = check_for(cases.map(case => case.0))
    expect headlines(result) == cases.map(case => case.1)
    expect result.exit_code == 1
  })
}

test "surviving a kill passes the check, but isn't taken for surviving a power cut" with scenarios {
  set_time_limit(120s)
  (needs, exit_code, headline) = each(
    ("survives_kill", 0, "recommended: rename"),
    (
      "survives_kill survives_power_cut",
      1,
      "NOT CONFIRMED: a power cut wasn't tested. The candidate is rename",
    ),
  )

  with_share(() => {
    result = check_for([needs])
    expect headlines(result) == [headline] and result.exit_code == exit_code
    expect result.stdout.contains("No power cut was tested.")
  })
}

test "the advice follows what the folder can do" with scenarios {
  set_time_limit(120s)
  (quirk, needs, headline) = each(
    (Quirk.no_links, "keeps_previous", "recommended: exchange"),
    (Quirk.no_links, "keeps_hard_links", "NO METHOD meets its needs here"),
    (Quirk.no_flock, "one_writer", "recommended: range-lock-rename"),
    (Quirk.no_folder_flush, "survives_kill", "recommended: unflushed-rename"),
    (Quirk.no_folder_flush, "one_writer", "recommended: unflushed-flock-rename"),
    (Quirk.no_folder_flush, "survives_power_cut", "NO METHOD meets its needs here"),
    (Quirk.ignores_case, "case_insensitive", "recommended: rename"),
    (Quirk.fixed_mode, "survives_kill", "recommended: rename"),
    (Quirk.fixed_mode, "keeps_permissions", "NO METHOD meets its needs here"),
  )

  with_share(() => {
    main_host().edit_disk(disk => give_quirk(edit disk, quirk))
    expect headlines(check_for([needs])) == [headline]
  })
}

test "a misspelled need stops the run before it starts" with scenarios {
  with_share(() => {
    run = crashed_run("server")
    leftover = leave_file(run, run.file_name(1, :lock), "")
    result = check_for(["one_writter"])
    expect result.exit_code == 2 and result.stdout == "" and read_file(leftover) == ""
    expect result.stderr.contains("applications[0].needs[0]")
  })
}

test "a misstated way stops the run before it starts" with scenarios {
  (misstated, message) = each(
    (
      Text(`{"name": "Letters", "needs": [], "steps": ["remove ../budget"]}`),
      "Letters: step 1 isn't a known step",
    ),
    (
      entry("Payroll", "", write_draft + [:flush, :replace(:draft, :document)]),
      "Payroll: step 5 uses the open file, but none is open",
    ),
  )

  with_share(() => {
    run = crashed_run("server")
    leftover = leave_file(run, run.file_name(1, :lock), "")
    result = run_for(each("check", "judge"), [misstated])
    expect result.exit_code == 2 and result.stdout == "" and read_file(leftover) == ""
    expect result.stderr.starts_with("will-saves-work: --needs: {message}")
  })
}

test "check says the same whatever way an application states" with scenarios {
  set_time_limit(10m)
  needs = "one_writer keeps_previous saves_after_kill"
  steps: List<Step> = [:lock(:range)]
    + write_draft
    + [:exchange(:draft, :document), :rename(:draft, :backup), :unlock(:range)]
  entries = [
    entry("App", needs),
    entry("App", needs, method: "overwrite"),
    entry("App", needs, steps),
  ]

  with_share(() => {
    results = entries.map(stated => run_for("check", [stated]))
    expect results[0].exit_code == 0 and results.all(result => result == results[0])
  })
}

test "judge has to be given a needs file" with scenarios {
  with_share(() => {
    result = run_command("judge share")
    expect result.exit_code == 2 and result.stdout == "" and result.stderr.contains("--needs")
  })
}

test "a second --needs is refused, though a flag may be repeated" with scenarios {
  command = each("check", "judge")
  with_share(() => {
    write_needs([entry("Letters", "")])
    result = run_command("{command} share --needs needs.json --needs needs.json")
    expect result.exit_code == 2 and result.stdout == "" and result.stderr.contains("--needs")
    expect run_command("clean share --other-machines --other-machines") == CommandResult {}
  })
}

const rejected_for_kills = """
    Rejected:  move-aside
      Fails survives_kill (after a kill and a restart, the document is whole):
        1. writer: rename the document over the backup
        2. writer: is killed
        3. reader: reads the document and finds it missing

    Rejected:  delete-first
      Fails survives_kill (after a kill and a restart, the document is whole):
        1. writer: create a draft
        2. writer: try to give it the document's permissions
        3. writer: write the first half
        4. writer: write the second half
        5. writer: close it
        6. writer: remove the document
        7. writer: is killed
        8. reader: reads the document and finds it missing

    Rejected:  overwrite
      Fails survives_kill (after a kill and a restart, the document is whole):
        1. writer: open the document
        2. writer: empty it
        3. writer: is killed
        4. reader: reads the document and finds it empty
  """

test "each rejected method comes with its shortest failing sequence" with scenarios {
  set_time_limit(120s)
  with_share(() => {
    output = check_for(["survives_kill"]).stdout
    expect output.contains(rejected_for_kills)
    expect output.count("Rejected:") == 3
  })
}

test "a method that a probe rules out comes with that probe's sequence" with scenarios {
  set_time_limit(120s)
  with_share(() => {
    main_host().edit_disk(disk => give_quirk(edit disk, :no_links))
    expect check_for([""]).stdout.contains(
      "  Rejected:  link-backup, flock-link-backup\n"
        + "    Relies on hard links, which didn't work:\n"
        + "      1. writer: hard-link the document as the other name: fails, "
    )
  })
}

// Runs a check, and stops it before one of its file operations or its writers'.
fn check_stopped_at(operation: Int, stop: concurrent fn()) {
  (_, stopped) =
    sim.pause_at_file_operation(operation, 1m, () => run_command("check share"), _ => stop())
  expect stopped is not none
}

test "after a crash, clean removes all that the tester made" with scenarios {
  operation = each(List.filled_by(40, at => at + 1) + [200, 1000, 3000, 5000])
  cuts_power = each(false, true)
  with_share(() => {
    main_host().run_function(() => io.sync_tree(".") catch _ { panic("the disk works") })
    check_stopped_at(operation, () => if cuts_power {
      main_host().power_loss()
    } else {
      main_host().kill()
    })

    main_host().start()
    expect run_command("clean share").exit_code == 0
    expect_share_as_it_began()
  })
}

test "Ctrl-C ends a check with no report, and leaves nothing behind" with scenarios {
  with_share(() => {
    process = start_command("check share")
    _ = tasks.sleep(10ms)  // The probe of write times takes longer than this.
    expect names_in("share").size == 2
    process.signal(:int)
    _ = process.wait_for_exit(1m)
    expect process.stdout() == "" and process.stderr() == "will-saves-work: interrupted\n"
    expect_share_as_it_began()
  })
}

// Starts judging a way that leaves every file it may name, and returns once it has a subfolder.
fn start_judge() -> HostProcess {
  steps: List<Step> = [
    :create(:draft),
    :write(:second),
    :close,
    :remove(:backup),
    :link(:document, :backup),
    :create(:undo),
    :close,
  ]

  write_needs([entry("App", "", steps)])
  process = start_command("judge share --needs needs.json")
  _ = tasks.sleep(10ms)
  process
}

test "Ctrl-C ends judge with no report, and leaves nothing behind" with scenarios {
  with_share(() => {
    process = start_judge()
    expect names_in("share").size == 2
    process.signal(:int)
    _ = process.wait_for_exit(1m)
    expect process.stdout() == "" and process.stderr() == "will-saves-work: interrupted\n"
    expect_share_as_it_began()
  })
}

test "two judges and a check at once leave each other alone, and clear up a crash" with scenarios {
  set_time_limit(10m)
  with_share(() => {
    run = crashed_run("server")
    _ = leave_file(run, run.file_name(1, :lock), "")
    (first, second) = (start_judge(), start_judge())
    expect run_command("check share").exit_code == 0
    expect first.wait_for_exit(10m) == 1 and second.wait_for_exit(10m) == 1
    expect first.stdout() == second.stdout() and first.stdout().contains("Unmet:     saving\n")
    expect_share_as_it_began()
  })
}

test "two checks and a clean at once leave each other alone" with scenarios {
  set_time_limit(10m)
  with_share(() => {
    (first, second) = (start_command("check share"), start_command("check share"))
    _ = tasks.sleep(10ms)
    expect run_command("clean share").stdout.count("that run is still going") == 2
    expect first.wait_for_exit(10m) == 0 and second.wait_for_exit(10m) == 0
    expect first.stdout() == second.stdout() and lacking(first.stdout()) == [:ignored_case]
    expect_share_as_it_began()
  })
}

test "a full disk ends a check with no report" with scenarios {
  with_share(() => {
    main_host().edit_disk(disk => { disk.free_bytes = 100 })
    result = run_command("check share")
    expect result.exit_code == 3 and result.stdout == ""
    expect_share_as_it_began()
  })
}

test "two cleans at once both succeed" with scenarios {
  with_share(() => {
    run = crashed_run("server")
    for role in [Role.document, :draft] { _ = leave_file(run, run.file_name(1, role), "") }
    results = simulate(only: [], () => tasks.map_index(2, _ => run_command("clean share")))
    expect results.all(result => result.exit_code == 0)
    expect_share_as_it_began()
  })
}

test "an application is told to look for an undo copy only while it holds the lock" with scenarios {
  set_time_limit(120s)
  with_share(() => {
    expect check_for(["one_writer keeps_hard_links survives_kill"]).stdout
      .contains("Recovery:  before each open or save, holding the lock, if there's an undo copy,")
  })
}

fn is_test_subfolder(path: Str) -> Bool { Run.of_folder(path.trim_prefix("share/")) is not none }

// Describes all that's on the disk outside the test subfolders.
fn describe_outside() -> List<Text> {
  top = io.Folder.open_to_read(".")
  var lines = List<Text>()
  for entry in top.walk("", path => not is_test_subfolder(path)) {
    if is_test_subfolder(entry.name) { continue }
    found = file_details.metadata_in(top, entry.name) else panic("it was just listed")
    lines.push("{entry.name} has mode {found.mode} and inode {found.inode}")

    // Making a test subfolder changes its parent's time, so a folder's isn't compared.
    if found.kind is :file {
      lines.push("{found.links} links, at {found.modified}: {top.read_text(entry.name)}")
    }
  }

  lines
}

fn outside() -> List<Text> {
  main_host().run_function(() => describe_outside() catch e { panic("can't read the disk: {e}") })
}

test "nothing outside the test subfolder changes, during a check or after it" with scenarios {
  set_time_limit(10m)
  with_share(() => {
    own_name = crashed_run("server").file_name(1, :document)
    for path in ["document", "share/document", "share/{own_name}", "share/will-saves-work-1/lock"] {
      write_file(path, Version.original.bytes())
    }

    before = outside()
    process = start_command("check share")
    var looks = 0
    while process.wait_for_exit(5ms) is none {
      expect outside() == before
      looks += 1
    }

    expect looks > 5 and run_command("clean share --other-machines") == CommandResult {}
    expect outside() == before
  })
}

// Starts a check, and returns once it has its subfolder.
fn start_check() -> (HostProcess, Run) {
  process = start_command("check share")
  _ = tasks.sleep(10ms)
  run = names_in("share").filter_map(name => Run.of_folder(name)).first()
  (process, run else panic("the check is under way"))
}

test "a test subfolder is private" with scenarios {
  with_share(() => {
    (_, run) = start_check()
    found = main_host().run_function(() => {
      file_details.metadata("share/{run.folder_name}", false) catch _ { none }
    })

    expect found?.mode == 0o700
  })
}

test "a file that someone saves in the subfolder during a check stays" with scenarios {
  set_time_limit(120s)
  with_share(() => {
    (process, run) = start_check()
    path = leave_file(run, run.file_name(99_999, :document), "My own notes")
    expect process.wait_for_exit(10m) == 3
    expect process.stderr().contains("files that aren't the tester's")
    expect read_file(path) == "My own notes" and names_in("share/{run.folder_name}").size == 1
  })
}

test "a crashed run is cleaned up, even if a live one now has its process id" with scenarios {
  set_time_limit(120s)
  with_share(() => {
    (process, live) = start_check()
    crashed = Run(Owner { ..live.owner, start_time: live.owner.start_time + 1 }, 7)
    _ = leave_file(crashed, crashed.file_name(1, :lock), "")
    output = run_command("clean share --other-machines").stdout
    expect output.contains("removed {crashed.folder_name}\n")
    expect output.contains("kept {live.folder_name}: that run is still going\n")
    expect process.wait_for_exit(10m) == 0 and names_in("share") == ["budget"]
  })
}

test "check cleans up after this machine's crashes, and not another's" with scenarios {
  set_time_limit(120s)
  with_share(() => {
    (here, there) = (crashed_run("server"), crashed_run("laptop"))
    for run in [here, there] { _ = leave_file(run, run.file_name(1, :lock), "") }
    expect run_command("check share").exit_code == 0
    expect names_in("share") == ["budget", there.folder_name]
  })
}

test "a cleanup that's refused is reported, and not taken for done" with scenarios {
  with_share(() => {
    run = crashed_run("server")
    path = leave_file(run, run.file_name(1, :lock), "")
    main_host().edit_disk(disk => disk.denied.push(path))
    result = run_command("clean share")
    expect result.exit_code == 1 and result.stdout.starts_with("couldn't remove {run.folder_name}")
  })
}

test "a run that's still going is left alone by a cleanup that can't see it" with scenarios {
  set_time_limit(120s)
  with_share(() => {
    (process, live) = start_check()
    expect run_command("clean share", program: "container").stdout
      == "kept {live.folder_name}: that run is still going\n"
    expect process.wait_for_exit(10m) == 0 and names_in("share") == ["budget"]
  })
}

// Nothing can stop a cleanup on a desktop that has the same host name, and doesn't see our locks.
test "whenever a run's files are taken away, it gives the right report or none" with scenarios {
  set_time_limit(120s)
  operation = each(List.filled_by(16, at => 3 + 37 * at * at))
  with_share(() => {
    (result, _) = sim.pause_at_file_operation(
      operation,
      1m,
      () => run_command("check share"),
      _ => {
        main_host().edit_disk(disk => disk.files.retain((path, _) => path == "share/budget"))
      },
    )

    if result.exit_code == 0 {
      expect lacking(result.stdout) == [:ignored_case]
      for row in ordinary_results { expect rows(result.stdout).has(row) }
    } else {
      expect result.exit_code == 3 and result.stdout == ""
    }

    expect_share_as_it_began()
  })
}

// A share may keep a removed file's name for as long as someone has it open.
test "a subfolder that won't empty isn't blamed on other people's files" with scenarios {
  faulty_folder.with_fault(:delays_removal, () => {
    run = crashed_run("server")
    _ = leave_file(run, run.file_name(1, :lock), "")
    result = run_command("clean share")
    expect result.exit_code == 1 and result.stdout.starts_with("couldn't remove {run.folder_name}")
  })
}
