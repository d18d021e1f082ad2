// These tests look at what runs leave on a simulated machine, when they finish, crash, are
// interrupted or meet each other, and at what `clean` then removes.
import file_details
import io
import sim
import tasks
import server/scenarios {
  CommandResult, HostProcess, main_host, read_file, run_command, start_command, write_file,
}
import ./check_command { ordinary_results }
import ./faulty_folder { lacking, rows }
import ./names { Owner, Role, Run }
import ./needs_file { entry, write_needs }
import ./samples { Version }
import ./steps { Step }
import ./test_machine { crashed_run, expect_share_as_it_began, leave_file, names_in, with_share }

test "clean removes what a crashed run left" with scenarios {
  with_share(() => {
    run = crashed_run("server")
    _ = leave_file(run, run.file_name(1, :document), Version.original.bytes())
    _ = leave_file(run, run.file_name(1, :draft), Version.long.bytes()[..100])
    _ = leave_file(run, run.file_name(1, :lock), "")
    expect run_command("clean share") == CommandResult { stdout: "removed {run.folder_name}\n" }
    expect_share_as_it_began()
  })
}

test "clean keeps what anyone else put there" with scenarios {
  with_share(() => {
    run = crashed_run("server")
    own = leave_file(run, run.file_name(1, :draft), Version.long.bytes())
    edited = leave_file(run, run.file_name(1, :document), "My own notes")
    dropped = leave_file(run, "document", "")
    nested = leave_file(run, "{run.file_name(1, :backup)}/inner", "")
    write_file("share/will-saves-work-results/{run.file_name(1, :draft)}", "")

    result = run_command("clean share")
    expect result.exit_code == 1 and result.stdout.contains("files that aren't the tester's")
    expect read_file(own) is none
    expect read_file(edited) == "My own notes"
    expect read_file(dropped) == "" and read_file(nested) == ""
    expect names_in("share/will-saves-work-results").size == 1
  })
}

test "clean leaves another machine's run alone, unless it's told otherwise" with scenarios {
  with_share(() => {
    run = crashed_run("laptop")
    path = leave_file(run, run.file_name(1, :lock), "")
    expect run_command("clean share").exit_code == 1
    expect read_file(path) == ""
    expect run_command("clean share --other-machines").exit_code == 0
    expect_share_as_it_began()
  })
}

// Runs a check, and stops it before one of its file operations or its writers'.
fn check_stopped_at(operation: Int, stop: concurrent fn()) {
  (_, stopped) =
    sim.pause_at_file_operation(operation, 1m, () => run_command("check share"), _ => stop())
  expect stopped is not none
}

test "clean ignores a folder whose name only begins like a run's" with scenarios {
  with_share(() => {
    write_file("share/will-saves-work-notes/draft", "")
    expect run_command("clean share") == CommandResult {}
    expect read_file("share/will-saves-work-notes/draft") == ""
  })
}

// The names are written out, since a release has to know those that an earlier one gave.
test "clean says what it did with each of another machine's subfolders" with scenarios {
  untouched = "will-saves-work-b2e4a469b0a1597b-41-500-7-4030010c32e7ca6c"
  edited = "will-saves-work-b2e4a469b0a1597b-42-500-7-99a0d928ee4e8eda"
  notes = "99a0d928ee4e8eda-1-document"
  with_share(() => {
    write_file("share/{untouched}/4030010c32e7ca6c-1-lock", "")
    write_file("share/{edited}/99a0d928ee4e8eda-1-lock", "")
    write_file("share/{edited}/{notes}", "My own notes")

    why = "it's another machine's (see clean --other-machines)"
    expect run_command("clean share")
      == CommandResult { exit_code: 1, stdout: "kept {untouched}: {why}\nkept {edited}: {why}\n" }

    expect run_command("clean share --other-machines") == CommandResult {
      exit_code: 1,
      stdout: "removed {untouched}\nkept {edited}: it has files that aren't the tester's: {notes}\n",
    }

    expect names_in("share") == ["budget", edited] and names_in("share/{edited}") == [notes]
    expect read_file("share/{edited}/{notes}") == "My own notes"
  })
}

test "after a crash, clean removes all that the tester made" with scenarios {
  operation = each(List.filled_by(40, at => at + 1) + [200, 1000, 3000, 5000])
  cuts_power = each(false, true)
  with_share(() => {
    main_host().run_function(() => io.sync_tree(".") catch _ { panic("the disk works") })
    check_stopped_at(operation, () => if cuts_power {
      main_host().power_loss()
    } else {
      main_host().kill()
    })

    main_host().start()
    expect run_command("clean share").exit_code == 0
    expect_share_as_it_began()
  })
}

test "Ctrl-C ends a check with no report, and leaves nothing behind" with scenarios {
  with_share(() => {
    process = start_command("check share")
    _ = tasks.sleep(10ms)  // The probe of write times takes longer than this.
    expect names_in("share").size == 2
    process.signal(:int)
    _ = process.wait_for_exit(1m)
    expect process.stdout() == "" and process.stderr() == "will-saves-work: interrupted\n"
    expect_share_as_it_began()
  })
}

// Starts judging a way that leaves every file it may name, and returns once it has a subfolder.
fn start_judge() -> HostProcess {
  steps: List<Step> = [
    :create(:draft),
    :write(:second_half),
    :close,
    :remove(:backup),
    :link(:document, :backup),
    :create(:undo),
    :close,
  ]

  write_needs([entry("App", "", steps)])
  process = start_command("judge share --needs needs.json")
  _ = tasks.sleep(10ms)
  process
}

test "Ctrl-C ends judge with no report, and leaves nothing behind" with scenarios {
  with_share(() => {
    process = start_judge()
    expect names_in("share").size == 2
    process.signal(:int)
    _ = process.wait_for_exit(1m)
    expect process.stdout() == "" and process.stderr() == "will-saves-work: interrupted\n"
    expect_share_as_it_began()
  })
}

test "two judges and a check at once leave each other alone, and clear up a crash" with scenarios {
  set_time_limit(10m)
  with_share(() => {
    run = crashed_run("server")
    _ = leave_file(run, run.file_name(1, :lock), "")
    (first, second) = (start_judge(), start_judge())
    expect run_command("check share").exit_code == 0
    expect first.wait_for_exit(10m) == 1 and second.wait_for_exit(10m) == 1
    expect first.stdout() == second.stdout() and first.stdout().contains("Unmet:     saving\n")
    expect_share_as_it_began()
  })
}

test "two checks and a clean at once leave each other alone" with scenarios {
  set_time_limit(10m)
  with_share(() => {
    (first, second) = (start_command("check share"), start_command("check share"))
    _ = tasks.sleep(10ms)
    expect run_command("clean share").stdout.count("that run is still going") == 2
    expect first.wait_for_exit(10m) == 0 and second.wait_for_exit(10m) == 0
    expect first.stdout() == second.stdout() and lacking(first.stdout()) == [:ignored_case]
    expect_share_as_it_began()
  })
}

test "a full disk ends a check with no report" with scenarios {
  with_share(() => {
    main_host().edit_disk(disk => { disk.free_bytes = 100 })
    result = run_command("check share")
    expect result.exit_code == 3 and result.stdout == ""
    expect_share_as_it_began()
  })
}

test "two cleans at once both succeed" with scenarios {
  with_share(() => {
    run = crashed_run("server")
    for role in [Role.document, :draft] { _ = leave_file(run, run.file_name(1, role), "") }
    results = simulate(only: [], () => tasks.map_index(2, _ => run_command("clean share")))
    expect results.all(result => result.exit_code == 0)
    expect_share_as_it_began()
  })
}

fn is_test_subfolder(path: Str) -> Bool { Run.of_folder(path.trim_prefix("share/")) is not none }

// Describes all that's on the disk outside the test subfolders.
fn describe_outside() -> List<Text> {
  top = io.Folder.open_to_read(".")
  var lines = List<Text>()
  for entry in top.walk("", path => not is_test_subfolder(path)) {
    if is_test_subfolder(entry.name) { continue }
    found = file_details.metadata_in(top, entry.name) else panic("it was just listed")
    lines.push("{entry.name} has mode {found.mode} and inode {found.inode}")

    // Making a test subfolder changes its parent's time, so a folder's isn't compared.
    if found.kind is :file {
      lines.push("{found.links} links, at {found.modified}: {top.read_text(entry.name)}")
    }
  }

  lines
}

fn outside() -> List<Text> {
  main_host().run_function(() => describe_outside() catch e { panic("can't read the disk: {e}") })
}

test "nothing outside the test subfolder changes, during a check or after it" with scenarios {
  set_time_limit(10m)
  with_share(() => {
    own_name = crashed_run("server").file_name(1, :document)
    for path in ["document", "share/document", "share/{own_name}", "share/will-saves-work-1/lock"] {
      write_file(path, Version.original.bytes())
    }

    before = outside()
    process = start_command("check share")
    var looks = 0
    while process.wait_for_exit(5ms) is none {
      expect outside() == before
      looks += 1
    }

    expect looks > 5 and run_command("clean share --other-machines") == CommandResult {}
    expect outside() == before
  })
}

// Starts a check, and returns once it has its subfolder.
fn start_check() -> (HostProcess, Run) {
  process = start_command("check share")
  _ = tasks.sleep(10ms)
  run = names_in("share").filter_map(name => Run.of_folder(name)).first()
  (process, run else panic("the check is under way"))
}

test "a test subfolder is private" with scenarios {
  with_share(() => {
    (_, run) = start_check()
    found = main_host().run_function(() => {
      file_details.metadata("share/{run.folder_name}", false) catch _ { none }
    })

    expect found?.mode == 0o700
  })
}

test "a file that someone saves in the subfolder during a check stays" with scenarios {
  set_time_limit(120s)
  with_share(() => {
    (process, run) = start_check()
    path = leave_file(run, run.file_name(99_999, :document), "My own notes")
    expect process.wait_for_exit(10m) == 3
    expect process.stderr().contains("files that aren't the tester's")
    expect read_file(path) == "My own notes" and names_in("share/{run.folder_name}").size == 1
  })
}

test "a crashed run is cleaned up, even if a live one now has its process id" with scenarios {
  set_time_limit(120s)
  with_share(() => {
    (process, live) = start_check()
    crashed = Run(Owner { ..live.owner, start_time: live.owner.start_time + 1 }, 7)
    _ = leave_file(crashed, crashed.file_name(1, :lock), "")
    output = run_command("clean share --other-machines").stdout
    expect output.contains("removed {crashed.folder_name}\n")
    expect output.contains("kept {live.folder_name}: that run is still going\n")
    expect process.wait_for_exit(10m) == 0 and names_in("share") == ["budget"]
  })
}

test "check cleans up after this machine's crashes, and not another's" with scenarios {
  set_time_limit(120s)
  with_share(() => {
    (here, there) = (crashed_run("server"), crashed_run("laptop"))
    for run in [here, there] { _ = leave_file(run, run.file_name(1, :lock), "") }
    expect run_command("check share").exit_code == 0
    expect names_in("share") == ["budget", there.folder_name]
  })
}

test "a cleanup that's refused is reported, and not taken for done" with scenarios {
  with_share(() => {
    run = crashed_run("server")
    path = leave_file(run, run.file_name(1, :lock), "")
    main_host().edit_disk(disk => disk.denied.push(path))
    result = run_command("clean share")
    expect result.exit_code == 1 and result.stdout.starts_with("couldn't remove {run.folder_name}")
  })
}

test "a run that's still going is left alone by a cleanup that can't see it" with scenarios {
  set_time_limit(120s)
  with_share(() => {
    (process, live) = start_check()
    expect run_command("clean share", program: "container").stdout
      == "kept {live.folder_name}: that run is still going\n"
    expect process.wait_for_exit(10m) == 0 and names_in("share") == ["budget"]
  })
}

// Nothing can stop a cleanup on a desktop that has the same host name, and doesn't see our locks.
test "whenever a run's files are taken away, it gives the right report or none" with scenarios {
  set_time_limit(120s)
  operation = each(List.filled_by(16, at => 3 + 37 * at * at))
  with_share(() => {
    (result, _) = sim.pause_at_file_operation(
      operation,
      1m,
      () => run_command("check share"),
      _ => {
        main_host().edit_disk(disk => disk.files.retain((path, _) => path == "share/budget"))
      },
    )

    if result.exit_code == 0 {
      expect lacking(result.stdout) == [:ignored_case]
      for row in ordinary_results { expect rows(result.stdout).has(row) }
    } else {
      expect result.exit_code == 3 and result.stdout == ""
    }

    expect_share_as_it_began()
  })
}

// A share may keep a removed file's name for as long as someone has it open.
test "a subfolder that won't empty isn't blamed on other people's files" with scenarios {
  faulty_folder.with_fault(:delays_removal, () => {
    run = crashed_run("server")
    _ = leave_file(run, run.file_name(1, :lock), "")
    result = run_command("clean share")
    expect result.exit_code == 1 and result.stdout.starts_with("couldn't remove {run.folder_name}")
  })
}
