// These tests give the real main command lines and needs files that it has to refuse.
import server/scenarios { CommandResult, read_file, run_command }
import ./needs_file { entry, run_for, write_needs }
import ./sample_steps { write_draft }
import ./test_machine { crashed_run, leave_file, with_share }

test "a folder that's missing is reported" with scenarios {
  with_share(() => {
    result = run_command("clean nowhere")
    expect result.exit_code == 3 and result.stderr.contains("no such file or folder")
  })
}

test "a writer refuses to work outside a test subfolder" with scenarios {
  with_share(() => { expect run_command("writer . share").exit_code == 2 })
}

test "judge has to be given a needs file" with scenarios {
  with_share(() => {
    result = run_command("judge share")
    expect result.exit_code == 2 and result.stdout == "" and result.stderr.contains("--needs")
  })
}

test "a second --needs is refused, though a flag may be repeated" with scenarios {
  command = each("check", "judge")
  with_share(() => {
    write_needs([entry("Letters", "")])
    result = run_command("{command} share --needs needs.json --needs needs.json")
    expect result.exit_code == 2 and result.stdout == "" and result.stderr.contains("--needs")
    expect run_command("clean share --other-machines --other-machines") == CommandResult {}
  })
}

test "a misspelled need stops the run before it starts" with scenarios {
  with_share(() => {
    run = crashed_run("server")
    leftover = leave_file(run, run.file_name(1, :lock), "")
    result = run_for("check", [entry("App", "one_writter")])
    expect result.exit_code == 2 and result.stdout == "" and read_file(leftover) == ""
    expect result.stderr.contains("applications[0].needs[0]")
  })
}

test "a misstated way stops the run before it starts" with scenarios {
  (misstated, message) = each(
    (
      Text(`{"name": "Letters", "needs": [], "steps": ["remove ../budget"]}`),
      "Letters: step 1 isn't a known step",
    ),
    (
      entry("Payroll", "", write_draft + [:flush, :replace(:draft, :document)]),
      "Payroll: step 5 uses the open file, but none is open",
    ),
  )

  with_share(() => {
    run = crashed_run("server")
    leftover = leave_file(run, run.file_name(1, :lock), "")
    result = run_for(each("check", "judge"), [misstated])
    expect result.exit_code == 2 and result.stdout == "" and read_file(leftover) == ""
    expect result.stderr.starts_with("will-saves-work: --needs: {message}")
  })
}
