// These use a scripted child, to play folders and writers that misbehave in the middle of a step.
import exec { FakeExec, FakeStreams, Script, ScriptStep, Scripts }
import system { FakeDisk }
import ./child { ChildError }
import ./names { Owner, Run }

with Fs, Disk, FileInfo, FileControl = FakeDisk.new(),
  Exec, Scripts = FakeExec.new(),
  Net = FakeStreams.new()

const replace_step: Step = :replace(:draft, :document)
const old_or_new: List<Sighting> = [:whole(:original), :whole(:long)]

fn test_run() -> Run { Run(Owner { machine: "desk", pid: 12, start_time: 34 }, 7) }

// Returns a lab whose writers read one order, and then do this.
fn lab_with_writers(take then: List<ScriptStep>) -> Lab {
  Exec.register("/proc/self/exe", Script { steps: [:read_until("\n")] + then })
  io.make_folders("./{test_run().folder_name}")
  Lab(".", Scratch.open(io.Folder.open_to_edit("."), test_run()))
}

fn watch_replace(edit lab: Lab) -> Sequence? {
  lab.attempt(trial => trial.confirm_unseen(:first_writer, replace_step, old_or_new))?.sequence
}

// Takes the first trial's document away for a moment, as a share that renames in two parts would.
fn make_gap() {
  path = "{test_run().folder_name}/{test_run().file_name(1, :document)}"
  _ = tasks.sleep(2ms)
  Fs.files.swap_remove(path)
  _ = tasks.sleep(2ms)
  Fs.files[path] = Version.long.bytes()
}

test "the reader sees a gap that has closed again by the end of the step" {
  var lab = lab_with_writers([:sleep(10ms), :stdout("\"done\"\n"), :read_to_end])
  sequence = tasks.cancel_when(
    () => watch_replace(edit lab),
    () => {
      make_gap()
      _ = tasks.sleep(forever)
    },
  )

  expect sequence?.last() == "reader: reads the document during that step and finds it missing"
}

test "a step that's refused while the reader watches says so" {
  var lab = lab_with_writers([:stdout("\{\"held\":\"in use\"}\n"), :read_to_end])
  expect watch_replace(edit lab)?.last()
    == "writer: rename the draft over the document: fails, in use, while a reader watches"
}

test "a step that's refused can disturb the reader all the same" {
  var lab = lab_with_writers([:stdout("\{\"failed\":\"no room\"}\n"), :read_to_end])
  refused = "writer: rename the draft over the document: fails, no room, while a reader watches"
  _ = lab.attempt(trial => {
    Fs.files.swap_remove("{test_run().folder_name}/{trial.name(:document)}")
    watched = trial.watch_step(:first_writer, replace_step, old_or_new)
    expect watched.refusal?.sequence == [refused]
    expect watched.disturbance?.sequence
      == [refused, "reader: reads the document and finds it missing"]
  })
}

test "a document that's still wrong after the step is reported as that" {
  var lab = lab_with_writers([:stdout("\"done\"\n"), :read_to_end])
  (contents, finding) = each(
    (List<u8>(), "finds it empty"),
    (copy Version.short.bytes(), "finds the second new version"),
  )

  mishap = lab.attempt(trial => {
    Fs.files["{test_run().folder_name}/{trial.name(:document)}"] = contents
    trial.confirm_unseen(:first_writer, replace_step, old_or_new)
  })

  expect mishap?.sequence.last() == "reader: reads the document and {finding}"
}

test "a document that can't be read is neither whole nor missing" {
  var lab = lab_with_writers([:stdout("\"done\"\n"), :read_to_end])
  _ = lab.attempt(trial => {
    Fs.denied = ["{test_run().folder_name}/{trial.name(:document)}"]
    expect trial.watch_step(:first_writer, replace_step, old_or_new).disturbance is not none
    expect trial.check(:document, [:missing]) is not none
    Fs.denied = []
  })
}

test "a second writer that fails for another reason wasn't kept out" {
  var lab = lab_with_writers([:stdout("\{\"failed\":\"not supported\"}\n"), :read_to_end])
  mishap = lab.attempt(trial => trial.confirm_kept_out(:second_writer, :lock(:flock)))
  expect mishap?.sequence == ["second writer: take a whole-file lock: fails, not supported"]
}

test "the next trial takes over a writer only if it was released" {
  second_answer: List<ScriptStep> = [:read_until("\n"), :stdout("\{\"failed\":\"again\"}\n")]
  var lab = lab_with_writers([:stdout("\"done\"\n")] + second_answer + [:read_to_end])
  is_released = each(true, false)
  _ = lab.attempt(trial => {
    trial.run(:second_writer, [:flush_folder])
    if is_released { trial.release(:second_writer) }
  })

  expect (lab.attempt(trial => trial.run(:first_writer, [:flush_folder])) is not none)
    == is_released
}

test "a step that hangs has failed" {
  var lab = lab_with_writers([:sleep(1h)])
  mishap = lab.attempt(trial => trial.run(:first_writer, [:lock(:flock)]))
  expect mishap?.sequence.last() == "writer: take a whole-file lock: no answer in 60s"
}

test "a writer that dies by itself is no evidence about the folder" {
  var lab = lab_with_writers([])
  expect lab.attempt(trial => trial.run(:first_writer, [replace_step])) fails ChildError.lost
}
