import system { FakeDisk }
import ./names { Owner, Run }

with Fs, Disk, FileInfo, FileControl = FakeDisk.new()

fn test_run() -> Run { Run(Owner { machine: "desk", pid: 12, start_time: 34 }, 7) }

fn path_of(role: Role) -> Text { "{test_run().folder_name}/{test_run().file_name(1, role)}" }

fn new_writer() -> Writer {
  Fs.files[path_of(:document)] = Version.original.bytes()
  Writer { scratch: Scratch.open(io.Folder.open_to_edit("."), test_run()) }
}

fn Writer.ask(edit self, step: Step) -> Answer { @answer(Order { trial: 1, actor: :first, step }) }

fn Writer.run(edit self, steps: [Step]) {
  for step in steps { expect @ask(step) == :done }
}

test "a draft replaces the document" {
  var writer = new_writer()
  writer.run([:create(:draft), :write(:first), :write(:second), :flush, :close])
  expect Fs.files[path_of(:document)] == Version.original.bytes()
  writer.run([:replace(:draft, :document), :flush_folder])
  expect Fs.files[path_of(:document)] == Version.first.bytes()
  expect not Fs.files.has(path_of(:draft))
}

test "a copy in two halves is whole" {
  var writer = new_writer()
  writer.run([:create(:undo), :write_copy(:document, :first), :write_copy(:document, :second)])
  expect Fs.files[path_of(:undo)] == Version.original.bytes()
}

test "a lock keeps another writer out until it's given up" {
  lock = each(Lock.all)
  var holder = new_writer(), rival = new_writer()
  holder.run([:lock(lock)])
  expect rival.ask(:lock(lock)) is :held(_)
  holder.run([:unlock(lock)])
  rival.run([:lock(lock)])
}

test "a step that the folder refuses is reported, with no fallback" {
  var writer = new_writer()
  Fs.supports_links = false
  Fs.supports_swaps = false
  Fs.can_sync_folders = false
  writer.run([:create(:draft), :close])
  step: Step = each(Step.link(:document, :backup), :exchange(:draft, :document), :flush_folder)
  expect writer.ask(step) is :failed(_)
}

test "a link to someone's file isn't followed" {
  var writer = new_writer()
  Fs.files["budget"] = "figures"
  file_details.make_symlink_below(io.Folder.open_to_edit("."), path_of(:backup), "../budget")
  expect writer.ask(:open(:backup)) is :failed(_)
  expect writer.ask(:truncate) is :failed(_)
  expect Fs.files["budget"] == "figures".bytes
}
