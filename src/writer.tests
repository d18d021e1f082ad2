import system { FakeDisk }
import ./methods { Method }
import ./names { Owner, Run }
import ./reader { Sighting }
import ./ways { Way }
import ./wording

with Fs, Disk, FileInfo, FileControl = FakeDisk.new()

fn test_run() -> Run { Run(Owner { machine: "desk", pid: 12, start_time: 34 }, 7) }

fn path_of(role: Role) -> Text { "{test_run().folder_name}/{test_run().file_name(1, role)}" }

fn start_writer() -> Writer {
  Writer { scratch: Scratch.open(io.Folder.open_to_edit("."), test_run()) }
}

fn new_writer() -> Writer {
  Fs.files[path_of(:document)] = Version.original.bytes()
  start_writer()
}

fn Writer.ask(edit self, step: Step) -> Answer {
  @answer(Order { trial: 1, actor: :first_writer, version: :long, step })
}

fn Writer.run(edit self, steps: [Step]) {
  for step in steps { expect @ask(step) == :done }
}

test "a draft replaces the document" {
  var writer = new_writer()
  writer.run([:create(:draft), :write(:first_half), :write(:second_half), :flush, :close])
  expect Fs.files[path_of(:document)] == Version.original.bytes()
  writer.run([:replace(:draft, :document), :flush_folder])
  expect Fs.files[path_of(:document)] == Version.long.bytes()
  expect not Fs.files.has(path_of(:draft))
}

test "a copy in two halves is whole" {
  var writer = new_writer()
  writer.run([
    :create(:undo),
    :write_copy(:document, :first_half),
    :write_copy(:document, :second_half),
  ])
  expect Fs.files[path_of(:undo)] == Version.original.bytes()
}

test "a lock keeps another writer out until it's given up" {
  lock = each(Lock.all)
  var holder = new_writer(), rival = new_writer()
  holder.run([:lock(lock)])
  expect rival.ask(:lock(lock)) is :held(_)
  holder.run([:unlock(lock)])
  rival.run([:lock(lock)])
}

// POSIX lets fcntl answer with either EAGAIN or EACCES.
test "a byte-range lock that's denied is held by someone else" {
  var writer = new_writer()
  Disk.lock.answer_next(:failed(:denied))
  expect writer.ask(:lock(:range)) is :held(_)
}

test "a step that the folder refuses is reported, with no fallback" {
  var writer = new_writer()
  Fs.supports_links = false
  Fs.supports_swaps = false
  Fs.can_sync_folders = false
  writer.run([:create(:draft), :close])
  step: Step = each(Step.link(:document, :backup), :exchange(:draft, :document), :flush_folder)
  expect writer.ask(step) is :failed(_)
}

test "a link to someone's file isn't followed" {
  var writer = new_writer()
  Fs.files["budget"] = "figures"
  file_details.make_symlink_below(io.Folder.open_to_edit("."), path_of(:backup), "../budget")
  expect writer.ask(:open(:backup)) is :failed(_)
  expect writer.ask(:truncate) is :failed(_)
  expect Fs.files["budget"] == "figures".bytes
}

test "a link to someone's file in the subfolder isn't followed either" {
  var writer = new_writer()
  Fs.files["{test_run().folder_name}/notes"] = "mine"
  file_details.make_symlink_below(io.Folder.open_to_edit("."), path_of(:backup), "notes")
  expect writer.ask(:open(:backup)) is :failed(_)
}

// A network share may only report a lost write when the file is closed.
test "a close that fails is reported" {
  var writer = new_writer()
  writer.run([:create(:draft), :write(:first_half)])
  Disk.close.answer_next(:failed(:full))
  expect writer.ask(:close) is :failed(_)
}

// A new file's permissions come from the umask, so any that it keeps could expose the document.
// move-aside keeps them for the document itself, and the report says that it fails.
test "whatever a method has written in has the document's permissions, after every step" {
  method = each(Method.all.filter(method => method is not :move_aside))
  mode = each(0o640, 0o660)
  var writer = new_writer()
  file_details.set_metadata(writer.scratch.folder, test_run().file_name(1, :document), mode: mode)
  for step in method.steps() {
    writer.run([step])
    for name in writer.scratch.folder.list_names() {
      file = file_details.metadata_in(writer.scratch.folder, name) else panic("it was just listed")
      expect file.size == 0 or file.mode == mode
    }
  }
}

// The simulated disk honors flushes, and a power cut loses a different part of the rest for each
// seed. So these show that a candidate's steps are right, and nothing about a real disk.
const power_cut_seeds = 12

// Starts from a flushed old version, takes these steps and dies.
fn save_until_killed(steps: [Step]) {
  io.remove_tree("./{test_run().folder_name}")
  var writer = new_writer()
  io.sync_tree(".")
  writer.run(steps)
}

// Cuts the power, and returns what the application then finds.
fn document_after_power_cut(method: Method, seed: Int) -> Sighting {
  Disk.restart(seed)
  var writer = start_writer()
  if Fs.files.has(path_of(:undo)) { writer.run(method.recovery()) }
  reader.look(writer.scratch.folder.handle.below(test_run().file_name(1, :document)))
}

fn survives_power_cuts(method: Method) -> Bool {
  steps = method.steps()
  for steps_done in 1..=steps.size {
    for seed in 0..power_cut_seeds {
      save_until_killed(steps[..steps_done])
      found = document_after_power_cut(method, seed)
      is_unsaved = steps_done < steps.size and found == :whole(:original)
      if found != :whole(:long) and not is_unsaved { return false }
    }
  }

  true
}

test "just the methods that flush survive a simulated power cut after each step" {
  method = each(Method.all)
  expect survives_power_cuts(method) == method.flushes
}

test "a power cut while a killed save is being rolled back leaves the old version" {
  method = each(Method.all.filter(method => not method.recovery().is_empty()))
  (save, recovery) = (method.steps(), method.recovery())
  for killed_after in 1..=save.size {
    for cut_after in 1..=recovery.size {
      for seed in 0..power_cut_seeds {
        save_until_killed(save[..killed_after])
        if not Fs.files.has(path_of(:undo)) { break }
        var writer = start_writer()
        writer.run(recovery[..cut_after])
        expect document_after_power_cut(method, seed) == :whole(:original)
      }
    }
  }
}

test "a recovery that's killed partway is finished by the next one" {
  method = each(Method.all.filter(method => not method.recovery().is_empty()))
  (save, recovery) = (method.steps(), method.recovery())
  for killed_after in 1..=save.size {
    for stopped_after in 1..=recovery.size {
      save_until_killed(save[..killed_after])
      if not Fs.files.has(path_of(:undo)) { break }
      for steps in [recovery[..stopped_after], recovery[..]] {
        var writer = start_writer()
        if Fs.files.has(path_of(:undo)) { writer.run(steps) }
      }

      expect Fs.files[path_of(:document)] == Version.original.bytes()
      expect not Fs.files.has(path_of(:undo))
    }
  }
}

// The files that an application's steps may name.
table Named | role: Role {
  document  | :document
  draft     | :draft
  backup    | :backup
  undo      | :undo
}

type NameChange = create(Named) | remove(Named) | rename(Named, Named) | link(Named, Named)

fn steps_for(changes: [NameChange]) -> List<Step> {
  changes.flat_map(change => {
    steps: List<Step> = match change {
      :create(file) => [:remove(file.role), :create(file.role), :close]
      :remove(file) => [:remove(file.role)]
      :rename(from, to) if from != to => [:rename(from.role, to.role)]
      :link(from, to) if from != to => [:link(from.role, to.role)]
      else => []
    }

    steps
  })
}

// Carries out steps with a new draft until one fails, and returns true if none did.
fn run_as_foreseen(way: Way, steps: [Step]) -> Bool {
  var writer = start_writer()
  writer.run([:remove(:draft)])
  for step in steps {
    if step is :rename(from, to) and Fs.files.has(path_of(to)) {
      expect way.actions().has(:replace(from, to))
    }

    if writer.ask(step) is not :done { return false }
  }

  true
}

test "every rename that lands on a taken name was foreseen as a replacement" (
  save: List<NameChange>,
  recovery: List<NameChange>,
  kills: List<u8>,
) {
  way = Way { steps: [:flush_folder] + steps_for(save), recovery: steps_for(recovery) }
  _ = new_writer()
  for kill in kills + [255, 255] {
    _ = run_as_foreseen(way, way.steps.first_items(kill))
    if Fs.files.has(path_of(:undo)) and not run_as_foreseen(way, way.recovery) { return }
  }
}

table FileUse | step: Step {
  write       | :write(:first_half)
  empty       | :truncate
  flush       | :flush
}

type WhileOpen = use(FileUse) | remove(Named) | rename(Named, Named) | link(Named, Named)

test "an open file can be written, flushed and closed, whatever happens to its names" (
  events: List<WhileOpen>,
) {
  var writer = new_writer()
  writer.run([:create(:backup), :close, each(Step.open(:document), :create(:draft))])
  for event in events {
    match event {
      :use(file_use) => writer.run([file_use.step])
      :remove(file) => _ = writer.ask(:remove(file.role))
      :rename(from, to) => _ = writer.ask(:rename(from.role, to.role))
      :link(from, to) => _ = writer.ask(:link(from.role, to.role))
    }
  }

  writer.run([:flush, :write(:second_half), :close])
  expect Disk.sync.calls.size == events.count(event => event is :use(:flush)) + 1
}

test "whatever the steps, cleanup removes all that they made and nothing else changes" (
  picks: List<(Actor, u8)>,
  is_link: Bool,
) {
  var first = new_writer(), second = start_writer()
  others: List<Text> = ["document", "{test_run().folder_name}/notes"]
  for path in others { Fs.files[path] = Version.original.bytes() }
  if is_link {
    (document, other) = (test_run().file_name(1, :document), test_run().file_name(1, :other_name))
    first.scratch.folder.rename(document, other)
    file_details.make_symlink_below(first.scratch.folder, document, other)
  }

  steps = wording.list_statable()
  for (actor, pick) in picks {
    edit writer = if actor is :first_writer { first } else { second }
    _ = writer.answer(Order {
      trial: 1,
      actor,
      version: if actor is :first_writer { :long } else { :short },
      step: steps[Int(pick) % steps.size],
    })
  }

  // As in a trial, the writers end first. The disk would keep a file that's still open.
  drop(first)
  drop(second)
  expect start_writer().scratch.sweep() == ["notes"]
  expect Fs.files.keys().sorted() == others
  for path in others { expect Fs.files[path] == Version.original.bytes() }
}
