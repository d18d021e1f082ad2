// What the trials say of a way has to agree with a plain model of a folder, which kills it after
// each step, with versions of all lengths. The model shares nothing with the trials but the steps.
import server/scenarios
import ./faulty_folder { trials_with }
import ./names { Role }
import ./sample_steps { copy_and_close, overwrite, write_and_close }
import ./steps { Half, Step }
import ./ways { Way }

data File { bytes: List<u8>, has_old_mode: Bool = false }

// A name leads to a position in `files`, and so does `open`.
data Model { files: List<File>, names: Map<Role, Size>, open: Size = 0 }

// A step that can't be carried out.
data Refused {}

fn Model.new(contents: Str) -> Model {
  Model {
    files: [File { bytes: contents.bytes, has_old_mode: true }],
    names: Map.of_pairs([(Role.document, 0)]),
  }
}

fn Model.find(self, role: Role) -> Size { @names.get(role) else fail Refused {} }

fn Model.give_free_name(edit self, role: Role, file: Size) {
  if @names.has(role) { fail Refused {} }
  @names[role] = file
}

fn Model.write(edit self, take bytes: List<u8>, half: Half) {
  middle = bytes.size / 2
  (start, end) = if half is :first_half { (0, middle) } else { (middle, bytes.size) }
  edit file = @files[@open]
  file.bytes.grow_to(max(end, file.bytes.size), 0)
  for at in start..end { file.bytes[at] = bytes[at] }
}

fn Model.carry_out(edit self, step: Step, version: Str) {
  match step {
    :create(role) => {
      @open = @files.size
      @files.push(File { bytes: [] })
      @give_free_name(role, @open)
    }
    :open(role) => @open = @find(role)
    :truncate => @files[@open].bytes.clear()
    :write(half) => @write(version.bytes, half)
    :write_copy(role, half) => @write(@files[@find(role)].bytes, half)
    // Renaming a file over another of its own names leaves both.
    :rename(from, to) | :replace(from, to) => if @names.get(to) != @find(from) {
      @names[to] = @find(from)
      @names.swap_remove(from)
    }
    :link(from, to) => @give_free_name(to, @find(from))
    :remove(role) => @names.swap_remove(role)
    :adopt_permissions => @files[@open].has_old_mode = @files[@find(:document)].has_old_mode
    :close => {}
    else => panic("no way here takes that step")
  }
}

// Carries out steps with a new draft, and returns true if they finish.
fn Model.run(edit self, steps: [Step], version: Str) -> Bool {
  @names.swap_remove(:draft)
  for step in steps {
    @carry_out(step, version) catch _ { return false }
  }

  true
}

fn Model.recover(edit self, way: Way) -> Bool { not @names.has(:undo) or @run(way.recovery, "") }

fn Model.holds(self, version: Str) -> Bool {
  @names.get(:document) is some(file) and @files[file].bytes == version.bytes
}

fn Model.save(edit self, way: Way, version: Str) -> Bool {
  @run(way.steps, version) and @holds(version) and @recover(way) and @holds(version)
}

// A save that was killed, and the model just after that.
data Kill { model: Model, whole_versions: List<Text> }

const versions: List<Text> = ["aaaa", "bbbbbbbb", "cccccccccccc"]

// Kills a first save and a second after each step, with the versions in every order.
fn all_kills(way: Way) -> List<Kill> {
  var kills = List<Kill>()
  for original in versions {
    for previous in versions {
      var before = Model(original)
      if previous != original { expect before.save(way, previous) }
      for saved in versions.filter(version => version != previous) {
        for steps_done in 1..=way.steps.size {
          var model = copy before
          expect model.run(way.steps[..steps_done], saved)
          is_finished = steps_done == way.steps.size
          kills.push(Kill {
            model,
            whole_versions: if is_finished { [saved] } else { [previous, saved] },
          })
        }
      }
    }
  }

  kills
}

fn survives(way: Way, kill: Kill) -> Bool {
  var model = copy kill.model
  model.recover(way) and kill.whole_versions.any(version => model.holds(version))
}

fn saves_after(way: Way, kill: Kill) -> Bool {
  ["dd", "eeeeeeeeeeeeeeee"].all(version => {
    var model = copy kill.model
    model.recover(way) and model.save(way, version)
  })
}

// Returns the model after each recovery that runs and finishes.
fn all_recovered(way: Way) -> List<Model> {
  all_kills(way).filter_map(kill => {
    var model = copy kill.model
    if model.names.has(:undo) and model.recover(way) { model } else { none }
  })
}

// A save that goes through an undo copy, which has the new version or the old.
fn some_save() -> List<Step> {
  drafts: List<List<Step>> = [write_and_close, [:adopt_permissions] + copy_and_close(:document)]
  [:create(:draft)]
    + each(drafts)
    + [:rename(:draft, :undo)]
    + overwrite
    + [each(Step.remove(:undo), :replace(:undo, :backup))]
}

// A recovery, which may only get going while there's no backup yet, or once there is one.
fn some_recovery() -> List<Step> {
  openings: List<List<Step>> = [[], [:link(:undo, :backup)], [:open(:backup), :close]]
  restorings: List<List<Step>> = [
    [:open(:document)] + copy_and_close(:undo),
    [:open(:document), :truncate] + copy_and_close(:undo),
    [:replace(:undo, :document)],
    [:create(:draft)] + copy_and_close(:undo) + [:replace(:draft, :document)],
  ]

  each(openings) + each(restorings) + [:remove(:undo)]
}

test "a way is said to come through a kill just if it does so in the model" with scenarios {
  way = Way { steps: some_save(), recovery: some_recovery() }
  (evidence, _) = trials_with(:sound, [way])
  kills = all_kills(way)
  expect evidence.passed(way, :saving)
  expect evidence.passed(way, :survives_kill) == kills.all(kill => survives(way, kill))
  expect evidence.passed(way, :saves_after_kill) == kills.all(kill => saves_after(way, kill))
}

test "a way is said to keep links and permissions just if its recoveries do" with scenarios {
  way = Way { steps: some_save(), recovery: some_recovery() }
  (evidence, _) = trials_with(:sound, [way])
  documents = all_recovered(way).map(model => (model.find(:document), model))

  // Links of either kind belong to the file that the document began as.
  keeps_links = documents.all(((file, _)) => file == 0)
  expect evidence.passed(way, :keeps_hard_links) == keeps_links
  expect evidence.passed(way, :keeps_symbolic_links) == keeps_links
  expect evidence.passed(way, :keeps_permissions)
    == documents.all(((file, model)) => model.files[file].has_old_mode)
}
