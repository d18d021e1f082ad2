// A run's test subfolder: making it, and removing the tester's own files from it.
import file_details
import io
import system
import unix
import ./names { Owner, Run }
import ./samples

pub type Scratch { pub readonly run: Run, pub readonly folder: io.Folder }

// What cleaning up did with one run's subfolder.
pub type Outcome =
  | removed
  | kept(ForeignFiles)  // It has these files, which aren't the tester's.
  | running
  | other_machine
  | failed(io.Error)

pub type ForeignFiles = List<Text> where it.size > 0

pub data Leftover { name: Text, outcome: Outcome }

// The system won't say which process or machine this is.
pub data NoIdentity { reason: system.FsError }

fn this_machine() -> Text {
  match Process.host_name() {
    :ok(name) => names.machine_tag(name)
    :failed(reason) => fail NoIdentity { reason }
  }
}

fn this_process() -> Owner {
  pid = Process.pid()
  match Machine.process(pid) {
    :ok(process) => Owner { machine: this_machine(), pid, start_time: process.start_time else 0 }
    :failed(reason) => fail NoIdentity { reason }
  }
}

// Makes a new run's subfolder, which only this user may enter. It never takes over one that exists.
pub fn create(parent: io.Folder) -> Run {
  run = Run(this_process(), u32(Random.below(1 << 32)))
  if Fs.mkdir(parent.handle.below(run.folder_name), :private) is :failed(reason) {
    fail parent.error("", reason)
  }

  run
}

// Returns true unless that process, on this machine, is known to have ended.
fn may_be_running(owner: Owner) -> Bool {
  // Either the system knows of no such process, or its id now belongs to a different one.
  claim if not result {
    any Machine.process(pid) returned found {
      pid == owner.pid and match found {
        :failed(reason) => reason is :missing
        :ok(process) => process.start_time is some(started) and started != owner.start_time
      }
    }
  }

  match Machine.process(owner.pid) {
    :ok(process) => process.start_time is none or process.start_time == owner.start_time
    :failed(reason) => reason is not :missing
  }
}

pub fn Scratch.open(parent: io.Folder, run: Run) -> Scratch {
  Scratch { run, folder: parent.subfolder(run.folder_name) }
}

// Opens a run's subfolder for the run itself, and locks it for as long as the result lives. A
// folder that refuses the lock can still be tested.
pub fn Scratch.occupy(parent: io.Folder, run: Run) -> Scratch {
  scratch = Scratch.open(parent, run)
  _ = FileControl.flock(scratch.folder.handle, :exclusive)
  scratch
}

// The lock shows a run whose process can't be seen from here, as from inside a container.
fn is_occupied(parent: io.Folder, run: Run) -> Bool {
  // If the subfolder won't open, `remove` fails too, and says why.
  scratch = Scratch.open(parent, run) catch _ { return false }
  FileControl.flock(scratch.folder.handle, :shared) is :failed(:busy)
}

// A file is the tester's if it has one of this run's names, and holds nothing that anyone else
// wrote. So one that somebody has opened and saved their own work in is theirs.
fn Scratch.is_own(self, name: Str) -> Bool {
  claim if succeeds and result { @run.has_file_name(name) }
  claim if succeeds and result {
    (any io.Folder.read(_, read_name, _) returned bytes {
      read_name == name and samples.is_test_data(bytes)
    })
      or (any file_details.link_target_in(_, link) returned target {
        link == name and @run.has_file_name(target.utf8_lossy())
      })
  }

  if not @run.has_file_name(name) { return false }
  stat = @folder.stat(name) else return false
  match stat.kind {
    :file => stat.size <= samples.max_bytes and samples.is_test_data(@folder.read(name))
    :link => @run.has_file_name(file_details.link_target_in(@folder, name).utf8_lossy())
    else => false
  }
}

// Removes the tester's own files, and returns the names of the rest.
pub fn Scratch.sweep(self) -> List<Text> {
  claim before io.Folder.remove(_, removed, _) { last Scratch.is_own(_, removed) returned true }
  claim never uses files except [files.read, io.Folder.remove]

  var kept = List<Text>()
  for name in @folder.list_names() {
    // Another cleanup may get there first.
    is_own = @is_own(name) catch io.Error { reason: :missing, .. } { continue }
    if is_own { @folder.remove(name, durable: false) } else { kept.push(name) }
  }

  kept
}

// Removes a run's files, and then its subfolder if that leaves it empty.
pub fn remove(parent: io.Folder, run: Run) -> Outcome {
  claim before io.Folder.remove_folder_if_empty(_, name, _) { name == run.folder_name }
  claim never uses files except [files.read, Scratch.sweep, io.Folder.remove_folder_if_empty]

  {
    kept = Scratch.open(parent, run).sweep()
    _ = parent.remove_folder_if_empty(run.folder_name, durable: false)
    if not parent.exists(run.folder_name) { return :removed }
    if kept.is_empty() { :failed(parent.error(run.folder_name, :not_empty)) } else { :kept(kept) }
  } catch e {
    if e.reason is :missing { :removed } else { :failed(e) }
  }
}

// Cleans up after earlier runs. Whether a run on another machine has ended can't be told from
// here, so those are left alone unless the operator vouches for it.
pub fn remove_leftovers(parent: io.Folder, other_machines: Bool) -> List<Leftover> {
  claim before remove(_, run) {
    any this_machine returned here {
      if run.owner.machine == here {
        last may_be_running(run.owner) returned false
      } else {
        other_machines
      }
    }
  }

  claim before remove(_, run) { last is_occupied(_, run) returned false }
  claim never uses files except [files.read, is_occupied, remove]

  machine = this_machine()
  var leftovers = List<Leftover>()
  for name in parent.list_names() {
    run = Run.of_folder(name) else continue
    is_local = run.owner.machine == machine
    outcome: Outcome = if (is_local and may_be_running(run.owner)) or is_occupied(parent, run) {
      :running
    } else if is_local or other_machines {
      remove(parent, run)
    } else {
      :other_machine
    }

    leftovers.push(Leftover { name, outcome })
  }

  leftovers
}

pub fn Leftover.text(self) -> Text {
  match @outcome {
    :removed => "removed {@name}"
    :kept(others) => "kept {@name}: it has files that aren't the tester's: {others.join(", ")}"
    :running => "kept {@name}: that run is still going"
    :other_machine => "kept {@name}: it's another machine's (see clean --other-machines)"
    :failed(e) => "couldn't remove {@name}: {e.unquoted()}"
  }
}
