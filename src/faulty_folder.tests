// A folder that says yes to a call, and then does something else. It wraps the simulated disk.
import io
import system { At, FileAccess, FileTime, FsError, OpenFile, OpenMode }
import tasks
import unix
import server/scenarios { main_host }
import ./check_report
import ./evidence { Evidence, flawless }
import ./features { Feature }
import ./main
import ./method_trials
import ./names { Role }
import ./needs { Need }
import ./needs_file { entry, run_for }
import ./probes
import ./samples { Version }
import ./scratch { Scratch }
import ./steps { Lock }
import ./test_machine { with_programs }
import ./trial { Lab, Mode }
import ./ways { Way }

pub type Fault =
  | sound
  | loses_later_writes  // Only a write at the start of a file is kept.
  | ignores_exclusive
  | ignores_emptying
  | refuses_emptying
  | refuses_reopening  // A file can only be written by whoever creates it.
  | ignores_removal(Role)
  | renames_by_copying  // The old name stays.
  | renames_to_nowhere
  | refuses_renames
  | refuses_to_replace
  | replaces_in_place
  | has_gap(one_trial_in: Period)  // A reader finds no document just before it's replaced.
  | ignores_exchange
  | exchanges_one_way
  | copies_for_hard_link
  | copies_for_symbolic_link
  | forces_mode(Mode)
  | refuses_chmod(FsError)
  | locks(Lock, LockFault)
  | words_held_locks_as(FsError)
  | refuses_locks(FsError)
  | refuses_file_flush
  | ignores_set_times
  | rounds_times(nanos: Period)
  | slow_and_rounds_times(nanos: Period)  // By its clock, everything takes seven times as long.
  // No probe sees the rest, so they're left to the trials of the methods.
  | flushes_old_version                   // A flush puts the old version in the file.
  | refuses_removal(Role)
  | forgets_flock_beside_draft
  | links_empty_backup
  | keeps_first_backup  // A rename over the backup only removes the old name.
  | keeps_undo_copy     // Renaming the undo copy only copies it.
  | replaces_link_and_target
  // Of a run's swaps, these leave no document for 5 ms.
  | pauses_in(SwapCall, first: Int, last: Int)
  // This one is for cleanup.
  | delays_removal

pub type LockFault = grants_everyone | outlives_release | outlives_holder | holds_once | fails_once

// The ways in which another file takes the document's place.
pub type SwapCall = rename | exchange

type Period = Int where it > 0

// The tester couldn't clean up in a folder that ignored its own removals, so just the writers' are.
data FaultyFolder { fault: Fault, is_writer: Bool }

fn contents(at: At) -> List<u8>? {
  :ok(file) = Disk.open(at, :read, :private) else return none
  var buffer = List.filled(samples.max_bytes, u8(0))
  :ok(size) = Disk.read_at(file, 0, edit buffer) else return none
  buffer[..size]
}

fn remove(at: At) {
  if at is :below(folder, name) { _ = FileControl.remove_in(folder, name) }
}

fn is_file(at: At) -> Bool { Fs.stat_path(at) is :ok(stat) and stat.kind is :file }

fn is_document(at: At) -> Bool {
  at is :below(_, name) and name.ends_with(Role.document.suffix)
}

// Overwrites `to` in one go, so that no reader sees a part of it.
fn copy_file(from: At, to: At) {
  bytes = contents(from) else return
  :ok(file) = Disk.open(to, :open_or_create, :private) else panic("the disk works")
  _ = Disk.resize(file, 0)
  _ = Disk.write_at(file, 0, bytes)
}

// A rename can't be made to pause, so a gap lasts from when the draft is whole until it's in place.
fn is_in_gap(at: At, one_trial_in: Period) -> Bool {
  :below(folder, name) = at else return false
  stem = name.strip_suffix("-document") else return false
  trial = stem.cut('-').1?.to_int() else return false
  trial % one_trial_in == 0
    and contents(:below(folder, concat([stem, "-draft"]))) == Version.long.bytes()
}

// A pause is played by hiding the document, and holding back the writer's answer. The processes
// share these two numbers, as attributes of the folder.
const swap_count = "user.swaps"
const paused = "user.paused"

fn open_share() -> io.Folder {
  io.Folder.open_to_edit("share") catch _ { panic("it exists") }
}

fn number(attribute: Str) -> Int {
  :ok(digits) = FileInfo.get_attribute(open_share().handle, attribute) else return 0
  digits.to_int() else panic("set_number wrote it")
}

fn set_number(attribute: Str, value: Int) {
  expect FileControl.set_attribute(open_share().handle, attribute, "{value}") is :done
}

// Only a swap of two files counts, and a symbolic link isn't one.
fn FaultyFolder.pause_if_due(self, swap: SwapCall, from: At, to: At) {
  :pauses_in(faulty, first, last) = @fault else return
  lacks_a_file = contents(from) is none or contents(to) is none
  if swap != faulty or not is_document(to) or lacks_a_file { return }
  set_number(swap_count, number(swap_count) + 1)
  if first <= number(swap_count) <= last { set_number(paused, 1) }
}

fn FaultyFolder.is_paused(self) -> Bool { @fault is :pauses_in(_, _, _) and number(paused) == 1 }

// A faulty lock is played by an attribute of the file, which has its holder's process id.
const holder_attribute = "user.holder"
const released = 0

fn holder(file: OpenFile) -> Int? {
  if FileInfo.get_attribute(file, holder_attribute) is :ok(pid) { pid.to_int() } else { none }
}

fn set_holder(file: OpenFile, pid: Int) {
  expect FileControl.set_attribute(file, holder_attribute, "{pid}") is :done
}

fn grants_lock(fault: LockFault, file: OpenFile) -> Bool {
  if fault is :holds_once and holder(file) == released { return true }
  if fault is :fails_once and holder(file) is none {
    set_holder(file, released)
    return true
  }

  if holder(file) is some(pid) and pid > released {
    is_held = match fault {
      :grants_everyone => false
      :outlives_holder => true
      :outlives_release | :holds_once | :fails_once => Machine.process(pid) is :ok(_)
    }

    if is_held { return false }
  }

  set_holder(file, Process.pid())
  true
}

fn is_beside_draft(lock: OpenFile) -> Bool {
  :ok(path) = FileInfo.real_path_of(lock) else panic("the lock file is open")
  FileInfo.stat(:path(system.any_path(path.replace("-lock", "-draft"))), false) is :ok(_)
}

// Returns the error that this folder has in place of the real answer to a lock, if any.
fn FaultyFolder.lock_error(self, is_held: Bool) -> FsError? {
  match @fault {
    :words_held_locks_as(reason) if is_held => reason
    :refuses_locks(reason) => reason
    else => none
  }
}

FaultyFolder is Fs {
  fn rename(self, from: At, to: At) -> Fs.rename {
    match @fault {
      :renames_by_copying => {
        remove(to)
        copy_file(from, to)
        return :done
      }
      :renames_to_nowhere => {
        remove(from)
        return :done
      }
      :keeps_first_backup if to is :below(_, name) and name.ends_with("backup") and is_file(to) => {
        remove(from)
        return :done
      }
      :keeps_undo_copy if from is :below(_, name) and name.ends_with(Role.undo.suffix) => {
        copy_file(from, to)
        return :done
      }
      :refuses_renames => return :failed(:denied)
      :refuses_to_replace if is_file(to) => return :failed(:exists)
      :replaces_in_place if is_file(to) => {
        copy_file(from, to)
        remove(from)
        return :done
      }
      :replaces_link_and_target => if to is :below(folder, name)
          and FileInfo.read_link_in(folder, name) is :ok(target) {
        copy_file(from, :below(folder, target))
      }
      else => {}
    }

    @pause_if_due(:rename, from, to)
    Fs.rename(from, to)
  }

  forward begin, read, write, list, list_with_stat, stat_path, prefetch, mkdir, mkdir_above, remove
}

FaultyFolder is Disk {
  fn open(self, at: At, mode: OpenMode, access: FileAccess) -> Disk.open {
    if @fault is :has_gap(period) and not @is_writer and is_in_gap(at, period) {
      return :failed(:missing)
    }

    if is_document(at) and @is_paused() { return :failed(:missing) }
    if @fault is :refuses_reopening and mode is :write { return :failed(:unsupported) }
    is_ignored = @fault is :ignores_exclusive and mode is :create_new
    Disk.open(at, if is_ignored { :open_or_create } else { mode }, access)
  }

  fn write_at(self, file: OpenFile, at: Int, data: [u8]) -> Disk.write_at {
    if @fault is :loses_later_writes and at > 0 { :done } else { Disk.write_at(file, at, data) }
  }

  fn resize(self, file: OpenFile, size: Int) -> Disk.resize {
    if @fault is :refuses_emptying { return :failed(:unsupported) }
    if @fault is :ignores_emptying { :done } else { Disk.resize(file, size) }
  }

  fn sync(self, file: OpenFile, whole: Bool) -> Disk.sync {
    is_regular = Disk.stat_file(file) is :ok(stat) and stat.kind is :file
    if is_regular and @fault is :refuses_file_flush { return :failed(:unsupported) }
    if is_regular and @fault is :flushes_old_version {
      _ = Disk.resize(file, 0)
      _ = Disk.write_at(file, 0, Version.original.bytes())
    }

    Disk.sync(file, whole)
  }

  fn lock(self, file: OpenFile, at: Int, count: Int, mode: system.Lock) -> Disk.lock {
    if @fault is :locks(:range, fault) {
      return if grants_lock(fault, file) { :done } else { :failed(:busy) }
    }

    result = Disk.lock(file, at, count, mode)
    if @lock_error(result is :failed(:busy)) is some(reason) { :failed(reason) } else { result }
  }

  fn close(self, file: OpenFile) -> Disk.close {
    if @fault is :locks(_, fault) and fault is not :outlives_release and holder(file) is not none {
      set_holder(file, released)
    }

    Disk.close(file)
  }

  forward open_like, open_to_change, open_above, save_target, draft, draft_in_turn, draft_like
  forward create_to_replace, publish, copy_range, read_at, read_at_yielding, sync_yielding
  forward reserve, truncate_and_reopen, size, stat_file, is_locked, sync_parent, unlink
  forward keep_open, free_space, real_path
}

FaultyFolder is FileInfo {
  fn stat(self, at: At, follow: Bool) -> FileInfo.stat {
    var result = FileInfo.stat(at, follow)
    if @fault is :rounds_times(step) and edit result is :ok(stat) {
      nanos = stat.modified.to_nanos() else panic("the times are recent")
      stat.modified = FileTime.from_nanos(nanos - nanos % step)
    }

    // The simulated disk's own times move in 10 ms steps, so these come from the clock.
    if @fault is :slow_and_rounds_times(step) and edit result is :ok(stat) {
      nanos = Clock.now().micros() % 1_000_000_000_000 * 7_000
      stat.modified = FileTime.from_nanos(nanos - nanos % step)
    }

    result
  }

  forward stat_of, id_of, open_parent, read_folder, read_names, read_link_in, disk_space
  forward get_attribute, read_attributes, check_access, has_writer_in, real_path_of, take_cause
  forward forget_causes, are_new_files_private
}

FaultyFolder is FileControl {
  fn remove_in(self, folder: OpenFile, name: [u8]) -> FileControl.remove_in {
    match @fault {
      :ignores_removal(role) if @is_writer and name.ends_with(role.suffix) => :done
      :delays_removal if name.ends_with(Role.lock.suffix) => :done
      :refuses_removal(role) if @is_writer and name.ends_with(role.suffix) => :failed(:denied)
      else => FileControl.remove_in(folder, name)
    }
  }

  fn swap_in(self, folder: OpenFile, from: [u8], other: OpenFile, to: [u8]) -> FileControl.swap_in {
    if @fault is :ignores_exchange { return :done }
    @pause_if_due(:exchange, folder.entry(from), folder.entry(to))
    @pause_if_due(:exchange, folder.entry(to), folder.entry(from))
    result = FileControl.swap_in(folder, from, other, to)
    if @fault is :exchanges_one_way { remove(folder.entry(from)) }
    result
  }

  fn link_in(self, folder: OpenFile, from: [u8], other: OpenFile, to: [u8]) -> FileControl.link_in {
    if @fault is :links_empty_backup and to.ends_with(Role.backup.suffix) {
      _ = Disk.open(other.entry(to), :create_new, :private)
      return :done
    }

    if @fault is not :copies_for_hard_link { return FileControl.link_in(folder, from, other, to) }
    copy_file(folder.entry(from), other.entry(to))
    :done
  }

  fn symlink_in(self, target: Path, folder: OpenFile, name: [u8]) -> FileControl.symlink_in {
    if @fault is not :copies_for_symbolic_link {
      return FileControl.symlink_in(target, folder, name)
    }

    copy_file(folder.entry(target.display()), folder.entry(name))
    :done
  }

  fn chmod_in(self, at: OpenFile, name: [u8], mode: Int) -> FileControl.chmod_in {
    if @fault is :refuses_chmod(reason) { return :failed(reason) }
    FileControl.chmod_in(at, name, if @fault is :forces_mode(forced) { forced } else { mode })
  }

  fn set_times_in(
    self,
    at: OpenFile,
    name: [u8],
    modified: FileTime,
    accessed: FileTime,
  ) -> FileControl.set_times_in {
    if @fault is :ignores_set_times { return :done }
    FileControl.set_times_in(at, name, modified, accessed)
  }

  fn flock(self, file: OpenFile, mode: system.Lock) -> FileControl.flock {
    if @fault is :forgets_flock_beside_draft and is_beside_draft(file) { return :done }
    if @fault is :locks(:flock, fault) {
      return if grants_lock(fault, file) { :done } else { :failed(:busy) }
    }

    result = FileControl.flock(file, mode)
    if @lock_error(result is :failed(:busy)) is some(reason) { :failed(reason) } else { result }
  }

  forward reopen, check_write_access_in, open_append, append, set_crash_log, set_crash_file
  forward make_pipe_in, remove_folder_in, rename_new_in, any_link_in, chown_in
  forward sync_filesystem, send_to_drive, set_attribute, clone_file
}

data Answers { folder: FaultyFolder }

Answers is Stdout {
  fn write_unbuffered(self, data: [u8], more_ms: Int) -> Stdout.write_unbuffered {
    if @folder.is_paused() {
      _ = tasks.sleep(5ms)
      set_number(paused, 0)
    }

    Stdout.write_unbuffered(data, more_ms)
  }

  forward write, flush
}

// Disk is provided first and by itself, since its locks are meant to reach the real attributes.
fn main_in(folder: FaultyFolder) -> u8 {
  with Disk = folder, Stdout = Answers { folder } { main_with_names_in(folder) }
}

fn main_with_names_in(folder: FaultyFolder) -> u8 {
  with FileInfo = folder, FileControl = folder, Fs = folder { main.main() }
}

// Runs a test's commands on a machine whose folder "share" has this fault.
pub fn with_fault(fault: Fault, scene: fn()) {
  with_programs(
    () => main_in(FaultyFolder { fault, is_writer: false }),
    _ => main_in(FaultyFolder { fault, is_writer: true }),
    scene,
  )
}

// A part of a run, which is much quicker than the whole. Trials go on as if every probe had passed.
type Stage = probes | trials(List<Way>)

fn gather(stage: Stage) -> Evidence {
  parent = open_share()
  var lab = Lab("share", Scratch.occupy(parent, scratch.create(parent))), evidence = Evidence {}
  match stage {
    :probes => probes.probe_all(edit lab, edit evidence)
    :trials(ways) => {
      evidence = flawless(ways: [])
      method_trials.try_all(edit lab, edit evidence, ways)
    }
  }

  evidence
}

fn gather_in(folder: FaultyFolder, stage: Stage) -> Evidence {
  with Disk = folder { gather_with_names_in(folder, stage) }
}

fn gather_with_names_in(folder: FaultyFolder, stage: Stage) -> Evidence {
  with FileInfo = folder, FileControl = folder, Fs = folder {
    gather(stage) catch e { panic("it ended early: {e}") }
  }
}

// Tries just these ways. It also returns how many swaps a `pauses_in` folder has counted.
pub fn trials_with(fault: Fault, ways: [Way]) -> (Evidence, Int) {
  folder = FaultyFolder { fault, is_writer: false }
  var outcome = (Evidence {}, 0)
  with_fault(fault, () => {
    outcome = main_host().run_function(() => (gather_in(folder, :trials(ways)), number(swap_count)))
  })

  outcome
}

// Returns the report of a check that ends after its probes.
pub fn probed_with(fault: Fault, start_after: Duration = 0s) -> Text {
  folder = FaultyFolder { fault, is_writer: false }
  var text = ""
  with_fault(fault, () => {
    _ = tasks.sleep(start_after)
    text = check_report.render(main_host().run_function(() => gather_in(folder, :probes)), [])
  })

  text
}

// Checks a folder that has this fault, with one application for each need, and returns the report.
pub fn report_with(fault: Fault, needs: [Need] = []) -> Text {
  var report = ""
  with_fault(fault, () => {
    result = run_for("check", needs.map(need => entry(need.name, need.name)))
    is_unmet = result.stdout.count(": recommended: ") < needs.size
    expect result.exit_code == (if is_unmet { 1 } else { 0 }) and result.stderr == ""
    report = result.stdout
  })

  report
}

// Returns the features that a report doesn't say yes to.
pub fn lacking(report: Str) -> List<Feature> {
  Feature.all.filter(feature => {
    not report.lines().any(line => line.trim().strip_prefix(feature.title)?.trim() == "yes")
  })
}

// Returns a report's lines, each with single spaces between its words.
pub fn rows(report: Str) -> List<Text> { report.lines().map(line => line.words().list().join(" ")) }
