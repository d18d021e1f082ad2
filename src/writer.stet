// What runs in a child writer. It reads a step from standard input, carries it out and answers,
// so its parent knows exactly how far it has come when it's killed.
//
// The steps call the system directly. The library's saves and renames add flushes and fallbacks
// of their own, which would hide what's being tested.
import file_details
import io
import json { Json }
import system { FsError, OpenFile }
import unix
import ./names { Role }
import ./samples { Version }
import ./scratch { Scratch }
import ./steps { Half, Lock, Step }

// The two writers of a trial, which save through drafts of their own.
pub table Actor | title: Str      | draft: Role {
  first_writer  | "writer"        | :draft
  second_writer | "second writer" | :second_draft
}

pub Actor is Json {
  first_writer as "first"
  second_writer as "second"
}

// Returns the file that this writer's steps mean by a role.
pub fn Actor.file(self, role: Role) -> Role {
  if role is :draft { @draft } else { role }
}

pub data Order is Json { trial: Int, actor: Actor, version: Version, step: Step }

// `held` means that someone else has the lock or the name. Both say what the system answered.
pub type Answer = done | held(Text) | failed(Text)

pub Answer is Json

type Writer {
  scratch: Scratch,
  file: OpenFile? = none,
  flush_handle: OpenFile? = none,  // `file` again, opened to read, if it has lost a name.
  lock: OpenFile? = none,
}

fn half_of(bytes: [u8], half: Half) -> (Size, [u8]) {
  middle = bytes.size / 2
  match half {
    :first_half => (0, bytes[..middle])
    :second_half => (middle, bytes[middle..])
  }
}

fn Writer.name(self, order: Order, role: Role) -> Text {
  @scratch.run.file_name(order.trial, order.actor.file(role))
}

fn Writer.open(self, name: Str, mode: system.OpenMode) -> OpenFile {
  match Disk.open(@scratch.folder.handle.below(name), mode, :private) {
    :ok(file) => file
    :failed(reason) => fail reason
  }
}

// Opening a name follows a symbolic link, as it would for an application, but only to another of
// the run's files.
fn Writer.follow(self, name: Str) -> Text {
  if @scratch.folder.stat(name)?.kind is not some(:link) { return name }
  target = file_details.link_target_in(@scratch.folder, name).utf8_lossy()
  if not @scratch.run.has_file_name(target) { fail FsError.link }
  target
}

fn Writer.open_file(self) -> read OpenFile { @file else fail FsError.closed }

// Linux flushes a file that has no name left. Disk.sync only does so through a handle that can't
// write, and refuses any further use of one that can. So this opens one before the name goes.
fn Writer.prepare_to_lose(edit self, name: Str) {
  file = @file else return
  :ok(stat) = Disk.stat_file(file) else return
  if @scratch.folder.stat(name) is some(named) and named.is_same_file(stat) {
    @flush_handle = @open(name, :read)
  }
}

fn Writer.write(self, bytes: [u8], half: Half) {
  (at, part) = half_of(bytes, half)
  @open_file().write_at(at, part)
}

fn Writer.adopt_permissions(self, document: Str) {
  metadata = file_details.metadata_in(@scratch.folder, @follow(document)) else return

  // Folders refuse this with all sorts of errors. The trial of `keeps_permissions` sees the effect.
  file_details.set_metadata(@open_file(), mode: metadata.mode) catch io.Error(_) {}
}

fn Writer.take_lock(edit self, name: Str, lock: Lock) {
  file = @open(name, if lock is :file { :create_new } else { :open_or_create })
  match lock {
    :flock => if FileControl.flock(file, :exclusive) is :failed(reason) { fail reason }
    :range => if Disk.lock(file, 0, 1, :exclusive) is :failed(reason) { fail reason }
    :file => {}
  }

  @lock = file
}

fn close(take file: OpenFile?) {
  if Disk.close(file else fail FsError.closed) is :failed(reason) { fail reason }
}

fn sync(file: OpenFile) {
  if Disk.sync(file, true) is :failed(reason) { fail reason }
}

fn Writer.remove(self, name: Str) {
  if FileControl.remove_in(@scratch.folder.handle, name) is :failed(reason)
      and reason is not :missing {
    fail reason
  }
}

fn Writer.carry_out(edit self, order: Order) {
  folder = @scratch.folder.handle.id()
  if order.step is :remove(lost) | :rename(_, lost) | :replace(_, lost) {
    @prepare_to_lose(@name(order, lost))
  }

  match order.step {
    :create(role) => @file = @open(@name(order, role), :create_new)
    :open(role) => @file = @open(@follow(@name(order, role)), :write)
    :truncate => @open_file().resize(0)
    :write(half) => @write(order.version.bytes(), half)
    :write_copy(role, half) => @write(@scratch.folder.read(@follow(@name(order, role))), half)
    :adopt_permissions => @adopt_permissions(@name(order, :document))
    :flush => if @flush_handle is some(handle) { sync(handle) } else { sync(@open_file()) }
    :close => {
      @flush_handle = none
      close(@file.take())
    }
    :flush_folder => sync(@scratch.folder.handle)
    :rename(from, to) | :replace(from, to) => {
      result = Fs.rename(
        @scratch.folder.handle.entry(@name(order, from)),
        @scratch.folder.handle.entry(@name(order, to)),
      )
      if result is :failed(reason) { fail reason }
    }
    :exchange(one, other) => {
      match FileControl.swap_in(folder, @name(order, one), folder, @name(order, other)) {
        :done => {}
        :unsupported => fail FsError.unsupported
        :failed(reason) => fail reason
      }
    }
    :link(from, to) => {
      file_details.make_hard_link_in(@scratch.folder, @name(order, from), @name(order, to))
    }
    :remove(role) => @remove(@name(order, role))
    :lock(lock) => @take_lock(@name(order, :lock), lock)
    :unlock(lock) => {
      close(@lock.take())
      if lock is :file { @remove(@name(order, :lock)) }
    }
  }
}

// POSIX lets a lock that's held be reported as EACCES, and SMB shares do so.
fn means_held(step: Step, reason: FsError) -> Bool {
  reason is :busy | :exists or (reason is :denied and step is :lock(:flock | :range))
}

fn Writer.answer(edit self, order: Order) -> Answer {
  FileInfo.forget_causes()
  @carry_out(order) catch e {
    reason = match e {
      FsError(reason) => reason
      io.Error(failure) => failure.reason
    }

    code = FileInfo.take_cause(reason)?.name()
    text = if code is some(name) { "{reason} ({name})" } else { "{reason}" }
    return if means_held(order.step, reason) { :held(text) } else { :failed(text) }
  }

  :done
}

// Carries out steps until the input ends.
pub fn serve(take scratch: Scratch) {
  var writer = Writer { scratch }
  io.each_stdin_line(line => {
    answer = writer.answer(json.decode<Order>(line))
    io.write_stdout("{json.encode(answer)}\n")
  })
}
