// The steps that saving methods and probes are made of. A step makes at most one change to the
// document or the files beside it, so killing a writer between steps reaches each state of a save.
import json { Json }
import ./features { Feature }
import ./names { Role }

pub table Half | title: Str {
  first_half   | "the first half"
  second_half  | "the second half"
}

pub Half is Json {
  first_half as "first"
  second_half as "second"
}

pub table Lock | title: Str          | feature: Feature {
  flock        | "a whole-file lock" | :whole_file_locks
  range        | "a byte-range lock" | :range_locks
  file         | "a lock file"       | :exclusive_create
}

// A writer has at most one file open, apart from its lock, and steps with no Role act on that.
pub type Step =
  | create(Role)
  | open(Role)
  | truncate
  | write(Half)
  | write_copy(Role, Half)
  | adopt_permissions  // A folder that refuses this doesn't stop the save, as on FAT.
  | flush
  | close
  | flush_folder
  | rename(Role, Role)
  | replace(Role, Role)
  | exchange(Role, Role)
  | link(Role, Role)
  | remove(Role)
  | lock(Lock)
  | unlock(Lock)

pub Step is Json

// What has to work for this step to do its job.
pub fn Step.feature(self) -> Feature {
  match self {
    :create(_) | :write(_) | :write_copy(_, _) | :adopt_permissions | :close => :writing
    :open(_) | :truncate => :rewriting
    :flush => :file_flush
    :flush_folder => :folder_flush
    :rename(_, _) => :renaming
    :replace(_, _) => :replacing
    :exchange(_, _) => :exchanging
    :link(_, _) => :hard_links
    :remove(_) | :unlock(:file) => :removing
    :lock(lock) | :unlock(lock) => lock.feature
  }
}

// Returns the name that this step gives to a file, if any.
pub fn Step.new_name(self) -> Role? {
  if self is :create(to) | :rename(_, to) | :replace(_, to) | :link(_, to) { to } else { none }
}

// If this step puts another file in the document's place, returns that file, and the feature that
// keeps readers from noticing.
pub fn Step.swaps_in(self) -> (Role, Feature)? {
  match self {
    :rename(from, :document) | :replace(from, :document) => (from, Feature.unseen_replacing)
    :exchange(other, :document) | :exchange(:document, other) => (other, Feature.exchanging)
    else => none
  }
}

pub fn Step.title(self) -> Text {
  match self {
    :create(:draft) => "create a draft"
    :create(role) => "create {role.title}"
    :open(role) => "open {role.title}"
    :truncate => "empty it"
    :write(half) => "write {half.title}"
    :write_copy(role, half) => "copy in {half.title} of {role.title}"
    :adopt_permissions => "try to give it the document's permissions"
    :flush => "flush it"
    :close => "close it"
    :flush_folder => "flush the folder"
    :rename(from, to) => "rename {from.title} to {to.title}"
    :replace(from, to) => "rename {from.title} over {to.title}"
    :exchange(one, other) => "exchange {one.title} with {other.title}"
    :link(from, to) => "hard-link {from.title} as {to.title}"
    :remove(role) => "remove {role.title}"
    :lock(lock) => "take {lock.title}"
    :unlock(_) => "give up the lock"
  }
}
