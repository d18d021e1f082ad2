// The saving methods: the ways of saving that have names, and that `check` may recommend.
import ./steps { Lock, Step }
import ./ways { Way }

pub type Technique =
  | rename
  | link_backup
  | exchange
  | undo_copy
  | move_aside
  | delete_first
  | overwrite

// In order of preference: of those that suit an application, the first is recommended.
pub table Method         | title: Str               | technique: Technique | lock: Lock? = none | flushes: Bool = true {
  rename                 | "rename"                 | :rename
  link_backup            | "link-backup"            | :link_backup
  exchange               | "exchange"               | :exchange
  undo_copy              | "undo-copy"              | :undo_copy
  flock_rename           | "flock-rename"           | :rename              | :flock
  flock_link_backup      | "flock-link-backup"      | :link_backup         | :flock
  flock_undo_copy        | "flock-undo-copy"        | :undo_copy           | :flock
  range_lock_rename      | "range-lock-rename"      | :rename              | :range
  range_lock_undo_copy   | "range-lock-undo-copy"   | :undo_copy           | :range
  lock_file_rename       | "lock-file-rename"       | :rename              | :file
  unflushed_rename       | "unflushed-rename"       | :rename              | none               | false
  unflushed_flock_rename | "unflushed-flock-rename" | :rename              | :flock             | false
  move_aside             | "move-aside"             | :move_aside          | none               | false
  delete_first           | "delete-first"           | :delete_first        | none               | false
  overwrite              | "overwrite"              | :overwrite           | none               | false
}

const flushed_fill: List<Step> = [:write(:first_half), :write(:second_half), :flush, :close]
const flushed_draft: List<Step> = [:create(:draft), :adopt_permissions] + flushed_fill
const flushed_rewrite: List<Step> = [:open(:document), :truncate] + flushed_fill

// The undo copy only gets its name once it's whole, so a restart can trust one that it finds.
const flushed_undo_copy: List<Step> = [
  :create(:draft),
  :adopt_permissions,
  :write_copy(:document, :first_half),
  :write_copy(:document, :second_half),
  :flush,
  :close,
  :rename(:draft, :undo),
  :flush_folder,
]

// The killed writer may not have flushed the undo copy's name. That has to come first, or a power
// cut could take both the copy and the document.
const flushed_roll_back: List<Step> = [
  :flush_folder,
  :open(:document),
  :truncate,
  :write_copy(:undo, :first_half),
  :write_copy(:undo, :second_half),
  :flush,
  :close,
  :remove(:undo),
]

fn Technique.steps(self) -> List<Step> {
  match self {
    :rename => flushed_draft + [:replace(:draft, :document)]
    :link_backup =>
      flushed_draft + [:remove(:backup), :link(:document, :backup), :replace(:draft, :document)]
    :exchange => flushed_draft + [:exchange(:draft, :document), :replace(:draft, :backup)]
    :undo_copy => flushed_undo_copy + flushed_rewrite + [:replace(:undo, :backup)]
    :move_aside => [:replace(:document, :backup), :create(:document)] + flushed_fill
    :delete_first => flushed_draft + [:remove(:document), :rename(:draft, :document)]
    :overwrite => flushed_rewrite
  }
}

// Adds the last flush to some steps, or takes out their flushes if this method makes none.
fn Method.with_flushes(self, steps: [Step]) -> List<Step> {
  if @flushes {
    steps + [:flush_folder]
  } else {
    steps.filter(step => step is not :flush | :flush_folder)
  }
}

pub fn Method.steps(self) -> List<Step> {
  claim result.size > 0

  inner = @with_flushes(@technique.steps())
  lock = @lock else return inner
  [:lock(lock)] + inner + [:unlock(lock)]
}

// Most methods make no undo copy, and so have nothing to recover from.
pub fn Method.recovery(self) -> List<Step> {
  if @technique is :undo_copy { @with_flushes(flushed_roll_back) } else { [] }
}

pub fn Method.way(self) -> Way { Way { steps: @steps(), recovery: @recovery() } }

fn does_as_worded(way: Way) -> Bool {
  (steps, actions) = (way.steps + way.recovery, way.actions())
  steps.all(step => actions.has(step)) and actions.all(action => steps.has(action))
}

const are_all_as_worded = Method.all.all(method => does_as_worded(method.way()))

// So a method relies on just what its steps say: none of its renames is a replacement in disguise.
pub proof fn methods_do_as_worded() { claim are_all_as_worded }

expect Method.overwrite.steps()
  == [:open(:document), :truncate, :write(:first_half), :write(:second_half), :close]

expect Method.unflushed_rename.way().features() == [:writing, :replacing]

expect Method.flock_link_backup.way().features()
  == [:writing, :removing, :replacing, :hard_links, :whole_file_locks, :file_flush, :folder_flush]

expect Method.lock_file_rename.way().features()
  == [:writing, :exclusive_create, :removing, :replacing, :file_flush, :folder_flush]

expect Method.undo_copy.way().features()
  == [:writing, :rewriting, :removing, :renaming, :replacing, :file_flush, :folder_flush]
