// Runs of steps that tests build their ways from. None of them flushes.
import ./names { Role }
import ./steps { Step }

pub const write_and_close: List<Step> = [:write(:first_half), :write(:second_half), :close]
pub const write_draft: List<Step> = [:create(:draft)] + write_and_close
pub const overwrite: List<Step> = [:open(:document), :truncate] + write_and_close

pub fn copy_and_close(source: Role) -> List<Step> {
  [:write_copy(source, :first_half), :write_copy(source, :second_half), :close]
}

// The copy only gets its name once it's whole.
pub const make_undo_copy: List<Step> =
  [:create(:draft)] + copy_and_close(:document) + [:rename(:draft, :undo)]

// This save finishes with its undo copy still there.
pub const leave_undo_copy: List<Step> = [:create(:undo)] + copy_and_close(:document) + overwrite

pub const roll_back: List<Step> =
  [:open(:document), :truncate] + copy_and_close(:undo) + [:remove(:undo)]
