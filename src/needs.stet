// What an application can need of its saves.
import json { Json }
import ./features { Feature }
import ./ways { Way }
import ./reliance { need_relies_on }

// When a need is checked. One failure at any of these points leaves it unmet.
pub type Checked =
  // After every step of a save that isn't killed.
  | after_each_step
  // After a kill at every step of each History's save, once any recovery has run.
  | after_each_kill
  // After a finished save, and again after any recovery that such a save calls for.
  | after_saves
  // As for `after_saves`, and also after each recovery that runs and finishes after a kill.
  | after_saves_and_recoveries
  // By a probe of the folder alone, whatever the way.
  | by_probe
  | not_at_all

// `feature` has to work for the need to be met, whatever the method. Every application needs
// `saving`, whether or not it says so.
pub table Need         | heading: Str | checked: Checked            | feature: Feature? = none {
  saving               | "saves"      | :after_saves
  whole_for_readers    | "readers"    | :after_each_step            | :unseen_replacing
  survives_kill        | "kill"       | :after_each_kill
  saves_after_kill     | "resave"     | :after_each_kill
  one_writer           | "writers"    | :after_each_step
  keeps_previous       | "backup"     | :after_saves
  keeps_permissions    | "mode"       | :after_saves_and_recoveries | :permissions
  keeps_hard_links     | "link"       | :after_saves_and_recoveries | :hard_links
  keeps_symbolic_links | "symlink"    | :after_saves_and_recoveries | :symbolic_links
  millisecond_times    | ""           | :by_probe                   | :fine_times
  times_show_changes   | ""           | :by_probe                   | :write_times
  case_sensitive       | ""           | :by_probe                   | :distinct_case
  case_insensitive     | ""           | :by_probe                   | :ignored_case
  survives_power_cut   | ""           | :not_at_all
}

pub Need is Json

pub fn Need.is_tried(self) -> Bool { @checked is not :by_probe | :not_at_all }

// What has to work for this way to meet the need. No trial kills a writer inside a step, so
// renaming over the document is only trusted with a crash if no reader could see it happen.
pub fn Need.feature_for(self, way: Way) -> Feature? {
  claim every feature: Feature { (result == feature) == need_relies_on(self, way, feature) }

  is_about_crashes = self is :survives_kill | :saves_after_kill | :survives_power_cut
  if is_about_crashes and way.replaces_document() { :unseen_replacing } else { @feature }
}

pub table meaning(need: Need) -> Str {
  :saving               => "a save finishes, and leaves the new version"
  :whole_for_readers    => "a reader always finds a whole version, even during a save"
  :survives_kill        => "after a kill and a restart, the document is whole"
  :saves_after_kill     => "after a kill and a restart, the next save works"
  :one_writer           => "a second writer is kept out until the save is over"
  :keeps_previous       => "the previous version is kept as a backup"
  :keeps_permissions    => "the document keeps its permission bits"
  :keeps_hard_links     => "a hard link to the document shows the new version"
  :keeps_symbolic_links => "saving to a symbolic link updates the file that it leads to"
  :millisecond_times    => "file times are kept to a millisecond or better"
  :times_show_changes   => "saves 20 ms apart have different times"
  :case_sensitive       => "names that differ only by case are different files"
  :case_insensitive     => "names that differ only by case are the same file"
  :survives_power_cut   => "a finished save survives a power cut"
}
