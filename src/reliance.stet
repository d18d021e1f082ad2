// What relies on each feature, for the claims alone. The code has tables of the same facts in
// steps.stet and needs.stet. These don't read those, so a slip in a table fails a proof.
import ./features { Feature }
import ./ways { Way }
import ./needs { Need }
import ./steps { Step }

pub spec fn step_relies_on(step: Step, feature: Feature) -> Bool {
  match feature {
    :writing => step is :create(_) | :write(_) | :write_copy(_, _) | :adopt_permissions | :close
    :exclusive_create => step is :lock(:file)
    :rewriting => step is :open(_) | :truncate
    :removing => step is :remove(_) | :unlock(:file)
    :renaming => step is :rename(_, _)
    :replacing => step is :replace(_, _)
    :exchanging => step is :exchange(_, _)
    :hard_links => step is :link(_, _)
    :whole_file_locks => step is :lock(:flock) | :unlock(:flock)
    :range_locks => step is :lock(:range) | :unlock(:range)
    :file_flush => step is :flush
    :folder_flush => step is :flush_folder
    :unseen_replacing | :symbolic_links | :permissions | :fine_times | :write_times => false
    :distinct_case | :ignored_case => false
  }
}

// A way relies on all that its steps do, in a save or a recovery.
pub spec fn way_relies_on(way: Way, feature: Feature) -> Bool {
  any action in way.actions() { step_relies_on(action, feature) }
}

// The way can't be trusted to meet the need in a folder that lacks the feature.
pub spec fn need_relies_on(need: Need, way: Way, feature: Feature) -> Bool {
  match feature {
    :unseen_replacing => need is :whole_for_readers
      or (need is :survives_kill | :saves_after_kill | :survives_power_cut
        and any action in way.actions() { action is :replace(_, :document) })
    :hard_links => need is :keeps_hard_links
    :symbolic_links => need is :keeps_symbolic_links
    :permissions => need is :keeps_permissions
    :fine_times => need is :millisecond_times
    :write_times => need is :times_show_changes
    :distinct_case => need is :case_sensitive
    :ignored_case => need is :case_insensitive
    :writing | :exclusive_create | :rewriting | :removing | :renaming | :replacing => false
    :exchanging | :whole_file_locks | :range_locks | :file_flush | :folder_flush => false
  }
}
