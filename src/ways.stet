// A way of saving. It's nothing but its steps, so two ways with the same steps are the same way,
// whatever they're called. The features that it relies on are worked out from those same steps.
import ./features { Feature }
import ./names { Role }
import ./reliance { way_relies_on }
import ./steps { Lock, Step }
import ./tracking { TakenNames, is_action_of, keeps_document }

pub type Save = List<Step> where it.size > 0

// `recovery` is what the application does if it finds an undo copy. It mustn't look during a save,
// or it could roll that back.
pub data Way { steps: Save, recovery: List<Step> = [] }

pub fn Way.lock(self) -> Lock? {
  for step in @steps {
    if step is :lock(lock) { return lock }
  }

  none
}

// Returns the save's lock if it's held throughout, so that whoever has it knows of no save under
// way.
pub fn Way.covering_lock(self) -> Lock? {
  if @steps.first() is some(:lock(_)) and @steps.last() is some(:unlock(_)) {
    @lock()
  } else {
    none
  }
}

pub fn Way.flushes(self) -> Bool { @steps.any(step => step is :flush | :flush_folder) }

// Returns all that the steps may do, in any save or recovery. A rename is in it as a replacement if
// its new name may be taken, and as it's worded if that name is free the first time.
pub fn Way.actions(self) -> List<Step> {
  claim every step in @steps {
    any action in result { is_action_of(action, step) }
  }

  claim every step in @recovery {
    any action in result { is_action_of(action, step) }
  }

  // No wording hides a rename over a document that nothing has taken away.
  claim every at, step in @steps {
    if step is :rename(from, :document) and keeps_document(@steps, at) {
      result.has(:replace(from, :document))
    }
  }

  steps = @steps + @recovery
  has_links = steps.any(step => step is :link(_, _))
  var first_save = TakenNames { taken: Set.of([Role.document]), has_links }
  var first_recovery = TakenNames { taken: Set.of([Role.document, :undo]), has_links }
  var actions = first_save.follow(@steps) + first_recovery.follow(@recovery)

  // A kill can leave any name that a step gives, but each draft has a new one.
  leftovers = steps.filter_map(step => step.new_name()).filter(role => role is not :draft)
  var later_recovery = TakenNames { taken: Set.of(leftovers + [:document, :undo]), has_links }
  actions += later_recovery.follow(@recovery)

  // However the last save ended, an undo copy that it left has been through the recovery.
  var later_save = TakenNames { taken: Set.of(leftovers + [:document]), has_links }
  if not later_recovery.taken.has(:undo) { later_save.taken.swap_remove(:undo) }

  actions + later_save.follow(@steps)
}

pub fn Way.replaces_document(self) -> Bool {
  @actions().any(action => action is :replace(_, :document))
}

pub fn Way.features(self) -> List<Feature> {
  claim every feature: Feature { result.has(feature) == way_relies_on(self, feature) }

  actions = @actions()
  Feature.all.filter(feature => actions.any(action => action.feature() == feature))
}
