// A way of saving. It's nothing but its steps, so two ways with the same steps are the same way,
// whatever they're called. The features that it relies on are worked out from those same steps.
import ./features { Feature }
import ./reliance { way_relies_on }
import ./steps { Lock, Step }

pub type Save = List<Step> where it.size > 0

// `recovery` is what the application does if it finds an undo copy. It has to take the save's lock
// before it looks, or it could roll back a save that's still under way.
pub data Way { steps: Save, recovery: List<Step> = [] }

pub fn Way.lock(self) -> Lock? {
  for step in @steps {
    if step is :lock(lock) { return lock }
  }

  none
}

pub fn Way.flushes(self) -> Bool { @steps.any(step => step is :flush | :flush_folder) }

pub fn Way.replaces_document(self) -> Bool { @steps.any(step => step is :replace(_, :document)) }

pub fn Way.features(self) -> List<Feature> {
  claim every feature: Feature { result.has(feature) == way_relies_on(self, feature) }

  steps = @steps + @recovery
  Feature.all.filter(feature => steps.any(step => step.feature() == feature))
}
