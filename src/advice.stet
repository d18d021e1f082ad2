// Matches methods to an application's needs, from the evidence alone.
import ./durability { flushes_in_time }
import ./evidence { Evidence, depends_on_method }
import ./features { Feature }
import ./methods { Method }
import ./needs { Need }
import ./reliance { method_relies_on, need_relies_on }

pub type Verdict =
  | recommended(Method)
  | unconfirmed(Method)  // It meets every need but a power cut's, and asks for the flushes.
  | nothing_suits

spec fn probe_worked(evidence: Evidence, feature: Feature) -> Bool {
  evidence.probes.get(feature) is some(:worked)
}

// Every step that the method may take, in a save or after a kill, was seen to work.
spec fn rests_on_observation(evidence: Evidence, method: Method) -> Bool {
  every feature: Feature {
    if method_relies_on(method, feature) { probe_worked(evidence, feature) }
  }
}

spec fn was_seen_to_meet(evidence: Evidence, method: Method, need: Need) -> Bool {
  (every feature: Feature {
    if need_relies_on(need, method, feature) { probe_worked(evidence, feature) }
  })
    and (if depends_on_method(need) { evidence.was_always_met(method, need) })
    and (if need is :survives_power_cut { flushes_in_time(method) })
}

spec fn has_earned_it(evidence: Evidence, method: Method, needs: [Need]) -> Bool {
  rests_on_observation(evidence, method)
    and was_seen_to_meet(evidence, method, :saving)
    and (every need in needs { was_seen_to_meet(evidence, method, need) })
}

fn meets(evidence: Evidence, method: Method, need: Need) -> Bool {
  claim result == was_seen_to_meet(evidence, method, need)

  proof durability.flushing_methods_flush_in_time(method)
  if need.feature_for(method) is some(feature) and not evidence.shows(feature) { return false }
  match need.checked {
    :at_each_step | :at_the_end => evidence.passed(method, need)
    :by_probe => true
    // A power cut isn't tested, but a method that doesn't flush is ruled out without one.
    :not_at_all => method.flushes
  }
}

// Returns true if all that can be observed speaks for this method.
pub fn suits(evidence: Evidence, method: Method, needs: [Need]) -> Bool {
  claim result == has_earned_it(evidence, method, needs)

  method.features().all(feature => evidence.shows(feature))
    and meets(evidence, method, :saving)
    and needs.all(need => meets(evidence, method, need))
}

pub fn advise(evidence: Evidence, needs: [Need]) -> Verdict {
  claim if result is :recommended(method) | :unconfirmed(method) {
    has_earned_it(evidence, method, needs)
  }

  // No application is turned away while a method has earned its place.
  claim if result is :nothing_suits {
    every method in Method.all { not has_earned_it(evidence, method, needs) }
  }

  // Nobody is told that a power cut is safe, whatever the evidence.
  claim if result is :recommended(_) { not needs.has(:survives_power_cut) }
  claim if result is :unconfirmed(method) {
    needs.has(:survives_power_cut) and flushes_in_time(method)
  }

  // Nobody is advised to use a method that was seen to let them down.
  claim if result is :recommended(method) | :unconfirmed(method) {
    every check in evidence.checks {
      if check.method == method
          and depends_on_method(check.need)
          and (check.need is :saving or needs.has(check.need)) {
        check.finding is :worked
      }
    }
  }

  // A crash can come inside a step. So nobody who has to come through one is advised to rename over
  // the document, unless it was seen to stay whole meanwhile.
  claim if result is :recommended(method) | :unconfirmed(method) {
    if needs.any(need => need is :survives_kill | :saves_after_kill | :survives_power_cut)
        and method.steps().any(step => step is :replace(_, :document)) {
      probe_worked(evidence, :unseen_replacing)
    }
  }

  best = Method.all.first_where(method => suits(evidence, method, needs)) else return :nothing_suits
  if needs.has(:survives_power_cut) { :unconfirmed(best) } else { :recommended(best) }
}
