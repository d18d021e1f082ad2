// Matches methods to an application's needs, from the evidence alone.
import ./durability { flushes_in_time }
import ./evidence { Evidence, depends_on_method }
import ./features { Feature }
import ./flush_order
import ./methods { Method }
import ./needs { Need }
import ./reliance { need_relies_on, way_relies_on }
import ./ways { Way }

pub type Verdict =
  | recommended(Method)
  | unconfirmed(Method)  // It meets every need but a power cut's, and asks for the flushes.
  | nothing_suits

spec fn feature_worked(evidence: Evidence, feature: Feature) -> Bool {
  evidence.features.get(feature) is some(:worked)
}

// Every step that the way may take, in a save or after a kill, was seen to work.
spec fn rests_on_observation(evidence: Evidence, way: Way) -> Bool {
  every feature: Feature {
    if way_relies_on(way, feature) { feature_worked(evidence, feature) }
  }
}

spec fn was_seen_to_meet(evidence: Evidence, way: Way, need: Need) -> Bool {
  (every feature: Feature {
    if need_relies_on(need, way, feature) { feature_worked(evidence, feature) }
  })
    and (if depends_on_method(need) { evidence.was_always_met(way, need) })
    and (if need is :survives_power_cut { flushes_in_time(way) })
}

pub spec fn has_earned_it(evidence: Evidence, way: Way, needs: [Need]) -> Bool {
  rests_on_observation(evidence, way)
    and was_seen_to_meet(evidence, way, :saving)
    and (every need in needs { was_seen_to_meet(evidence, way, need) })
}

fn meets(evidence: Evidence, way: Way, need: Need) -> Bool {
  claim result == was_seen_to_meet(evidence, way, need)

  if need.feature_for(way) is some(feature) and not evidence.shows(feature) { return false }
  match need.checked {
    :after_each_step | :after_each_kill | :after_saves | :after_saves_and_recoveries =>
      evidence.passed(way, need)
    :by_probe => true
    // A power cut isn't tested, but a way that doesn't flush in time is ruled out without one.
    :not_at_all => flush_order.is_right(way)
  }
}

// Returns true if all that can be observed speaks for this way of saving.
pub fn suits(evidence: Evidence, way: Way, needs: [Need]) -> Bool {
  claim result == has_earned_it(evidence, way, needs)

  way.features().all(feature => evidence.shows(feature))
    and meets(evidence, way, :saving)
    and needs.all(need => meets(evidence, way, need))
}

pub fn advise(evidence: Evidence, needs: [Need]) -> Verdict {
  claim if result is :recommended(method) | :unconfirmed(method) {
    has_earned_it(evidence, method.way(), needs)
  }

  // No application is turned away while a method has earned its place.
  claim if result is :nothing_suits {
    every method in Method.all { not has_earned_it(evidence, method.way(), needs) }
  }

  // Nobody is told that a power cut is safe, whatever the evidence.
  claim if result is :recommended(_) { not needs.has(:survives_power_cut) }
  claim if result is :unconfirmed(method) {
    needs.has(:survives_power_cut) and flushes_in_time(method.way())
  }

  // Nobody is advised to use a method that was seen to let them down.
  claim if result is :recommended(method) | :unconfirmed(method) {
    every check in evidence.checks_of(method.way()) {
      if depends_on_method(check.need) and (check.need is :saving or needs.has(check.need)) {
        check.finding is :worked
      }
    }
  }

  // A crash can come inside a step. So nobody who has to come through one is advised to rename over
  // the document, unless it was seen to stay whole meanwhile.
  claim if result is :recommended(method) | :unconfirmed(method) {
    if needs.any(need => need is :survives_kill | :saves_after_kill | :survives_power_cut)
        and method.steps().any(step => step is :replace(_, :document)) {
      feature_worked(evidence, :unseen_replacing)
    }
  }

  best = Method.all.first_where(method => suits(evidence, method.way(), needs))
    else return :nothing_suits
  if needs.has(:survives_power_cut) { :unconfirmed(best) } else { :recommended(best) }
}
