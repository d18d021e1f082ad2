// Judges the way that an application already saves, from the evidence alone.
import ./advice { has_earned_it }
import ./applications { Application }
import ./durability { flushes_in_time }
import ./evidence { Evidence, depends_on_method }
import ./needs { Need }
import ./ways { Way }

pub type Judgement =
  | fits
  | unconfirmed  // Nothing is unmet, but it has to survive a power cut.
  | misfit(unmet: List<Need>)
  | not_judged

spec fn is_unmet(evidence: Evidence, way: Way, need: Need) -> Bool {
  not has_earned_it(evidence, way, [need])
    or (need is :survives_power_cut and not has_earned_it(evidence, way, [:survives_kill]))
}

// Returns none if the need is met, or else the need whose rejection says why it isn't. What a kill
// can break, a power cut can.
pub fn need_at_fault(evidence: Evidence, way: Way, need: Need) -> Need? {
  claim (result is not none) == is_unmet(evidence, way, need)

  if need is :survives_power_cut and not advice.suits(evidence, way, [:survives_kill]) {
    return :survives_kill
  }

  if advice.suits(evidence, way, [need]) { none } else { need }
}

fn unmet_needs(evidence: Evidence, way: Way, needs: [Need]) -> List<Need> {
  claim if is_unmet(evidence, way, :saving) {
    result == [:saving]
  } else {
    every need: Need {
      result.has(need) == (needs.has(need) and is_unmet(evidence, way, need))
    }
  }

  if need_at_fault(evidence, way, :saving) is not none { return [:saving] }
  var unmet = List<Need>()
  for need in needs {
    if need_at_fault(evidence, way, need) is not none { unmet.push_unique(need) }
  }

  unmet
}

pub fn judge(evidence: Evidence, application: Application) -> Judgement {
  claim (result is :not_judged) == (application.way is none)

  // A way fits just if it was seen to meet every need, and all that it relies on was seen to work.
  // So nobody is told that a power cut is safe.
  claim (result is :fits)
    == (application.way is some(way)
      and has_earned_it(evidence, way, application.needs)
      and not application.needs.has(:survives_power_cut))

  claim (result is :unconfirmed)
    == (application.way is some(way)
      and has_earned_it(evidence, way, application.needs)
      and application.needs.has(:survives_power_cut)
      and has_earned_it(evidence, way, [:survives_kill])
      and flushes_in_time(way))

  // Nobody is left to trust a way that was seen to let them down.
  claim if result is :fits | :unconfirmed and application.way is some(way) {
    every check in evidence.checks_of(way) {
      if depends_on_method(check.need)
          and (check.need is :saving or application.needs.has(check.need)) {
        check.finding is :worked
      }
    }
  }

  way = application.way else return :not_judged
  unmet = unmet_needs(evidence, way, application.needs)
  if not unmet.is_empty() { return :misfit(unmet) }
  if application.needs.has(:survives_power_cut) { :unconfirmed } else { :fits }
}
