// Explains why a way of saving doesn't suit an application.
import ./evidence { Check, Evidence, Sequence }
import ./features { Feature }
import ./ways { Way }
import ./needs { Need }
import ./reliance { way_relies_on, need_relies_on }

pub type Cause = feature(Feature) | need(Need)

pub data Failure { cause: Cause, sequence: Sequence }

fn is_required(feature: Feature, way: Way, needs: [Need]) -> Bool {
  claim result
    == (way_relies_on(way, feature) or any need in needs { need_relies_on(need, way, feature) })

  way.features().has(feature) or needs.any(need => need.feature_for(way) == feature)
}

spec fn counts_against(check: Check, needs: [Need]) -> Bool {
  check.need is :saving or needs.has(check.need)
}

spec fn is_within(found: Failure?, other: [Text]) -> Bool {
  found is some(failure) and failure.sequence.size <= other.size
}

spec fn was_observed(evidence: Evidence, way: Way, needs: [Need], failure: Failure) -> Bool {
  match failure.cause {
    :feature(feature) => is_required(feature, way, needs)
      and evidence.features.get(feature) is some(:failed(sequence))
      and sequence == failure.sequence
    :need(need) => any check in evidence.checks_of(way) {
      counts_against(check, needs)
        and check.need == need
        and check.finding is :failed(sequence)
        and sequence == failure.sequence
    }
  }
}

// Of all that was seen to go wrong and that counts against this way for these needs, returns
// the failure with the fewest events. On a tie, a feature's comes first, and then the earliest.
pub fn shortest_failure(evidence: Evidence, way: Way, needs: [Need]) -> Failure? {
  // Nothing shorter went wrong.
  claim every feature, finding in evidence.features {
    if finding is :failed(sequence) and is_required(feature, way, needs) {
      is_within(result, sequence)
    }
  }

  claim every check in evidence.checks_of(way) {
    if check.finding is :failed(sequence) and counts_against(check, needs) {
      is_within(result, sequence)
    }
  }

  // It did happen.
  claim if result is some(failure) { was_observed(evidence, way, needs, failure) }

  var shortest: Failure? = none
  for feature, finding in evidence.features {
    if finding is :failed(sequence) and is_required(feature, way, needs) {
      keep_shorter(edit shortest, :feature(feature), sequence)
    }
  }

  for check in evidence.checks_of(way) {
    is_needed = check.need is :saving or needs.has(check.need)
    if check.finding is :failed(sequence) and is_needed {
      keep_shorter(edit shortest, :need(check.need), sequence)
    }
  }

  shortest
}

fn keep_shorter(edit shortest: Failure?, cause: Cause, sequence: [Text]) {
  if shortest is some(known) and known.sequence.size <= sequence.size { return }
  shortest = Failure { cause, sequence }
}
