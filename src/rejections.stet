// Explains why a method doesn't suit an application.
import ./evidence { Check, Evidence, Sequence }
import ./features { Feature }
import ./methods { Method }
import ./needs { Need }
import ./reliance { method_relies_on, need_relies_on }

pub type Cause = feature(Feature) | need(Need)

pub data Failure { cause: Cause, sequence: Sequence }

fn is_required(feature: Feature, method: Method, needs: [Need]) -> Bool {
  claim result
    == (method_relies_on(method, feature)
      or any need in needs { need_relies_on(need, method, feature) })

  method.features().has(feature) or needs.any(need => need.feature_for(method) == feature)
}

spec fn counts_against(check: Check, method: Method, needs: [Need]) -> Bool {
  check.method == method and (check.need is :saving or needs.has(check.need))
}

spec fn is_within(found: Failure?, other: [Text]) -> Bool {
  found is some(failure) and failure.sequence.size <= other.size
}

spec fn was_observed(evidence: Evidence, method: Method, needs: [Need], failure: Failure) -> Bool {
  match failure.cause {
    :feature(feature) => is_required(feature, method, needs)
      and evidence.probes.get(feature) is some(:failed(sequence))
      and sequence == failure.sequence
    :need(need) => any check in evidence.checks {
      counts_against(check, method, needs)
        and check.need == need
        and check.finding is :failed(sequence)
        and sequence == failure.sequence
    }
  }
}

// Of all that was seen to go wrong and that counts against this method for these needs, returns
// the failure with the fewest events. On a tie, a probe's comes first, and then the earliest.
pub fn shortest_failure(evidence: Evidence, method: Method, needs: [Need]) -> Failure? {
  // Nothing shorter went wrong.
  claim every feature, finding in evidence.probes {
    if finding is :failed(sequence) and is_required(feature, method, needs) {
      is_within(result, sequence)
    }
  }

  claim every check in evidence.checks {
    if check.finding is :failed(sequence) and counts_against(check, method, needs) {
      is_within(result, sequence)
    }
  }

  // It did happen.
  claim if result is some(failure) { was_observed(evidence, method, needs, failure) }

  var shortest: Failure? = none
  for feature, finding in evidence.probes {
    if finding is :failed(sequence) and is_required(feature, method, needs) {
      keep_shorter(edit shortest, :feature(feature), sequence)
    }
  }

  for check in evidence.checks {
    is_needed = check.need is :saving or needs.has(check.need)
    if check.finding is :failed(sequence) and check.method == method and is_needed {
      keep_shorter(edit shortest, :need(check.need), sequence)
    }
  }

  shortest
}

fn keep_shorter(edit shortest: Failure?, cause: Cause, sequence: [Text]) {
  if shortest is some(known) and known.sequence.size <= sequence.size { return }
  shortest = Failure { cause, sequence }
}
