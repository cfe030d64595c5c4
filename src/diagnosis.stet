// Works out which device and feature best explain a failure.
//
// A failed test's suspects are each of its combos, on each of its two sides, unless the failure has
// been narrowed down to some of them. A suspect is *cleared* once it has been part of a test that
// passed, and *isolated* if some failure has no other suspect left. A failure *counts against* only
// the suspects that could still explain it.
part proofs/diagnosis

import ./couples { Pairing }
import ./features { Combo, FeatureSet }
import ./results { stand_ins, TestNumber }
import ./state { State }
import ./tallies { Side, Tally }

pub data Suspect { side: Side, combo: Combo }

// A suspect, with its passes and the failures that count against it, with all of its partners.
data Candidate { suspect: Suspect, tally: Tally }

// From most to least certain.
pub type Certainty =
  | isolated  // It's the only suspect left for this failure, or for another.
  | likely    // It has never passed, and accounts for more failures than its rivals.
  | tied      // These have never passed, and the tests so far can't tell them apart.
  | weak      // Every suspect has passed elsewhere, and these follow the failures most closely.

// More than one suspect means that it's one of them.
pub data Explanation { certainty: Certainty, suspects: List<Suspect> }

// A failed test, and the combos that may have caused it.
pub data Failure { number: TestNumber, pairing: Pairing, combos: List<Combo> }

// Returns a pairing's failures, oldest first.
pub fn failures_of(state: State, pairing: Pairing) -> List<Failure> {
  history = state.results(pairing)
  failed = history.filter(each => not each.has_passed())
  failed_sets = Set.of(stand_ins(history))
  failed.map(each => Failure {
    number: each.number,
    pairing,
    combos: narrow_down(each.features, failed_sets),
  })
}

// If the same two devices also failed with just a part of these features, and have never passed
// with that part, the rest weren't needed.
fn narrow_down(features: FeatureSet, failed_sets: Set<FeatureSet>) -> List<Combo> {
  combos = features.combos()
  failed = combos.filter(combo => failed_sets.has(combo))
  if failed.is_empty() { return combos }

  smallest =
    failed.filter(combo => failed.all(other => other == combo or not other.is_within(combo)))
  combos.filter(combo => smallest.any(cause => combo.is_within(cause)))
}

// What all of the event's failures show, whoever's they are.
pub data Survey {
  isolated: Set<Suspect> = Set(),

  // How many failures count against each suspect.
  failure_counts: Map<Suspect, Size> = Map(),

  // With how many partners each suspect is among the best for a weak failure.
  partner_counts: Map<Suspect, Int> = Map(),
}

// Each field is worked out from the whole of the one before it.
pub fn Survey.of(state: State) -> Survey {
  failures = state.histories.all().keys().flat_map(pairing => failures_of(state, pairing))
  var survey = Survey {}, weak = List<Failure>()
  for failure in failures {
    left = candidates_for(state, survey, failure).filter(is_uncleared)
    if left is [only] { survey.isolated.add(only.suspect) }
    if left.is_empty() { weak.push(failure) }
  }

  for failure in failures {
    for suspect in could_explain(candidates_for(state, survey, failure), survey.isolated) {
      survey.failure_counts.get_or_insert(suspect, 0) += 1
    }
  }

  var chosen = Set<(Suspect, Pairing)>()
  for failure in weak {
    for best in best_of(candidates_for(state, survey, failure)) {
      if chosen.add((best.suspect, failure.pairing)) {
        survey.partner_counts.increment(best.suspect)
      }
    }
  }

  survey
}

// Takes one failure's candidates, and returns the suspects that it counts against.
fn could_explain(candidates: [Candidate], isolated: Set<Suspect>) -> List<Suspect> {
  // A failure that's isolated to other suspects never counts against this one.
  spec is_isolated = any each in candidates { isolated.has(each.suspect) }
  claim every suspect in result { isolated.has(suspect) or not is_isolated }

  // Any other counts against just those that have never passed, or against all if they all have.
  spec have_all_passed = every each in candidates { each.tally.passed > 0 }
  claim every suspect: Suspect {
    result.has(suspect) == any each in candidates {
      each.suspect == suspect
        and if is_isolated {
          isolated.has(suspect)
        } else {
          each.tally.passed == 0 or have_all_passed
        }
    }
  }

  var left = candidates.filter(each => isolated.has(each.suspect))
  if left.is_empty() { left = candidates.filter(is_uncleared) }
  if left.is_empty() { left = copy candidates }
  left.map(each => each.suspect)
}

fn Survey.partner_count(self, suspect: Suspect) -> Int { @partner_counts.get(suspect) else 0 }

// There's more than one explanation only if the failure has several isolated suspects.
pub fn explain(state: State, survey: Survey, failure: Failure) -> List<Explanation> {
  claim not result.is_empty()

  // A weak explanation names the same features on both devices, unless two partners point to one.
  claim every explanation in result {
    if explanation.certainty is :weak {
      every named in explanation.suspects {
        survey.partner_count(named) >= 2 or every side in failure.pairing.sides() {
          explanation.suspects.has(Suspect { side, combo: named.combo })
        }
      }
    }
  }

  candidates = candidates_for(state, survey, failure)
  certain = candidates.filter(candidate => survey.isolated.has(candidate.suspect))
  if not certain.is_empty() {
    return certain.map(each => Explanation { certainty: :isolated, suspects: [each.suspect] })
  }

  best = best_of(candidates)
  certainty: Certainty = if not best.all(is_uncleared) {
    :weak
  } else if best.size == 1 {
    :likely
  } else {
    :tied
  }

  chosen = best.map(candidate => candidate.suspect)
  suspects = if certainty is :weak { with_alternatives(chosen, failure, survey) } else { chosen }
  [Explanation { certainty, suspects }]
}

// Failures with one partner count against both devices alike, and the one that ranks higher may
// just have had fewer tests.
fn with_alternatives(chosen: [Suspect], failure: Failure, survey: Survey) -> List<Suspect> {
  // What was chosen is kept, and is named on both devices unless two partners point to it.
  claim every suspect in chosen {
    every side in failure.pairing.sides() {
      is_wanted = side == suspect.side or survey.partner_count(suspect) < 2
      if is_wanted and failure.combos.has(suspect.combo) {
        result.has(Suspect { side, combo: suspect.combo })
      }
    }
  }

  // Nothing else is added.
  claim every named in result {
    failure.pairing.sides().has(named.side)
      and (chosen.has(named) or any suspect in chosen {
        suspect.combo == named.combo and survey.partner_count(suspect) < 2
      })
  }

  undecided = chosen.filter(suspect => survey.partner_count(suspect) < 2)
  [source, sink] = failure.pairing.sides()
  all = failure.combos.map(combo => Suspect { side: source, combo })
    + failure.combos.map(combo => Suspect { side: sink, combo })
  all.filter(each => chosen.has(each) or undecided.any(suspect => suspect.combo == each.combo))
}

fn candidates_for(state: State, survey: Survey, failure: Failure) -> List<Candidate> {
  var candidates = List<Candidate>()
  for side in failure.pairing.sides() {
    tallies = state.tallies(side)
    for combo in failure.combos {
      suspect = Suspect { side, combo }
      failed = survey.failure_counts.get(suspect) else 0
      candidates.push(Candidate {
        suspect,
        tally: Tally { passed: tallies.get(combo).passed, failed },
      })
    }
  }

  candidates
}

fn is_uncleared(candidate: Candidate) -> Bool { candidate.tally.passed == 0 }

// Returns the candidates that tie for first place.
fn best_of(candidates: [Candidate]) -> List<Candidate> {
  claim result.is_empty() == candidates.is_empty()

  // Nothing that has passed is preferred to something that never has, and nothing that has never
  // passed has more failures than the ones that are chosen.
  claim every chosen in result {
    candidates.has(chosen) and every rival in candidates {
      if rival.tally.passed == 0 {
        chosen.tally.passed == 0 and chosen.tally.failed >= rival.tally.failed
      }
    }
  }

  // The chosen ones are exactly those that no rival explains the failure better than.
  claim every candidate in candidates {
    result.has(candidate) == every rival in candidates { not explains_better(rival, candidate) }
  }

  var leader = candidates.first() else return []
  for at, candidate in candidates {
    invariant candidates.has(leader)
    invariant every rival in candidates[..at] { not explains_better(rival, leader) }

    if outranks(candidate, leader) {
      prove every rival in candidates[..at] { not explains_better(rival, candidate) } by {
        is_transitive(rival, leader, candidate)
      }

      leader = candidate
    }
  }

  prove every candidate in candidates {
    if not explains_better(leader, candidate) {
      every rival in candidates { not explains_better(rival, candidate) }
    }
  } by {
    prove every rival in candidates { not explains_better(rival, candidate) } by {
      is_transitive(rival, leader, candidate)
    }
  }

  candidates.filter(candidate => not outranks(leader, candidate))
}

// What has never passed comes first, then what follows the failures more closely, and then what has
// fewer features on.
spec fn explains_better(a: Candidate, b: Candidate) -> Bool {
  is_simpler = a.suspect.combo.bits.count_ones() < b.suspect.combo.bits.count_ones()
  match (a.tally.passed == 0, b.tally.passed == 0) {
    (true, false) => true
    (false, true) => false
    (true, true) =>
      a.tally.failed > b.tally.failed or (a.tally.failed == b.tally.failed and is_simpler)
    (false, false) =>
      is_closer(a.tally, b.tally) or (not is_closer(b.tally, a.tally) and is_simpler)
  }
}

// Compares failures times the share of tests that failed, which orders suspects as the Ochiai
// coefficient does.
spec fn is_closer(a: Tally, b: Tally) -> Bool {
  a.failed * a.failed * (b.failed + b.passed) > b.failed * b.failed * (a.failed + a.passed)
}

fn outranks(a: Candidate, b: Candidate) -> Bool {
  claim result == explains_better(a, b)

  rank_against(a, b) > rank_against(b, a)
}

// A cleared suspect's score is a fraction. It's put over the same denominator as its rival's, since
// rounding would tie suspects that seldom fail.
fn rank_against(candidate: Candidate, rival: Candidate) -> (Bool, i128, Int) {
  failed = i128(candidate.tally.failed)
  simplicity = -candidate.suspect.combo.size()
  if is_uncleared(candidate) { return (true, failed, simplicity) }
  (false, failed * failed * i128(rival.tally.failed + rival.tally.passed), simplicity)
}
