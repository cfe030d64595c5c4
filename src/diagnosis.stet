// Works out which device and feature best explain a failure.
//
// A failed test's suspects are each of its combos, on each of its two sides, unless the failure has
// been narrowed down to some of them. A suspect *has passed* once it has been part of a test that
// passed, and is *isolated* if it's the only suspect of some failure that never has. A failure
// *counts against* only the suspects that could still explain it.
part proofs/diagnosis

import ./couples { Pairing }
import ./features { Combo, FeatureSet }
import ./results { stand_ins, TestNumber }
import ./state { State }
import ./tallies { Side }

pub data Suspect { side: Side, combo: Combo }

// A suspect, and how many tests it has passed with all of its partners.
data Record { suspect: Suspect, passes: Size }

// A suspect that's ready to be ranked, since the failures that count against it are known too.
data Candidate { suspect: Suspect, passes: Size, failures: Size }

// From most to least certain.
pub type Certainty =
  | isolated  // It's the only suspect left for this failure, or for another.
  | likely    // It has never passed, and accounts for more failures than its rivals.
  | tied      // These have never passed, and the tests so far can't tell them apart.
  | weak      // Every suspect has passed elsewhere, and these follow the failures most closely.

// More than one suspect means that it's one of them.
pub data Explanation { certainty: Certainty, suspects: List<Suspect> }

// A failed test, and the combos that may have caused it.
pub data Failure { number: TestNumber, pairing: Pairing, combos: List<Combo> }

// ## Suspects

// Returns a pairing's failures, oldest first.
pub fn failures_of(state: State, pairing: Pairing) -> List<Failure> {
  history = state.results(pairing)
  failed = history.filter(each => not each.has_passed())
  standing = Set.of(stand_ins(history))
  failed.map(each => Failure {
    number: each.number,
    pairing,
    combos: narrow_down(each.features, standing),
  })
}

// If the same two devices also failed with just a part of these features, and have never passed
// with that part, the rest weren't needed. `standing` has the features of such failures.
fn narrow_down(features: FeatureSet, standing: Set<FeatureSet>) -> List<Combo> {
  combos = features.combos()
  failed = combos.filter(combo => standing.has(combo))
  if failed.is_empty() { return combos }

  smallest =
    failed.filter(combo => failed.all(other => other == combo or not other.is_within(combo)))
  combos.filter(combo => smallest.any(cause => combo.is_within(cause)))
}

// Returns a record for each of a failure's suspects, the source's first.
fn records_of(state: State, failure: Failure) -> List<Record> {
  var records = List<Record>()
  for side in failure.pairing.sides() {
    tallies = state.tallies(side)
    for combo in failure.combos {
      records.push(Record { suspect: Suspect { side, combo }, passes: tallies.get(combo).passed })
    }
  }

  records
}

fn never_passed(records: [Record]) -> List<Record> { records.filter(each => each.passes == 0) }

fn isolated_among(records: [Record], isolated: Set<Suspect>) -> List<Record> {
  records.filter(each => isolated.has(each.suspect))
}

// ## The whole event

// What all of the event's failures show, whoever's they are.
pub data Survey {
  isolated: Set<Suspect>,

  // How many failures count against each suspect.
  failure_counts: Map<Suspect, Size>,

  // With how many partners each suspect is among the best for a weak failure.
  partner_counts: Map<Suspect, Int>,
}

// Each field is worked out from the whole of the one before it.
pub fn Survey.of(state: State) -> Survey {
  failures = state.histories.all().keys().flat_map(pairing => failures_of(state, pairing))
  var isolated = Set<Suspect>(), weak = List<Failure>()
  for failure in failures {
    left = never_passed(records_of(state, failure))
    if left is [only] { isolated.add(only.suspect) }
    if left.is_empty() { weak.push(failure) }
  }

  failure_counts = count_failures(state, failures, isolated)
  partner_counts = count_partners(state, weak, failure_counts)
  Survey { isolated, failure_counts, partner_counts }
}

fn count_failures(state: State, failures: [Failure], isolated: Set<Suspect>) -> Map<Suspect, Size> {
  var counts = Map<Suspect, Size>()
  for failure in failures {
    for suspect in could_explain(records_of(state, failure), isolated) {
      counts.get_or_insert(suspect, 0) += 1
    }
  }

  counts
}

fn count_partners(
  state: State,
  weak: [Failure],
  failure_counts: Map<Suspect, Size>,
) -> Map<Suspect, Int> {
  var counts = Map<Suspect, Int>(), chosen = Set<(Suspect, Pairing)>()
  for failure in weak {
    for best in best_of(candidates_for(records_of(state, failure), failure_counts)) {
      if chosen.add((best.suspect, failure.pairing)) { counts.increment(best.suspect) }
    }
  }

  counts
}

// Takes one failure's records, and returns the suspects that it counts against.
fn could_explain(records: [Record], isolated: Set<Suspect>) -> List<Suspect> {
  // A failure that's isolated to other suspects never counts against this one.
  spec is_isolated = any each in records { isolated.has(each.suspect) }
  claim every suspect in result { isolated.has(suspect) or not is_isolated }

  // Any other counts against just those that have never passed, or against all if they all have.
  spec have_all_passed = every each in records { each.passes > 0 }
  claim every suspect: Suspect {
    result.has(suspect) == any each in records {
      each.suspect == suspect
        and if is_isolated { isolated.has(suspect) } else { each.passes == 0 or have_all_passed }
    }
  }

  var left = isolated_among(records, isolated)
  if left.is_empty() { left = never_passed(records) }
  if left.is_empty() { left = copy records }
  left.map(each => each.suspect)
}

fn Survey.partner_count(self, suspect: Suspect) -> Int { @partner_counts.get(suspect) else 0 }

// ## Explanations

// There's more than one explanation only if the failure has several isolated suspects.
pub fn explain(state: State, survey: Survey, failure: Failure) -> List<Explanation> {
  claim not result.is_empty()

  // A weak explanation names the same features on both devices, unless two partners point to one.
  claim every explanation in result {
    if explanation.certainty is :weak {
      every named in explanation.suspects {
        survey.partner_count(named) >= 2 or every side in failure.pairing.sides() {
          explanation.suspects.has(Suspect { side, combo: named.combo })
        }
      }
    }
  }

  records = records_of(state, failure)
  certain = isolated_among(records, survey.isolated)
  if not certain.is_empty() {
    return certain.map(each => Explanation { certainty: :isolated, suspects: [each.suspect] })
  }

  best = best_of(candidates_for(records, survey.failure_counts))
  certainty: Certainty = if best.any(candidate => candidate.passes > 0) {
    :weak
  } else if best.size == 1 {
    :likely
  } else {
    :tied
  }

  chosen = best.map(candidate => candidate.suspect)
  suspects = if certainty is :weak { with_alternatives(chosen, failure, survey) } else { chosen }
  [Explanation { certainty, suspects }]
}

// Failures with one partner count against both devices alike, and the one that ranks higher may
// just have had fewer tests.
fn with_alternatives(chosen: [Suspect], failure: Failure, survey: Survey) -> List<Suspect> {
  // What was chosen is kept, and is named on both devices unless two partners point to it.
  claim every suspect in chosen {
    every side in failure.pairing.sides() {
      is_wanted = side == suspect.side or survey.partner_count(suspect) < 2
      if is_wanted and failure.combos.has(suspect.combo) {
        result.has(Suspect { side, combo: suspect.combo })
      }
    }
  }

  // Nothing else is added.
  claim every named in result {
    failure.pairing.sides().has(named.side)
      and (chosen.has(named) or any suspect in chosen {
        suspect.combo == named.combo and survey.partner_count(suspect) < 2
      })
  }

  undecided = chosen.filter(suspect => survey.partner_count(suspect) < 2)
  [source, sink] = failure.pairing.sides()
  all = failure.combos.map(combo => Suspect { side: source, combo })
    + failure.combos.map(combo => Suspect { side: sink, combo })
  all.filter(each => chosen.has(each) or undecided.any(suspect => suspect.combo == each.combo))
}

// ## Ranking

fn candidates_for(records: [Record], failure_counts: Map<Suspect, Size>) -> List<Candidate> {
  records.map(each => Candidate {
    suspect: each.suspect,
    passes: each.passes,
    failures: failure_counts.get(each.suspect) else 0,
  })
}

// Returns the candidates that tie for first place.
fn best_of(candidates: [Candidate]) -> List<Candidate> {
  claim result.is_empty() == candidates.is_empty()

  // Nothing that has passed is preferred to something that never has, and nothing that has never
  // passed has more failures than the ones that are chosen.
  claim every chosen in result {
    candidates.has(chosen) and every rival in candidates {
      if rival.passes == 0 { chosen.passes == 0 and chosen.failures >= rival.failures }
    }
  }

  // The chosen ones are exactly those that no rival explains the failure better than.
  claim every candidate in candidates {
    result.has(candidate) == every rival in candidates { not explains_better(rival, candidate) }
  }

  var leader = candidates.first() else return []
  for at, candidate in candidates {
    invariant candidates.has(leader)
    invariant every rival in candidates[..at] { not explains_better(rival, leader) }

    if outranks(candidate, leader) {
      prove every rival in candidates[..at] { not explains_better(rival, candidate) } by {
        is_transitive(rival, leader, candidate)
      }

      leader = candidate
    }
  }

  prove every candidate in candidates {
    if not explains_better(leader, candidate) {
      every rival in candidates { not explains_better(rival, candidate) }
    }
  } by {
    prove every rival in candidates { not explains_better(rival, candidate) } by {
      is_transitive(rival, leader, candidate)
    }
  }

  candidates.filter(candidate => not outranks(leader, candidate))
}

// What has never passed comes first, then what follows the failures more closely, and then what has
// fewer features on.
spec fn explains_better(a: Candidate, b: Candidate) -> Bool {
  is_simpler = a.suspect.combo.bits.count_ones() < b.suspect.combo.bits.count_ones()
  match (a.passes == 0, b.passes == 0) {
    (true, false) => true
    (false, true) => false
    (true, true) => a.failures > b.failures or (a.failures == b.failures and is_simpler)
    (false, false) => is_closer(a, b) or (not is_closer(b, a) and is_simpler)
  }
}

// Compares failures times the share of tests that failed, which orders suspects as the Ochiai
// coefficient does.
spec fn is_closer(a: Candidate, b: Candidate) -> Bool {
  a.failures * a.failures * (b.failures + b.passes)
    > b.failures * b.failures * (a.failures + a.passes)
}

fn outranks(a: Candidate, b: Candidate) -> Bool {
  claim result == explains_better(a, b)

  rank_against(a, b) > rank_against(b, a)
}

// Once a suspect has passed, its score is a fraction. That's put over the same denominator as its
// rival's, since rounding would tie suspects that seldom fail.
fn rank_against(candidate: Candidate, rival: Candidate) -> (Bool, i128, Int) {
  failures = i128(candidate.failures)
  simplicity = -candidate.suspect.combo.size()
  if candidate.passes == 0 { return (true, failures, simplicity) }
  (false, failures * failures * i128(rival.failures + rival.passes), simplicity)
}
