// Counts the tests of each pairing that were cut short. They prove nothing, so they aren't saved.
// They only change how the planner goes about what's left to try, and show what has stalled.
import shared_state { Table, Visitor }
import ./couples { Assignment, Couple, Pairing }
import ./features { Combo, FeatureSet }

// One void test may be an accident, so it changes nothing.
const voids_before_retry = 2

// ## One pairing

pub type Voids {
  by_combo: Map<Combo, Int> = Map(),

  // The combos that have become retries, and the void tests with exactly their features since then.
  retries: Map<Combo, Int> = Map(),

  // The void tests with exactly these features, since the last result that had them. A failure's
  // features are only repeated while their retest is open, so these are that retest's tries.
  tries: Map<FeatureSet, Int> = Map(),
}

pub fn Voids.new() -> Voids { Voids {} }

fn Voids.add(edit self, features: FeatureSet) {
  // A void test adds nothing to the count of a retry with other features, and a new retry has none.
  claim every other: FeatureSet {
    if other != features {
      @of_retried_retest(other) == (old self).of_retried_retest(other)
        and (@of_retried_combo(other) else 0) == ((old self).of_retried_combo(other) else 0)
    }
  }

  // It adds one to the count of a retry with exactly its features.
  claim if (old self).of_retried_combo(features) is some(count) {
    @of_retried_combo(features) == count + 1
  }

  claim @tries_of(features) == (old self).tries_of(features) + 1

  if @retries.has(features) { @retries[features] += 1 }
  for combo in features.combos() {
    @by_combo.increment(combo)
    if @count(combo) >= voids_before_retry and not @retries.has(combo) { @retries[combo] = 0 }
  }

  @tries.get_or_insert(features, 0) += 1
}

// These two return how often a retry has been void since it became one, or none if it isn't one.
pub fn Voids.of_retried_combo(self, combo: Combo) -> Int? { @retries.get(combo) }

pub fn Voids.of_retried_retest(self, features: FeatureSet) -> Int? {
  tries = @tries_of(features)
  if tries < voids_before_retry { none } else { tries - voids_before_retry }
}

pub fn Voids.tries_of(self, features: FeatureSet) -> Int { @tries.get(features) else 0 }

// Returns how many of the tests included this combo.
pub fn Voids.count(self, combo: Combo) -> Int { @by_combo.get(combo) else 0 }

// Returns the combos that at least this many of the tests included.
pub fn Voids.part_of_at_least(self, tests: Int) -> List<Combo> {
  @by_combo.keys().filter(combo => @count(combo) >= tests)
}

// ## Every pairing

// A pairing's void tests. They're ignored once new firmware has made it a different couple.
pub data CoupleVoids { couple: Couple, voids: Voids }

// A test that's void while a report is reading this table has it copied, so its rows are shared.
pub type VoidTable { pub readonly by_pairing: Table<Pairing, Frozen<CoupleVoids>> = Table() }

pub fn VoidTable.new() -> VoidTable { VoidTable {} }

pub fn VoidTable.visit(edit self, edit visitor: Visitor) { @by_pairing.visit(edit visitor) }

pub fn VoidTable.get(self, couple: Couple) -> Voids {
  if @by_pairing.get(couple.pairing()) is some(known) and known.couple == couple {
    known.voids
  } else {
    Voids()
  }
}

pub fn VoidTable.note_void(edit self, assignment: Assignment) {
  couple = assignment.couple
  var voids = @get(couple)
  voids.add(assignment.features)
  @by_pairing.put(couple.pairing(), Frozen.of(CoupleVoids { couple, voids }))
}

// A result closes any retest with its features, so the next one's count starts afresh.
pub fn VoidTable.note_result(edit self, assignment: Assignment) {
  if @get(assignment.couple).tries_of(assignment.features) == 0 { return }
  @by_pairing.at_to_edit(assignment.couple.pairing())
    .edit_value(known => { _ = known.voids.tries.swap_remove(assignment.features) })
}
