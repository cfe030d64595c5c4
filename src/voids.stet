// Counts the tests of each pairing that were cut short. They prove nothing, so they aren't saved.
// They only change how the planner goes about what's left to try, and show what has stalled.
//
// There are two ways to count. A void test *includes* every combo of its features, but is a *try*
// only of the combo or retest that has exactly those. A combo becomes a *retry* once two void tests
// have included it, and a retest once it has had two tries. A retry's turn then goes by its tries
// since.
import shared_state { Table, Visitor }
import ./couples { Assignment, Couple, Pairing }
import ./features { Combo, FeatureSet }

// One void test may be an accident, so it changes nothing.
const voids_before_retry = 2

// ## One pairing

pub type Voids {
  including_combo: Map<Combo, Int> = Map(),
  combo_tries_as_retry: Map<Combo, Int> = Map(),  // A combo is here only once it's a retry.

  // These run from the last result with the same features. A failure's features are only repeated
  // while their retest is open, so they're all that retest's tries.
  retest_tries: Map<FeatureSet, Int> = Map(),
}

pub fn Voids.new() -> Voids { Voids {} }

fn Voids.add(edit self, features: FeatureSet) {
  // A void test adds nothing to the count of a retry with other features, and a new retry has none.
  claim every other: FeatureSet {
    if other != features {
      @tries_of_retest_as_retry(other) == (old self).tries_of_retest_as_retry(other)
        and (@tries_of_combo_as_retry(other) else 0)
          == ((old self).tries_of_combo_as_retry(other) else 0)
    }
  }

  // It adds one to the count of a retry with exactly its features.
  claim if (old self).tries_of_combo_as_retry(features) is some(count) {
    @tries_of_combo_as_retry(features) == count + 1
  }

  claim @tries_of_retest(features) == (old self).tries_of_retest(features) + 1

  if @combo_tries_as_retry.has(features) { @combo_tries_as_retry[features] += 1 }
  for combo in features.combos() {
    @including_combo.increment(combo)
    if @tests_including(combo) >= voids_before_retry and not @combo_tries_as_retry.has(combo) {
      @combo_tries_as_retry[combo] = 0
    }
  }

  @retest_tries.get_or_insert(features, 0) += 1
}

pub fn Voids.tests_including(self, combo: Combo) -> Int { @including_combo.get(combo) else 0 }

// Returns the combos that at least this many of the tests included.
pub fn Voids.combos_in_at_least(self, tests: Int) -> List<Combo> {
  @including_combo.keys().filter(combo => @tests_including(combo) >= tests)
}

pub fn Voids.tries_of_retest(self, features: FeatureSet) -> Int {
  @retest_tries.get(features) else 0
}

// These two return none for what isn't a retry.
pub fn Voids.tries_of_combo_as_retry(self, combo: Combo) -> Int? {
  @combo_tries_as_retry.get(combo)
}

pub fn Voids.tries_of_retest_as_retry(self, features: FeatureSet) -> Int? {
  tries = @tries_of_retest(features)
  if tries < voids_before_retry { none } else { tries - voids_before_retry }
}

// ## Every pairing

// A pairing's void tests. They're ignored once new firmware has made it a different couple.
pub data CoupleVoids { couple: Couple, voids: Voids }

// A test that's void while a report is reading this table has it copied, so its rows are shared.
pub type VoidTable { pub readonly by_pairing: Table<Pairing, Frozen<CoupleVoids>> = Table() }

pub fn VoidTable.new() -> VoidTable { VoidTable {} }

pub fn VoidTable.visit(edit self, edit visitor: Visitor) { @by_pairing.visit(edit visitor) }

pub fn VoidTable.get(self, couple: Couple) -> Voids {
  if @by_pairing.get(couple.pairing()) is some(known) and known.couple == couple {
    known.voids
  } else {
    Voids()
  }
}

pub fn VoidTable.note_void(edit self, assignment: Assignment) {
  couple = assignment.couple
  var voids = @get(couple)
  voids.add(assignment.features)
  @by_pairing.put(couple.pairing(), Frozen.of(CoupleVoids { couple, voids }))
}

// A result closes any retest with its features, so the next one's count starts afresh.
pub fn VoidTable.note_result(edit self, assignment: Assignment) {
  if @get(assignment.couple).tries_of_retest(assignment.features) == 0 { return }
  @by_pairing.at_to_edit(assignment.couple.pairing()).edit_value(known => {
    _ = known.voids.retest_tries.swap_remove(assignment.features)
  })
}
