// Counts the tests of one pairing that were cut short. They prove nothing, so they aren't saved.
// They only change how the planner goes about what's left to try, and show what has stalled.
import shared_state { Table }
import ./couples { Couple, Pairing }
import ./features { Combo, FeatureSet }

pub type Voids {
  by_combo: Map<Combo, Int> = Map(),

  // The void tests with exactly these features, since the last result that had them. A failure's
  // features are only repeated while their retest is open, so these are that retest's tries.
  tries: Map<FeatureSet, Int> = Map(),
}

// A pairing's void tests. They're ignored once new firmware has made it a different couple.
pub data Setbacks { couple: Couple, voids: Voids }

// A test that's void while a report is reading this table has it copied, so its rows are shared.
pub type SetbackTable = Table<Pairing, Frozen<Setbacks>>

pub fn Voids.new() -> Voids { Voids {} }

pub fn Voids.add(edit self, features: FeatureSet) {
  for combo in features.combos() { @by_combo.increment(combo) }
  @tries.increment(features)
}

pub fn Voids.tries_of(self, features: FeatureSet) -> Int { @tries.get(features) else 0 }

pub fn Voids.forget_tries(edit self, features: FeatureSet) { _ = @tries.swap_remove(features) }

// Returns how many of the tests included this combo.
pub fn Voids.count(self, combo: Combo) -> Int { @by_combo.get(combo) else 0 }

// Returns the combos that at least this many of the tests included.
pub fn Voids.part_of_at_least(self, tests: Int) -> List<Combo> {
  @by_combo.keys().filter(combo => @count(combo) >= tests)
}
