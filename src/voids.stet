// Counts the tests of one pairing that were cut short. They prove nothing, so they're neither saved
// nor reported, and only change how the planner goes about what's left to try.
import ./features { Combo, FeatureSet }

pub type Voids { by_combo: Map<Combo, Int> = Map() }

pub fn Voids.new() -> Voids { Voids {} }

pub fn Voids.add(edit self, features: FeatureSet) {
  for combo in features.combos() { @by_combo.increment(combo) }
}

// Returns how many of the tests included this combo.
pub fn Voids.count(self, combo: Combo) -> Int { @by_combo.get(combo) else 0 }
