// The event's optional features, and sets of them.

pub const max_features = 64

// A feature is known by its position in the event's Catalog.
pub type Feature = Int where 0 <= it < max_features

pub data FeatureSet { bits: u64 = 0 }

pub fn only(feature: Feature) -> FeatureSet { FeatureSet { bits: u64(1) << feature } }

pub fn FeatureSet.has(self, feature: Feature) -> Bool { ((@bits >> feature) & 1) == 1 }

pub fn FeatureSet.union(self, other: FeatureSet) -> FeatureSet {
  FeatureSet { bits: @bits | other.bits }
}

pub fn FeatureSet.intersection(self, other: FeatureSet) -> FeatureSet {
  FeatureSet { bits: @bits & other.bits }
}

pub fn FeatureSet.is_within(self, other: FeatureSet) -> Bool {
  claim if result {
    every feature in 0..64 { not @has(feature) or other.has(feature) }
  }

  (@bits & ~other.bits) == 0
}

pub fn FeatureSet.size(self) -> Int { @bits.count_ones() }

// Returns a set of one feature for each feature in this set.
pub fn FeatureSet.singles(self) -> List<FeatureSet> {
  claim every single in result { single.is_within(self) }

  var singles = List<FeatureSet>(), rest = @bits
  while rest != 0 {
    higher = rest & (rest - 1)
    singles.push(FeatureSet { bits: rest ^ higher })
    rest = higher
  }

  singles
}

// A combo is what the relay sets out to cover, and what it can blame: a pair of features, a single
// feature, or the empty set, which stands for a device's basic function.
pub type Combo = FeatureSet

// Returns every combo of these features, smallest first.
pub fn FeatureSet.combos(self) -> List<Combo> {
  claim every combo in result { combo.is_within(self) }

  singles = @singles()
  var combos: List<Combo> = [FeatureSet {}]
  combos.extend(singles)
  for at, first in singles {
    for second in singles[at + 1..] { combos.push(first.union(second)) }
  }

  combos
}

// Saved sets refer to these names by position, so a name is never moved or removed.
pub data Catalog { names: List<Text> = [] } where names.size <= max_features

// Returns the catalog with any new names at its end, or none if they don't fit.
pub fn Catalog.extended(self, names: [Str]) -> Catalog? {
  var all = copy @names
  for name in names { all.push_unique(name) }
  if all.size <= max_features { Catalog { names: all } } else { none }
}

// Returns none if a name isn't in the catalog.
pub fn Catalog.set_of(self, names: [Str]) -> FeatureSet? {
  claim (result is not none) == every name in names { @position_of(name) is not none }
  claim if result is some(found) {
    every feature in 0..64 {
      found.has(feature) == any name in names { @position_of(name) == feature }
    }
  }

  var set = FeatureSet {}
  for name in names { set = set.union(only(try @position_of(name))) }

  set
}

fn Catalog.position_of(self, name: Str) -> Feature? {
  claim if result is some(feature) {
    @names.get(feature) == name
  } else {
    every known in @names { known != name }
  }

  @names.find_where(known => known == name)
}

pub fn Catalog.names_of(self, set: FeatureSet) -> List<Text> {
  var names = List<Text>()
  for feature, name in @names {
    if set.has(feature) { names.push(name) }
  }

  names
}
