// The event's optional features, and sets of them.

pub const max_features = 64

// A feature is known by its position in the event's Catalog.
pub type Feature = Int where 0 <= it < max_features

pub data FeatureSet { bits: u64 = 0 }

pub fn only(feature: Feature) -> FeatureSet { FeatureSet { bits: u64(1) << feature } }

pub fn FeatureSet.has(self, feature: Feature) -> Bool { ((@bits >> feature) & 1) == 1 }

pub fn FeatureSet.union(self, other: FeatureSet) -> FeatureSet {
  FeatureSet { bits: @bits | other.bits }
}

pub fn FeatureSet.intersection(self, other: FeatureSet) -> FeatureSet {
  FeatureSet { bits: @bits & other.bits }
}

pub fn FeatureSet.is_within(self, other: FeatureSet) -> Bool { (@bits & ~other.bits) == 0 }

// Saved sets refer to these names by position, so a name is never moved or removed.
pub data Catalog { names: List<Text> = [] } where names.size <= max_features

// Returns the catalog with any new names at its end, or none if they don't fit.
pub fn Catalog.extended(self, names: [Str]) -> Catalog? {
  var all = copy @names
  for name in names { all.push_unique(name) }
  if all.size <= max_features { Catalog { names: all } } else { none }
}

// Returns none if a name isn't in the catalog.
pub fn Catalog.set_of(self, names: [Str]) -> FeatureSet? {
  var set = FeatureSet {}
  for name in names {
    set = set.union(only(try @names.find_where(known => known == name)))
  }

  set
}

pub fn Catalog.names_of(self, set: FeatureSet) -> List<Text> {
  var names = List<Text>()
  for feature, name in @names {
    if set.has(feature) { names.push(name) }
  }

  names
}
