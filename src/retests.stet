// A retest repeats a failed test of one pairing. Whether it's open is read from that pairing's
// results and isn't kept beside them, so the two can't disagree, even after a crash.
import ./features { FeatureSet }
import ./results { Result, TestNumber }

// `results_before` counts the pairing's current results that are older than the retest.
pub data Retest { failure: TestNumber, features: FeatureSet, results_before: Size }

// Takes the pairing's results, oldest first. Returns none while the retest is open.
pub fn Retest.closed_by(self, results: [Result]) -> Result? {
  results[@results_before..].first_where(each => each.features == @features)
}

pub fn Retest.is_open(self, results: [Result]) -> Bool { @closed_by(results) is none }

// Opens a failure's retest among those of its pairing, unless one with its features is open.
pub fn open(edit all: List<Retest>, failure: Result, results: [Result]) {
  if all.any(each => each.features == failure.features and each.is_open(results)) { return }
  all.retain(each => each.features != failure.features)
  all.push(Retest {
    failure: failure.number,
    features: failure.features,
    results_before: results.size,
  })
}
