// A retest repeats a failed test of one pairing. Whether it's open is read from that pairing's
// results and isn't kept beside them, so the two can't disagree, even after a crash.
import ./devices { Role }
import ./features { FeatureSet }
import ./results { Result, TestNumber }

// The builds of a pairing's devices. These stand for firmware versions, which are names, and so are
// kept only with their own device's registration.
pub data Builds { source: Int, sink: Int }

// `results_before` counts the pairing's current results that are older than the retest.
// `failed_on` is set as new firmware clears the failure. It stays none if that was done by a relay
// that didn't have this field.
pub data Retest {
  failure: TestNumber,
  features: FeatureSet,
  results_before: Size,
  failed_on: Builds? = none,
}

pub fn Retest.failed_build(self, role: Role) -> Int? {
  builds = try @failed_on
  if role is :source { builds.source } else { builds.sink }
}

// Takes the pairing's results, oldest first. Returns none while the retest is open.
pub fn Retest.closed_by(self, results: [Result]) -> Result? {
  // It's closed by the first result since it was opened that has exactly its features.
  spec since = results[@results_before..]
  claim if result is some(closer) {
    any at in 0..since.size {
      since[at] == closer
        and closer.features == @features
        and every earlier in since[..at] { earlier.features != @features }
    }
  } else {
    every each in since { each.features != @features }
  }

  results[@results_before..].first_where(each => each.features == @features)
}

pub fn Retest.is_open(self, results: [Result]) -> Bool { @closed_by(results) is none }

// Opens a failure's retest among those of its pairing, unless one with its features is open.
pub fn open(edit all: List<Retest>, failure: Result, results: [Result]) {
  // No result that the pairing already has can close a new retest.
  claim every each in all { (old all).has(each) or each.results_before == results.size }

  if all.any(each => each.features == failure.features and each.is_open(results)) { return }
  all.retain(each => each.features != failure.features)
  all.push(Retest {
    failure: failure.number,
    features: failure.features,
    results_before: results.size,
  })
}
