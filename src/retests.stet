// A retest repeats a failed test of one pairing. Whether it's open is read from that pairing's
// results and isn't kept beside them, so the two can't disagree, even after a crash.
import ./devices { Role }
import ./features { FeatureSet }
import ./results { Result, stand_ins, TestNumber }

// The builds of a pairing's devices. These stand for firmware versions, which are names, and so are
// kept only with their own device's registration.
pub data Builds { source: Int, sink: Int }

// `results_before` counts the pairing's current results that are older than the retest.
// `failed_on` is set as new firmware clears the failure. It stays none if that was done by a relay
// that didn't have this field.
pub data Retest {
  failure: TestNumber,
  features: FeatureSet,
  results_before: Size,
  failed_on: Builds? = none,
}

pub fn Retest.failed_build(self, role: Role) -> Int? {
  builds = try @failed_on
  if role is :source { builds.source } else { builds.sink }
}

// Takes the pairing's results, oldest first. Returns none while the retest is open.
pub fn Retest.closed_by(self, results: [Result]) -> Result? {
  // It's closed by the first result since it was opened that has exactly its features.
  spec since = results[@results_before..]
  claim if result is some(closer) {
    any at in 0..since.size {
      since[at] == closer
        and closer.features == @features
        and every earlier in since[..at] { earlier.features != @features }
    }
  } else {
    every each in since { each.features != @features }
  }

  results[@results_before..].first_where(each => each.features == @features)
}

pub fn Retest.is_open(self, results: [Result]) -> Bool { @closed_by(results) is none }

// Opens a failure's retest among those of its pairing, unless one with its features is open.
pub fn open(edit all: List<Retest>, failure: Result, results: [Result]) {
  // No result that the pairing already has can close a new retest.
  claim every each in all { (old all).has(each) or each.results_before == results.size }

  if all.any(each => each.features == failure.features and each.is_open(results)) { return }
  all.retain(each => each.features != failure.features)
  all.push(Retest {
    failure: failure.number,
    features: failure.features,
    results_before: results.size,
  })
}

// Returns a pairing's retests once new firmware has cleared its results, which were on the builds
// in `ran_on`. `supported` has the features of that firmware.
pub fn after_new_firmware(
  all: [Retest],
  cleared: [Result],
  ran_on: Builds,
  supported: FeatureSet,
) -> List<Retest> {
  claim every retest in result { has_builds_of_failure(retest, all, cleared, ran_on) }

  var renewed =
    all.filter(each => each.is_open(cleared)).map(each => Retest { ..each, results_before: 0 })
  failures = cleared.filter(each => not each.has_passed())
  standing = stand_ins(cleared)
  for failure in reverse failures {  // Of those with equal features, the first to be opened stays.
    invariant every retest in renewed {
      is_among_failures(retest, cleared) or is_carried_over(retest, all)
    }

    if not standing.any(part => is_smaller(part, failure.features)) {
      open(edit renewed, failure, [])
    }
  }

  for at, edit retest in renewed {
    invariant every i in 0..renewed.size {
      if i < at {
        has_builds_of_failure(renewed[i], all, cleared, ran_on)
      } else {
        is_among_failures(renewed[i], cleared) or is_carried_over(renewed[i], all)
      }
    }

    if failures.any(each => each.number == retest.failure) { retest.failed_on = ran_on }
  }

  renewed.filter(each => each.features.is_within(supported))
}

// A retest whose failure has just been cleared has the builds that this ran on. Any other has what
// it had before.
pub spec fn has_builds_of_failure(
  retest: Retest,
  before: [Retest],
  cleared: [Result],
  ran_on: Builds,
) -> Bool {
  if is_among_failures(retest, cleared) {
    retest.failed_on == ran_on
  } else {
    is_carried_over(retest, before)
  }
}

spec fn is_among_failures(retest: Retest, results: [Result]) -> Bool {
  any each in results { each.number == retest.failure and not each.has_passed() }
}

spec fn is_carried_over(retest: Retest, before: [Retest]) -> Bool {
  any earlier in before {
    earlier.failure == retest.failure and earlier.failed_on == retest.failed_on
  }
}

fn is_smaller(a: FeatureSet, b: FeatureSet) -> Bool { a != b and a.is_within(b) }
