// What's kept of a test.
import ./features { FeatureSet }

pub type TestNumber = distinct Int
pub type Verdict = passed | failed

// A result needs both verdicts, so a test that was cut short can't have one.
pub data Result {
  number: TestNumber,
  features: FeatureSet,
  source_verdict: Verdict,
  sink_verdict: Verdict,
}

pub fn Result.has_passed(self) -> Bool {
  claim result == not [@source_verdict, @sink_verdict].has(:failed)

  @source_verdict is :passed and @sink_verdict is :passed
}

// Takes a pairing's results, and returns the features of each failure that may stand in for larger
// ones. Features that have all been on in a pass don't explain why a test with more of them failed.
pub fn stand_ins(results: [Result]) -> List<FeatureSet> {
  claim every features: FeatureSet {
    result.has(features)
      == ((any each in results { each.features == features and not each.has_passed() })
        and every each in results {
          not (each.has_passed() and features.is_within(each.features))
        })
  }

  passes = results.filter(each => each.has_passed())
  failed = results.filter(each => not each.has_passed()).map(each => each.features)
  failed.filter(features => not passes.any(each => features.is_within(each.features)))
}
