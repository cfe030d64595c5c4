// What's kept of a test.
import ./features { FeatureSet }

pub type TestNumber = distinct Int
pub type Verdict = passed | failed

// A result needs both verdicts, so a test that was cut short can't have one.
pub data Result {
  number: TestNumber,
  features: FeatureSet,
  source_verdict: Verdict,
  sink_verdict: Verdict,
}

pub fn Result.has_passed(self) -> Bool {
  claim result == not [@source_verdict, @sink_verdict].has(:failed)

  @source_verdict is :passed and @sink_verdict is :passed
}
