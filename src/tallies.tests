import ./features { FeatureSet }
import ./fixtures { failing, passing }

test "a result counts toward every combo of its features" {
  tallies = Tallies.of([passing(0b011), failing(0b110), failing(0b100)])
  expect tallies.get(FeatureSet {}) == Tally { passed: 1, failed: 2 }
  expect tallies.get(FeatureSet { bits: 0b010 }) == Tally { passed: 1, failed: 1 }
  expect tallies.get(FeatureSet { bits: 0b100 }) == Tally { failed: 2, failed_alone: 1 }
  expect tallies.get(FeatureSet { bits: 0b110 }) == Tally { failed: 1, failed_alone: 1 }
  expect not tallies.get(FeatureSet { bits: 0b101 }).is_tried()
}
