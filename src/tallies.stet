// Counts the tests that each combo was part of, and how they went.
import ./devices { DeviceId, Role }
import ./features { Combo, FeatureSet }
import ./results { Result }

// A device in one role. Its two roles are separate code, so they're covered and blamed separately.
pub data Side { device: DeviceId, role: Role }

// A test has a combo *alone* if it has no other features. `failed_alone` counts each pairing once,
// however often a retest has failed there.
pub data Tally { passed: Size = 0, failed: Size = 0, failed_alone: Size = 0 }

pub fn Tally.is_tried(self) -> Bool { @passed > 0 or @failed > 0 }

pub fn Tally.has_only_failed(self) -> Bool { @passed == 0 and @failed > 0 }

// The tallies of some results, such as a side's or a pairing's.
pub type Tallies { by_combo: Map<Combo, Tally> = Map() }

pub fn Tallies.of(results: [Result]) -> Tallies {
  var tallies = Tallies {}
  tallies.add_pairing(results)
  tallies
}

pub fn Tallies.get(self, combo: Combo) -> Tally { @by_combo.get(combo) else Tally {} }

// `earlier` has the results of the same pairing that have been added already.
pub fn Tallies.add(edit self, added: Result, earlier: [Result]) {
  is_repeat = earlier.any(each => each.features == added.features and not each.has_passed())
  @count(added, is_repeat, 1)
}

// These two take all of one pairing's results.
pub fn Tallies.add_pairing(edit self, results: [Result]) { @count_pairing(results, 1) }

pub fn Tallies.remove_pairing(edit self, results: [Result]) { @count_pairing(results, -1) }

fn Tallies.count_pairing(edit self, results: [Result], step: Int) {
  var failed = Set<FeatureSet>()
  for each in results {
    is_repeat = not each.has_passed() and not failed.add(each.features)
    @count(each, is_repeat, step)
  }
}

fn Tallies.count(edit self, counted: Result, is_repeat: Bool, step: Int) {
  for combo in counted.features.combos() {
    edit tally = @by_combo.get_or_insert(combo, Tally {})
    if counted.has_passed() {
      tally.passed += step
    } else {
      tally.failed += step
      if combo == counted.features and not is_repeat { tally.failed_alone += step }
    }
  }
}
