// Counts the tests that each combo was part of, and how they went.
import ./devices { DeviceId, Role }
import ./features { Combo }
import ./results { Result }

// A device in one role. Its two roles are separate code, so they're covered and blamed separately.
pub data Side { device: DeviceId, role: Role }

// A test has a combo *alone* if it has no other features.
pub data Tally { passed: Size = 0, failed: Size = 0, failed_alone: Size = 0 }

pub fn Tally.is_tried(self) -> Bool { @passed > 0 or @failed > 0 }

pub fn Tally.has_only_failed(self) -> Bool { @passed == 0 and @failed > 0 }

// The tallies of some results, such as a side's or a pairing's.
pub type Tallies { by_combo: Map<Combo, Tally> = Map() }

pub fn Tallies.of(results: [Result]) -> Tallies {
  var tallies = Tallies {}
  for each in results { tallies.add(each) }
  tallies
}

pub fn Tallies.get(self, combo: Combo) -> Tally { @by_combo.get(combo) else Tally {} }

pub fn Tallies.add(edit self, added: Result) { @count(added, 1) }

// Undoes an earlier `add`.
pub fn Tallies.remove(edit self, removed: Result) { @count(removed, -1) }

fn Tallies.count(edit self, counted: Result, step: Int) {
  for combo in counted.features.combos() {
    edit tally = @by_combo.get_or_insert(combo, Tally {})
    if counted.has_passed() {
      tally.passed += step
    } else {
      tally.failed += step
      if combo == counted.features { tally.failed_alone += step }
    }
  }
}
