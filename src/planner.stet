// Chooses the next test for two devices.
//
// A pairing is finished once each combo of its shared features has passed there, or includes one
// that has failed there alone and has never passed there. Until then, untried combos are packed
// together into tests, and the combos of a test that fails are separated one at a time, smallest
// first.
//
// A combo that has only ever failed on one side is suspect in that side's other pairings too. The
// first separating test changes just the partner, which tells the two devices apart. If that fails
// too, the combo is tried alone, which tells the features apart.
//
// A combo whose tests keep being cut short may be making a device crash. It becomes a *retry*,
// which is tried alone and last, or else it would stay untried, and so be part of every test from
// then on.
//
// A retest isn't chosen but asked for, so it's planned apart from all of those.
import ./couples { Assignment, Couple }
import ./features { Combo, FeatureSet }
import ./retests { Retest }
import ./tallies { Tallies, Tally }
import ./voids { Voids }

// More would cover pairs faster, but each failure would then have more explanations to rule out.
const max_features_per_test = 4

// A combo that's only new to a pairing is worth 1, and a full test has 11 combos. One that a side
// has never tried is worth more than all of those.
const untried_value = 12

// What's known of the pairing, and of its two sides in all of their pairings.
pub data Evidence { pairing: Tallies, source: Frozen<Tallies>, sink: Frozen<Tallies> }

// Why a test is worth running, from least to most urgent.
pub type Purpose =
  | retry     // It keeps being cut short, but might finish this time.
  | recheck   // It's expected to fail, but this partner might do better.
  | cover     // It tries something new.
  | separate  // It should rule out some explanations for a failure.
  | retest    // It repeats a failed test, for a maker or after new firmware.

// `value` compares tests that have the same purpose.
pub data Worth { purpose: Purpose, value: Int }

pub fn Worth.rank(self) -> (Int, Int) { (Int(@purpose), @value) }

// How many pauses both devices have to wait out first: one for each time that a retry was void.
pub fn Worth.pauses(self) -> Int {
  if @purpose is :retry { -@value } else { 0 }
}

// README.md's order of tests: retest, then separate, then cover, then recheck, then retry.
spec fn is_more_urgent(a: Purpose, b: Purpose) -> Bool {
  match a {
    :retest => b is not :retest
    :separate => b is :cover | :recheck | :retry
    :cover => b is :recheck | :retry
    :recheck => b is :retry
    :retry => false
  }
}

pub spec fn Worth.beats(self, other: Worth) -> Bool {
  is_more_urgent(@purpose, other.purpose) or (@purpose == other.purpose and @value > other.value)
}

pub data Plan { assignment: Assignment, worth: Worth }

// What a pairing still needs for one combo.
type Need =
  | nothing          // It has passed here.
  | together(Worth)  // It can share a test with other combos.
  | alone(Worth)     // It needs a test of its own.
  | left_out         // It has failed here alone, or a part of it has to pass first.

// Returns none if the pairing is finished. `seed` chooses among equally good tests.
pub fn plan(couple: Couple, evidence: Evidence, seed: Size, voids: Voids = Voids()) -> Plan? {
  claim if result is some(chosen) { chosen.assignment.couple == couple }

  // Whatever the pairing still needs, it gets a test that's at least as urgent.
  claim if find_needs(couple.shared_features().combos(), evidence, voids) returns needed {
    every combo in couple.shared_features().combos() {
      if needed.get(combo) is some(:together(worth) | :alone(worth)) {
        result is some(chosen) and not is_more_urgent(worth.purpose, chosen.worth.purpose)
      }
    }
  }

  shared = couple.shared_features()
  combos = shared.combos()
  needs = find_needs(combos, evidence, voids)
  (first, first_worth) = try most_useful(combos, needs, seed)
  if needs[first] is :alone(_) {
    return Plan { assignment: Assignment(couple, first), worth: first_worth }
  }

  features = pack(first, shared, needs, seed)
  value = value_of(features, needs) else panic("a pack has only combos that can share a test")
  Plan { assignment: Assignment(couple, features), worth: Worth { ..first_worth, value } }
}

// Returns the most urgent of a pairing's open retests. One that keeps being cut short is a retry.
pub fn plan_retest(couple: Couple, open: [Retest], voids: Voids) -> Plan? {
  // It's one of these retests, between the same devices and with exactly its features.
  claim if result is some(chosen) {
    chosen.assignment.couple == couple
      and any retest in open { retest.features == chosen.assignment.features }
  }

  // No retest is passed over for a later one, or put off before it has had two void tries.
  claim every retest in open {
    if retest.features.is_within(couple.shared_features())
        and voids.tries_of_retest(retest.features) < 2 {
      result is some(chosen) and chosen.worth.purpose is :retest and any picked in open {
        picked.features == chosen.assignment.features and picked.failure <= retest.failure
      }
    }
  }

  shared = couple.shared_features()
  var best: Plan? = none
  for done, retest in open {
    invariant if best is some(leader) {
      leader.assignment.couple == couple and any picked in open {
        picked.features == leader.assignment.features
          and (leader.worth.purpose is not :retest or leader.worth.value == -Int(picked.failure))
      }
    }

    invariant every earlier in open[..done] {
      if earlier.features.is_within(shared) and voids.tries_of_retest(earlier.features) < 2 {
        best is some(leader)
          and leader.worth.purpose is :retest
          and leader.worth.value >= -Int(earlier.failure)
      }
    }

    if not retest.features.is_within(shared) { continue }  // New firmware is replacing this couple.
    worth = voids.tries_of_retest_as_retry(retest.features).map(as_retry)
      else Worth { purpose: :retest, value: -Int(retest.failure) }
    best = better_of(best, Plan { assignment: Assignment(couple, retest.features), worth })
  }

  best
}

// Returns the first plan if they're equally useful.
pub fn better_of(take first: Plan?, take second: Plan?) -> Plan? {
  leader = first else return second
  if second is some(rival) and rival.worth.rank() > leader.worth.rank() { rival } else { leader }
}

fn most_useful(combos: [Combo], needs: Map<Combo, Need>, seed: Size) -> (Combo, Worth)? {
  claim every combo in combos { is_as_useful(result, needs.get(combo)) }

  var best: (Combo, Worth)? = none
  for offset in 0..combos.size {
    invariant every at, combo in combos {
      start = seed % combos.size
      turn = if at >= start { at - start } else { at + combos.size - start }
      if turn < offset { is_as_useful(best, needs.get(combo)) }
    }

    combo = rotated(combos, seed, offset)
    :together(worth) | :alone(worth) = needs[combo] else continue
    if best is some((_, best_worth)) and worth.rank() <= best_worth.rank() { continue }
    best = (combo, worth)
  }

  best
}

spec fn is_as_useful(chosen: (Combo, Worth)?, need: Need?) -> Bool {
  if need is some(:together(rival) | :alone(rival)) {
    chosen is some((_, worth)) and not rival.beats(worth)
  } else {
    true
  }
}

// `combos` has to be smallest first.
fn find_needs(combos: [Combo], evidence: Evidence, voids: Voids) -> Map<Combo, Need> {
  var needs = Map<Combo, Need>(), held_back = List<Combo>()
  for combo in combos {
    need: Need = if held_back.any(part => part.is_within(combo)) {
      :left_out
    } else {
      need_of(
        evidence.pairing.get(combo),
        evidence.source.get(combo),
        evidence.sink.get(combo),
        voids.tries_of_combo_as_retry(combo),
      )
    }

    if need is :alone(_) | :left_out and combo.size() < 2 { held_back.push(combo) }
    needs[combo] = need
  }

  needs
}

// Takes one combo's tallies in the pairing, and for each of its sides.
fn need_of(here: Tally, source: Tally, sink: Tally, retry_voids: Int?) -> Need {
  // Only a result settles a combo, however many of its tests were void.
  claim (result is :nothing | :left_out) == (here.passed > 0 or here.failed_alone > 0)

  if here.passed > 0 { return :nothing }
  if here.failed_alone > 0 { return :left_out }

  if retry_voids is some(void_count) { return :alone(as_retry(void_count)) }

  sides = [source, sink]
  purpose: Purpose = if sides.any(is_known_to_fail) {
    :recheck
  } else if here.failed > 0 or sides.any(side => side.has_only_failed()) {
    :separate
  } else {
    :cover
  }

  worth = Worth { purpose, value: 1 + value_to(source, sink) + value_to(sink, source) }
  keeps_failing = sides.any(side => side.has_only_failed() and side.failed >= 2)
  if here.failed > 0 or keeps_failing { :alone(worth) } else { :together(worth) }
}

// The retry with the fewest voids goes first, so that each gets its turn.
fn as_retry(void_count: Int) -> Worth { Worth { purpose: :retry, value: -void_count } }

// It has failed alone with two partners, and has never passed.
fn is_known_to_fail(side: Tally) -> Bool { side.has_only_failed() and side.failed_alone >= 2 }

// What a side has never tried with anyone comes before what's only new to this partner. A suspect
// learns the most from a partner that's known to work, since a failure is then its own.
fn value_to(side: Tally, partner: Tally) -> Int {
  if side.passed > 0 { return 0 }
  if not side.is_tried() { return untried_value }
  untried_value * if partner.passed > 0 { 8 } else { 4 }
}

// Adds to `first` whichever feature adds the most value, until the test is full or none adds any.
fn pack(first: Combo, shared: FeatureSet, needs: Map<Combo, Need>, seed: Size) -> FeatureSet {
  claim if first.is_within(shared) { result.is_within(shared) }

  singles = shared.singles()
  var features = first, value = value_of(first, needs) else panic("`first` can share a test")
  while features.size() < max_features_per_test {
    earlier = features
    for offset in 0..singles.size {
      larger = earlier.union(rotated(singles, seed, offset))
      if value_of(larger, needs) is some(larger_value) and larger_value > value {
        features = larger
        value = larger_value
      }
    }

    if features == earlier { break }
  }

  features
}

// Returns none if the features include a combo that mustn't share a test.
fn value_of(features: FeatureSet, needs: Map<Combo, Need>) -> Int? {
  var value = 0
  for combo in features.combos() {
    match needs[combo] {
      :nothing => {}
      :together(worth) => value += worth.value
      :alone(_) | :left_out => return none
    }
  }

  value
}

fn rotated(sets: [FeatureSet], seed: Size, offset: Size) -> FeatureSet {
  require offset < sets.size
  spec at = seed % sets.size + offset
  claim result == sets[if at < sets.size { at } else { at - sets.size }]

  sets[(seed + offset) % sets.size]
}
