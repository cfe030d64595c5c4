// Chooses the next test for two devices.
//
// A pairing is finished once each combo of its shared features has passed there, or includes one
// that has failed there alone and has never passed there. Until then, untried combos are packed
// together into tests, and the combos of a test that fails are separated one at a time, smallest
// first.
//
// A combo that has only ever failed on one side is suspect in that side's other pairings too. The
// first separating test changes just the partner, which tells the two devices apart. If that fails
// too, the combo is tried alone, which tells the features apart.
//
// A combo whose tests keep being cut short may be making a device crash. It becomes a *retry*,
// which is tried alone and last, or else it would stay untried, and so be part of every test from
// then on.
//
// A retest isn't chosen but asked for, so it's planned apart from all of those.
import ./couples { Assignment, Couple }
import ./features { Combo, FeatureSet }
import ./results { TestNumber }
import ./retests { Retest }
import ./tallies { Tallies, Tally }
import ./voids { Voids }

// More would cover pairs faster, but each failure would then have more explanations to rule out.
const max_features_per_test = 4

// A combo that's only new to a pairing is worth 1, and a full test has 11 combos. One that a side
// has never tried is worth more than all of those.
const untried_usefulness = 12

// What's known of the pairing, and of its two sides in all of their pairings.
pub data Evidence { pairing: Tallies, source: Frozen<Tallies>, sink: Frozen<Tallies> }

// Why the planner would choose a test, from least to most urgent.
pub type Purpose =
  | recheck   // It's expected to fail, but this partner might do better.
  | cover     // It tries something new.
  | separate  // It should rule out some explanations for a failure.

// `usefulness` compares tests that have the same purpose.
pub data Gain { purpose: Purpose, usefulness: Int }

// Why a test is worth running, from least to most urgent.
pub type Worth =
  | retry(tries: Int)            // It keeps being cut short, and has had these tries as a retry.
  | gain(Gain)                   // It should show something that isn't known yet.
  | retest(failure: TestNumber)  // It repeats a failed test, for a maker or after new firmware.

// The higher rank goes first. Among retries that's the one with the fewest tries, so that each gets
// its turn, and among retests the one with the earliest failure.
pub fn Worth.rank(self) -> (Int, Int) {
  match self {
    :retry(tries) => (0, -tries)
    :gain(gain) => (1 + Int(gain.purpose), gain.usefulness)
    :retest(failure) => (1 + Purpose.all.size, -Int(failure))
  }
}

// How many pauses both devices have to wait out first.
pub fn Worth.pauses(self) -> Int {
  if self is :retry(tries) { tries } else { 0 }
}

// README.md's order of tests: retest, then separate, then cover, then recheck, then retry.
spec fn is_more_urgent(a: Worth, b: Worth) -> Bool {
  match (a, b) {
    (:retest(_), :gain(_) | :retry(_)) => true
    (:gain(first), :gain(second)) => match first.purpose {
      :separate => second.purpose is :cover | :recheck
      :cover => second.purpose is :recheck
      :recheck => false
    }
    (:gain(_), :retry(_)) => true
    else => false
  }
}

pub spec fn Worth.beats(self, other: Worth) -> Bool {
  is_more_urgent(self, other) or match (self, other) {
    (:retest(failure), :retest(rival)) => failure < rival
    (:gain(gain), :gain(rival)) =>
      gain.purpose == rival.purpose and gain.usefulness > rival.usefulness
    (:retry(tries), :retry(rival)) => tries < rival
    else => false
  }
}

pub data Plan { assignment: Assignment, worth: Worth }

// What a pairing still needs for one combo.
type Need =
  | nothing         // It has passed here.
  | together(Gain)  // It can share a test with other combos.
  | alone(Worth)    // It needs a test of its own.
  | left_out        // It has failed here alone, or a part of it has to pass first.

fn Need.worth(self) -> Worth? {
  match self {
    :together(gain) => :gain(gain)
    :alone(worth) => worth
    :nothing | :left_out => none
  }
}

// Returns none if the pairing is finished. `seed` chooses among equally good tests.
pub fn plan(couple: Couple, evidence: Evidence, seed: Size, voids: Voids = Voids()) -> Plan? {
  claim if result is some(chosen) { chosen.assignment.couple == couple }

  // Whatever the pairing still needs, it gets a test that's at least as urgent.
  claim if find_needs(couple.shared_features().combos(), evidence, voids) returns needed {
    every combo in couple.shared_features().combos() {
      match needed.get(combo) {
        some(:together(gain)) => is_as_urgent(result, :gain(gain))
        some(:alone(worth)) => is_as_urgent(result, worth)
        else => true
      }
    }
  }

  shared = couple.shared_features()
  combos = shared.combos()
  needs = find_needs(combos, evidence, voids)
  (first, worth) = try most_useful(combos, needs, seed)
  :together(gain) = needs[first] else return Plan { assignment: Assignment(couple, first), worth }

  features = pack(first, shared, needs, seed)
  usefulness =
    usefulness_of(features, needs) else panic("a pack has only combos that can share a test")
  Plan { assignment: Assignment(couple, features), worth: :gain(Gain { ..gain, usefulness }) }
}

spec fn is_as_urgent(chosen: Plan?, needed: Worth) -> Bool {
  chosen?.worth is some(worth) and not is_more_urgent(needed, worth)
}

// Returns the most urgent of a pairing's open retests. One that keeps being cut short is a retry.
pub fn plan_retest(couple: Couple, open: [Retest], voids: Voids) -> Plan? {
  // It's one of these retests, between the same devices and with exactly its features.
  claim if result is some(chosen) {
    chosen.assignment.couple == couple
      and any retest in open { retest.features == chosen.assignment.features }
  }

  // No retest is passed over for a later one, or put off before it has had two void tries.
  claim every retest in open {
    if retest.features.is_within(couple.shared_features())
        and voids.tries_of_retest(retest.features) < 2 {
      result is some(chosen) and chosen.worth is :retest(_) and any picked in open {
        picked.features == chosen.assignment.features and picked.failure <= retest.failure
      }
    }
  }

  shared = couple.shared_features()
  var best: Plan? = none
  for done, retest in open {
    invariant if best is some(leader) {
      leader.assignment.couple == couple and any picked in open {
        picked.features == leader.assignment.features
          and (leader.worth is not :retest(_) or leader.worth == :retest(picked.failure))
      }
    }

    invariant every earlier in open[..done] {
      if earlier.features.is_within(shared) and voids.tries_of_retest(earlier.features) < 2 {
        best?.worth is some(:retest(failure)) and failure <= earlier.failure
      }
    }

    if not retest.features.is_within(shared) { continue }  // New firmware is replacing this couple.
    tries = voids.tries_of_retest_as_retry(retest.features)
    worth: Worth = if tries is some(count) { :retry(count) } else { :retest(retest.failure) }
    best = better_of(best, Plan { assignment: Assignment(couple, retest.features), worth })
  }

  best
}

// Returns the first plan if they're equally useful.
pub fn better_of(take first: Plan?, take second: Plan?) -> Plan? {
  leader = first else return second
  if second is some(rival) and rival.worth.rank() > leader.worth.rank() { rival } else { leader }
}

fn most_useful(combos: [Combo], needs: Map<Combo, Need>, seed: Size) -> (Combo, Worth)? {
  claim every combo in combos { is_as_useful(result, needs.get(combo)) }
  claim if result is some((combo, worth)) { needs.get(combo)?.worth() == worth }

  var best: (Combo, Worth)? = none
  for offset in 0..combos.size {
    invariant every at, combo in combos {
      start = seed % combos.size
      turn = if at >= start { at - start } else { at + combos.size - start }
      if turn < offset { is_as_useful(best, needs.get(combo)) }
    }

    combo = rotated(combos, seed, offset)
    worth = needs[combo].worth() else continue
    if best is some((_, best_worth)) and worth.rank() <= best_worth.rank() { continue }
    best = (combo, worth)
  }

  best
}

spec fn is_as_useful(chosen: (Combo, Worth)?, need: Need?) -> Bool {
  match need {
    some(:together(gain)) => chosen is some((_, worth)) and not Worth.gain(gain).beats(worth)
    some(:alone(rival)) => chosen is some((_, worth)) and not rival.beats(worth)
    else => true
  }
}

// `combos` has to be smallest first.
fn find_needs(combos: [Combo], evidence: Evidence, voids: Voids) -> Map<Combo, Need> {
  var needs = Map<Combo, Need>(), held_back = List<Combo>()
  needs.reserve(combos.size)
  for combo in combos {
    need: Need = if held_back.any(part => part.is_within(combo)) {
      :left_out
    } else {
      need_of(
        evidence.pairing.get(combo),
        evidence.source.get(combo),
        evidence.sink.get(combo),
        voids.tries_of_combo_as_retry(combo),
      )
    }

    if need is :alone(_) | :left_out and combo.size() < 2 { held_back.push(combo) }
    needs[combo] = need
  }

  needs
}

// Takes one combo's tallies in the pairing, and for each of its sides.
fn need_of(here: Tally, source: Tally, sink: Tally, tries_as_retry: Int?) -> Need {
  // Only a result settles a combo, however many of its tests were void.
  claim (result is :nothing | :left_out) == (here.passed > 0 or here.failed_alone > 0)

  if here.passed > 0 { return :nothing }
  if here.failed_alone > 0 { return :left_out }

  if tries_as_retry is some(tries) { return :alone(:retry(tries)) }

  sides = [source, sink]
  purpose: Purpose = if sides.any(is_known_to_fail) {
    :recheck
  } else if here.failed > 0 or sides.any(side => side.has_only_failed()) {
    :separate
  } else {
    :cover
  }

  gain = Gain { purpose, usefulness: 1 + usefulness_to(source, sink) + usefulness_to(sink, source) }
  keeps_failing = sides.any(side => side.has_only_failed() and side.failed >= 2)
  if here.failed > 0 or keeps_failing { :alone(:gain(gain)) } else { :together(gain) }
}

// It has failed alone with two partners, and has never passed.
fn is_known_to_fail(side: Tally) -> Bool { side.has_only_failed() and side.failed_alone >= 2 }

// What a side has never tried with anyone comes before what's only new to this partner. A suspect
// learns the most from a partner that's known to work, since a failure is then its own.
fn usefulness_to(side: Tally, partner: Tally) -> Int {
  if side.passed > 0 { return 0 }
  if not side.is_tried() { return untried_usefulness }
  untried_usefulness * if partner.passed > 0 { 8 } else { 4 }
}

// Adds to `first` whichever feature is the most useful, until the test is full or none is of any
// use.
fn pack(first: Combo, shared: FeatureSet, needs: Map<Combo, Need>, seed: Size) -> FeatureSet {
  claim if first.is_within(shared) { result.is_within(shared) }

  singles = shared.singles()
  var features = first
  var usefulness = usefulness_of(first, needs) else panic("`first` can share a test")
  while features.size() < max_features_per_test {
    earlier = features
    for offset in 0..singles.size {
      larger = earlier.union(rotated(singles, seed, offset))
      if usefulness_of(larger, needs) is some(larger_usefulness)
          and larger_usefulness > usefulness {
        features = larger
        usefulness = larger_usefulness
      }
    }

    if features == earlier { break }
  }

  features
}

// Returns none if the features include a combo that mustn't share a test.
fn usefulness_of(features: FeatureSet, needs: Map<Combo, Need>) -> Int? {
  var usefulness = 0
  for combo in features.combos() {
    match needs[combo] {
      :nothing => {}
      :together(gain) => usefulness += gain.usefulness
      :alone(_) | :left_out => return none
    }
  }

  usefulness
}

fn rotated(sets: [FeatureSet], seed: Size, offset: Size) -> FeatureSet {
  require offset < sets.size
  spec at = seed % sets.size + offset
  claim result == sets[if at < sets.size { at } else { at - sets.size }]

  sets[(seed + offset) % sets.size]
}
