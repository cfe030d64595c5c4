// A maker's private report. It draws on everyone's results to explain failures, but lists and
// counts only the maker's own tests.
import ./couples { Pairing }
import ./devices { DeviceId, MakerId, Name, Role }
import ./diagnosis { Explanation, Survey, Suspect }
import ./features { FeatureSet }
import ./protocol { feature_list }
import ./results { Result, TestNumber }
import ./retests { Retest }
import ./stalls
import ./state { Registration, State }
import ./tallies { Side }
import ./voids { VoidTable }

const max_tests_listed = 10

// The maker that the report is for, and the only names that it may show.
data Reader { maker: MakerId, own_names: Map<DeviceId, Name> }

pub fn lines_for(state: State, voids: VoidTable, maker_name: Str) -> List<Text> {
  maker = state.find_maker(maker_name) else return []
  own = state.registrations_of(maker)

  // These two read no names from the state, which is what privacy.stet's proof rests on.
  result_lines(state, maker, own) + stalled_lines(state, voids, maker, own)
}

// Whichever tests were void, a report is the same up to its STALLED lines.
pub proof fn voids_change_only_stalled_lines(
  state: State,
  a: VoidTable,
  b: VoidTable,
  maker_name: Str,
) {
  claim if lines_for(state, a, maker_name) returns in_a {
    if lines_for(state, b, maker_name) returns in_b {
      every at, line in in_a { line.starts_with("STALLED ") or in_b.get(at) == line }
    }
  }
}

fn result_lines(state: State, maker: MakerId, own: [(Name, Registration)]) -> List<Text> {
  reader = Reader { maker, own_names: Map.of(own, ((name, known)) => (known.id, name)) }

  var lines = List<Text>()
  for (name, known) in own {
    abilities = state.device(known.id).abilities
    roles = abilities.roles.map(role => role.name).join(",")
    features = feature_list(abilities.features, state.catalog)
    lines.push("DEVICE {name} {known.firmware} {roles} {features}")
    for role in abilities.roles {
      lines.push(coverage_line(state, reader, Side { device: known.id, role }, abilities.features))
    }
  }

  pairings = own_pairings(state, reader)
  lines.append(pairings.map(pairing => pairing_line(state, reader, pairing)))
  lines + finding_lines(state, reader, pairings) + retest_lines(state, reader, own)
}

// No device's name has a '#', so an alias can't be mistaken for one.
fn label(state: State, reader: Reader, id: DeviceId) -> Text {
  if reader.own_names.get(id) is some(name) { name } else { "peer#{state.alias(reader.maker, id)}" }
}

fn side_label(state: State, reader: Reader, side: Side) -> Text {
  "{label(state, reader, side.device)}/{side.role.name}"
}

fn pairing_label(state: State, reader: Reader, pairing: Pairing) -> Text {
  pairing.sides().map(side => side_label(state, reader, side)).join(" ")
}

// They're in the order of their first tests, since the order of their ids would show when other
// makers' devices arrived.
fn own_pairings(state: State, reader: Reader) -> List<Pairing> {
  pairings = state.histories.all().keys().filter(pairing => {
    reader.own_names.has(pairing.source) or reader.own_names.has(pairing.sink)
  })

  numbered = pairings.map(pairing => (state.results(pairing)[0].number, pairing))
  numbered.sorted().map(((_, pairing)) => pairing)
}

fn coverage_line(state: State, reader: Reader, side: Side, features: FeatureSet) -> Text {
  tallies = state.tallies(side)
  var line = "COVERAGE {side_label(state, reader, side)}"
  for (noun, size) in [("features", 1), ("pairs", 2)] {
    counted =
      features.combos().filter(combo => combo.size() == size).map(combo => tallies.get(combo))
    line.add(" {noun}={counted.size}")
    line.add(" {noun}_tried={counted.count(tally => tally.is_tried())}")
    line.add(" {noun}_passed={counted.count(tally => tally.passed > 0)}")
  }

  line
}

fn pairing_line(state: State, reader: Reader, pairing: Pairing) -> Text {
  results = state.results(pairing)
  passed = results.count(each => each.has_passed())
  "PAIRING {pairing_label(state, reader, pairing)} passed={passed} failed={results.size - passed}"
}

// One line for each explanation of the reader's failures, the most certain and most costly first.
fn finding_lines(state: State, reader: Reader, pairings: [Pairing]) -> List<Text> {
  survey = Survey.of(state)
  var explained = Map<Explanation, List<TestNumber>>()
  for pairing in pairings {
    for failure in diagnosis.failures_of(state, pairing) {
      for explanation in diagnosis.explain(state, survey, failure) {
        explained.get_or_insert(explanation, []).push(failure.number)
      }
    }
  }

  findings =
    explained.entry_list().sorted_by(entry => (Int(entry.key.certainty), -entry.value.size))
  findings.map(entry => {
    suspects = entry.key.suspects.map(suspect => suspect_label(state, reader, suspect)).join("|")
    latest = entry.value.sorted().last_items(max_tests_listed).map(number => "{Int(number)}")
    "FINDING {entry.key.certainty.name} {suspects} failures={entry.value.size} tests={latest.join(",")}"
  })
}

fn suspect_label(state: State, reader: Reader, suspect: Suspect) -> Text {
  "{side_label(state, reader, suspect.side)}/{feature_list(suspect.combo, state.catalog)}"
}

fn retest_lines(state: State, reader: Reader, own: [(Name, Registration)]) -> List<Text> {
  var numbered = List<(TestNumber, Text)>()
  for (_, known) in own {
    for pairing in state.retested_pairings(known.id) {
      (sides, results) = (pairing_label(state, reader, pairing), state.results(pairing))
      for retest in state.retests_of(pairing) {
        subject = "{Int(retest.failure)} {sides} {feature_list(retest.features, state.catalog)}"
        var line = "RETEST {subject} {retest_state(retest.closed_by(results))}"
        if failed_version(known, pairing, retest) is some(version) { line.add(" was={version}") }
        numbered.push((retest.failure, line))
      }
    }
  }

  numbered.sorted_by(each => each.0).map(((_, line)) => line)
}

fn retest_state(closed_by: Result?) -> Text {
  claim result.starts_with("passed") == (closed_by is some(closer) and closer.has_passed())

  closer = closed_by else return "open"
  "{if closer.has_passed() { "passed" } else { "failed" }} test={Int(closer.number)}"
}

// Returns the version that the reader's own device had in the failure, once that's been replaced.
// The partner's is another maker's secret.
fn failed_version(own: Registration, pairing: Pairing, retest: Retest) -> Name? {
  claim match retest.failed_on {
    none => result is none
    some(builds) => {
      ran_on = if pairing.source == own.id { builds.source } else { builds.sink }
      if result is some(version) {
        any kept in own.past { kept.build == ran_on and kept.version == version }
      } else {
        every kept in own.past { kept.build != ran_on }
      }
    }
  }

  build = try retest.failed_build(pairing.role_of(own.id))
  own.past.first_where(each => each.build == build)?.version
}

// These name no partner, since one that has had only void tests has no alias.
fn stalled_lines(
  state: State,
  voids: VoidTable,
  maker: MakerId,
  own: [(Name, Registration)],
) -> List<Text> {
  claim every line in result { line.starts_with("STALLED ") }

  stalled = stalls.find(state, voids, maker)
  var lines = List<Text>()
  for (name, known) in own {
    abilities = state.device(known.id).abilities
    for role in abilities.roles {
      by_combo = stalled.get(Side { device: known.id, role }) else continue
      for combo in abilities.features.combos() {
        stall = by_combo.get(combo) else continue
        subject = "{name}/{role.name}/{feature_list(combo, state.catalog)}"
        lines.push("STALLED {subject} voids={stall.voids} partners={stall.partners}")
      }
    }
  }

  lines
}
