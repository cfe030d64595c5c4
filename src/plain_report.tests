// A slow, plain version of a report, for report.tests to compare the real one with. It follows
// README.md's "Reading a report", and calls none of the relay's code.
import ./devices { Role }
import ./model { includes, parts_of, PlainEvent, PlainSide, PlainTest }

pub const feature_names: List<Text> = ["hdr", "arc", "cec"]

pub data PlainDevice { maker: Text, name: Text, firmware: Text, roles: List<Role>, bits: u64 }

// `met` lists the other makers' devices that each maker has ever had a result with, oldest first.
pub data PlainRelay {
  devices: List<PlainDevice>,
  event: PlainEvent = PlainEvent {},
  met: Map<Text, List<Int>> = Map(),
}

pub fn PlainRelay.record(edit self, finished: PlainTest) {
  @event.record(finished)
  for device in [finished.source, finished.sink] {
    @event.firmware_in[(finished.number, device)] = @devices[device].firmware
  }

  @met.get_or_insert(@devices[finished.source].maker, []).push_unique(finished.sink)
  @met.get_or_insert(@devices[finished.sink].maker, []).push_unique(finished.source)
}

pub fn PlainRelay.report(self, reader: Str) -> List<Text> {
  own = List.filled_by(@devices.size, at => at).filter(at => @devices[at].maker == reader)
  var lines = List<Text>(), stalled = List<Text>()
  for device in own.sorted_by(at => @devices[at].name) {
    PlainDevice { name, firmware, roles, bits, .. } = @devices[device]
    role_names = roles.map(role => role.name).join(",")
    lines.push("DEVICE {name} {firmware} {role_names} {feature_list(bits)}")
    for role in roles {
      side = PlainSide { device, role }
      lines.push(
        "COVERAGE {@label(reader, side)} {@coverage(side, "features", 1)} {@coverage(side, "pairs", 2)}"
      )
      stalled.append(@stalled(reader, side))
    }
  }

  tests =
    @event.tests.filter(each => own.any(at => each.involves(at))).sorted_by(each => each.number)
  by_pairing = tests.group_by(each => (each.source, each.sink)).values()
  for shared in by_pairing {
    sides = shared[0].sides().map(side => @label(reader, side)).join(" ")
    passed = shared.count(each => each.has_passed)
    lines.push("PAIRING {sides} passed={passed} failed={shared.count(each => not each.has_passed)}")
  }

  lines
    + @findings(reader, by_pairing.flat_map(shared => shared.filter(each => not each.has_passed)))
    + @retests(reader, own)
    + stalled
}

fn PlainRelay.retests(self, reader: Str, own: [Int]) -> List<Text> {
  listed = @event.retests.filter(each => own.any(at => each.failure.involves(at)))
  listed.sorted_by(each => each.failure.number).map(each => {
    sides = each.failure.sides().map(side => @label(reader, side)).join(" ")
    ending = @event.ending(each, own)
    "RETEST {each.failure.number} {sides} {feature_list(each.failure.bits)} {ending}"
  })
}

fn feature_list(bits: u64) -> Text {
  on = [0, 1, 2].filter(feature => (bits >> feature) % 2 == 1)
  if on.is_empty() { "-" } else { on.map(feature => feature_names[feature]).join(",") }
}

fn PlainRelay.label(self, reader: Str, side: PlainSide) -> Text {
  device = @devices[side.device]
  if device.maker == reader { return "{device.name}/{side.role.name}" }
  position = @met[reader].find(side.device) else panic("the reader has met this device")
  "peer#{position + 1}/{side.role.name}"
}

fn PlainRelay.coverage(self, side: PlainSide, noun: Str, size: Int) -> Text {
  parts = parts_of(@devices[side.device].bits).filter(part => part.count_ones() == size)
  tried = parts.count(part => not @event.tests_of(side, part).is_empty())
  passed = parts.count(part => @event.passes(side, part) > 0)
  "{noun}={parts.size} {noun}_tried={tried} {noun}_passed={passed}"
}

fn PlainRelay.stalled(self, reader: Str, side: PlainSide) -> List<Text> {
  in_order: List<u64> = [0, 0b001, 0b010, 0b100, 0b011, 0b101, 0b110]
  in_order.filter(part => not @event.stalls(side, part).is_empty()).map(part => {
    stalls = @event.stalls(side, part)
    counts = "voids={stalls.sum(voids => voids.size)} partners={stalls.size}"
    "STALLED {@label(reader, side)}/{feature_list(part)} {counts}"
  })
}

// ## Findings

type Kind = isolated | likely | tied | weak
data Suspect { side: PlainSide, part: u64, passes: Int }

fn PlainRelay.findings(self, reader: Str, failures: [PlainTest]) -> List<Text> {
  all_suspects = @event.tests.filter(each => not each.has_passed).map(each => @suspects_in(each))
  blame = blame_for(all_suspects)
  choices = weak_choices(all_suspects, blame)
  var explained = Map<(Kind, Text), List<Int>>()
  for failure in failures {
    for (kind, suspects) in explanations(@suspects_in(failure), blame) {
      named = if kind is :weak { @with_alternatives(failure, suspects, choices) } else { suspects }
      labels = named.map(each => "{@label(reader, each.side)}/{feature_list(each.part)}")
      explained.get_or_insert((kind, labels.join("|")), []).push(failure.number)
    }
  }

  explained.entry_list().sorted_by(entry => (Int(entry.key.0), -entry.value.size)).map(entry => {
    numbers = entry.value.sorted()
    latest = numbers.filter(number => numbers.count(other => other > number) < 10)
    listed = latest.map(number => "{number}").join(",")
    "FINDING {entry.key.0.name} {entry.key.1} failures={numbers.size} tests={listed}"
  })
}

// Returns each suspect that's chosen for a weak failure, and its partner there.
fn weak_choices(all_suspects: [List<Suspect>], blame: Blame) -> List<(Suspect, Int)> {
  var choices = List<(Suspect, Int)>()
  for suspects in all_suspects {
    [(:weak, chosen)] = explanations(suspects, blame) else continue
    for suspect in chosen {
      partner = suspects.first_where(other => other.side != suspect.side) else panic("no partner")
      choices.push((suspect, partner.side.device))
    }
  }

  choices
}

// A suspect that's chosen with only one partner has the same features on that partner added.
fn PlainRelay.with_alternatives(
  self,
  failure: PlainTest,
  chosen: [Suspect],
  choices: [(Suspect, Int)],
) -> List<Suspect> {
  var named = chosen.map(suspect => (suspect.side, suspect.part))
  for suspect in chosen {
    partners = Set.of(choices.filter(each => each.0 == suspect).map(each => each.1))
    if partners.size == 1 {
      named.extend(failure.sides().map(side => (side, suspect.part)))
    }
  }

  @suspects_in(failure).filter(suspect => named.has((suspect.side, suspect.part)))
}

// Returns the parts of `bits` that failed between this test's two sides with nothing else on, and
// have never passed there.
fn PlainRelay.failed_alone(self, failure: PlainTest, bits: u64) -> List<u64> {
  parts_of(bits).filter(part => @event.tests.any(each => {
    each.sides() == failure.sides() and each.bits == part and not @event.is_disproved(each)
  }))
}

fn PlainRelay.suspects_in(self, failure: PlainTest) -> List<Suspect> {
  smallest =
    @failed_alone(failure, failure.bits).filter(part => @failed_alone(failure, part) == [part])
  parts = parts_of(failure.bits)
    .filter(part => smallest.is_empty() or smallest.any(bits => includes(bits, part)))
    .sorted_by(part => part.count_ones())
  failure.sides()
    .flat_map(side => parts.map(part => Suspect { side, part, passes: @event.passes(side, part) }))
}

// `counted` has a suspect once for each failure that counts against it.
data Blame { isolated: List<Suspect>, counted: List<Suspect> }

// `all_suspects` has the suspects of each failure in the event, whoever had it.
fn blame_for(all_suspects: [List<Suspect>]) -> Blame {
  isolated = all_suspects.flat_map(suspects => suspects.filter(suspect => {
    suspect.passes == 0 and suspects.all(rival => rival == suspect or rival.passes > 0)
  }))

  counted = all_suspects.flat_map(suspects => suspects.filter(suspect => {
    if suspects.any(rival => isolated.has(rival)) { return isolated.has(suspect) }
    suspect.passes == 0 or suspects.all(rival => rival.passes > 0)
  }))

  Blame { isolated, counted }
}

fn Blame.failures(self, suspect: Suspect) -> Int { @counted.count(each => each == suspect) }

fn explanations(suspects: [Suspect], blame: Blame) -> List<(Kind, List<Suspect>)> {
  isolated = suspects.filter(suspect => blame.isolated.has(suspect))
  if not isolated.is_empty() {
    return isolated.map(suspect => (Kind.isolated, List.filled(1, suspect)))
  }

  never_passed = suspects.filter(suspect => suspect.passes == 0)
  if never_passed.is_empty() { return [(:weak, simplest(closest(suspects, blame)))] }

  most = never_passed.map(suspect => blame.failures(suspect)).max()
  best = simplest(never_passed.filter(suspect => blame.failures(suspect) == most))
  [(if best.size == 1 { :likely } else { :tied }, best)]
}

// Returns those with the most failures times the share of their tests that failed.
fn closest(suspects: [Suspect], blame: Blame) -> List<Suspect> {
  scores = suspects.map(suspect => closeness(suspect, blame))
  suspects.filter(suspect => scores.all(score => score <= closeness(suspect, blame)))
}

fn closeness(suspect: Suspect, blame: Blame) -> F64 {
  failures = blame.failures(suspect)
  F64(failures.pow(2)) / F64(failures + suspect.passes)
}

fn simplest(suspects: [Suspect]) -> List<Suspect> {
  suspects.filter(
    suspect => suspects.all(rival => rival.part.count_ones() >= suspect.part.count_ones())
  )
}
