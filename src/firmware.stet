// All that new firmware does to the saved data. It clears the device's results, opens retests of
// their failures, and keeps the version that failed for `was=`.
part of state

// Takes a known device's registration, and the new firmware that it has dialed in with.
fn State.change_firmware(
  edit self,
  key: (MakerId, Name),
  known: Registration,
  firmware: Name,
  abilities: Abilities,
) -> Device {
  replaced = PastFirmware { build: @device(known.id).build, version: known.firmware }
  device = @install_firmware(known.id, abilities)
  past = still_needed(known.past + [replaced], @retests, known.id)
  @registrations.put(key, Registration { ..known, firmware, past })
  device
}

// This is the part of the change that involves no names.
fn State.install_firmware(edit self, id: DeviceId, abilities: Abilities) -> Device {
  // A retest is only ever given the builds that its devices had while its failure was current.
  claim every pairing: Pairing {
    spec before = (old self).retests_of(pairing)
    every retest in @retests_of(pairing) {
      before.has(retest)
        or ((old @devices).row(pairing.source) is some(source)
          and (old @devices).row(pairing.sink) is some(sink)
          and has_builds_of_failure(retest, before, (old self).results(pairing), Builds {
            source: source.build,
            sink: sink.build,
          }))
    }
  }

  earlier = @device(id)
  device = Device { ..earlier, build: earlier.build + 1, abilities }
  renew_retests(edit @retests, @histories, @devices, device)
  @devices.put(id, device)
  clear_results(edit @histories, edit @side_tallies, id)
  device
}

fn clear_results(edit histories: Histories, edit side_tallies: SideTallies, id: DeviceId) {
  claim every pairing: Pairing {
    histories.row(pairing)
      == if pairing.source == id or pairing.sink == id {
        none
      } else {
        (old histories).row(pairing)
      }
  }

  for pairing in histories.all().keys() {
    if pairing.source != id and pairing.sink != id { continue }
    cleared = histories.get(pairing)?.results else []
    histories.remove(pairing)
    edit_tallies(edit side_tallies, pairing, tallies => tallies.remove_pairing(cleared))
  }
}

// ## Retests

// Call this with a device's new firmware, before that's saved and its results are cleared.
fn renew_retests(edit saved: RetestTable, histories: Histories, devices: Devices, device: Device) {
  var pairings = Set.of(saved.all_with_key(it => it.device, device.id).keys())
  pairings.extend(
    histories.all().keys().filter(each => each.source == device.id or each.sink == device.id)
  )
  for pairing in pairings {
    all = after_new_firmware(
      saved.get(pairing)?.all else [],
      histories.get(pairing)?.results else [],
      Builds { source: build_of(devices, pairing.source), sink: build_of(devices, pairing.sink) },
      device.abilities.features,
    )
    if all.is_empty() or not device.abilities.roles.has(pairing.role_of(device.id)) {
      saved.remove(pairing)
    } else {
      saved.put(pairing, Retests { all })
    }
  }
}

fn build_of(devices: Devices, id: DeviceId) -> Int {
  devices.get(id)?.build else panic("a device is never removed")
}

// Returns a pairing's retests once new firmware has cleared its results, which were on the builds
// in `ran_on`. `supported` has the features of that firmware.
fn after_new_firmware(
  all: [Retest],
  cleared: [Result],
  ran_on: Builds,
  supported: FeatureSet,
) -> List<Retest> {
  claim every retest in result { has_builds_of_failure(retest, all, cleared, ran_on) }

  failures = cleared.filter(each => not each.has_passed())
  var renewed = all.filter(each => each.is_open(cleared)).map(each => Retest {
    ..each,
    results_before: 0,
    failed_on: if failures.any(failure => failure.number == each.failure) {
      ran_on
    } else {
      each.failed_on
    },
  })

  standing = stand_ins(cleared)
  for Result { number, features, .. } in reverse failures {  // Of equal ones, the latest is opened.
    invariant every retest in renewed { has_builds_of_failure(retest, all, cleared, ran_on) }

    if standing.any(part => is_smaller(part, features)) { continue }
    if renewed.any(each => each.features == features) { continue }
    renewed.push(Retest { failure: number, features, results_before: 0, failed_on: ran_on })
  }

  renewed.filter(each => each.features.is_within(supported))
}

fn is_smaller(a: FeatureSet, b: FeatureSet) -> Bool { a != b and a.is_within(b) }

// A retest whose failure has just been cleared has the builds that this ran on. Any other has what
// it had before.
spec fn has_builds_of_failure(
  retest: Retest,
  before: [Retest],
  cleared: [Result],
  ran_on: Builds,
) -> Bool {
  if is_among_failures(retest, cleared) {
    retest.failed_on == ran_on
  } else {
    is_carried_over(retest, before)
  }
}

spec fn is_among_failures(retest: Retest, results: [Result]) -> Bool {
  any each in results { each.number == retest.failure and not each.has_passed() }
}

spec fn is_carried_over(retest: Retest, before: [Retest]) -> Bool {
  any earlier in before {
    earlier.failure == retest.failure and earlier.failed_on == retest.failed_on
  }
}

// ## Earlier versions

// Returns those of a device's earlier versions that a retest's failure was on.
fn still_needed(past: [PastFirmware], saved: RetestTable, id: DeviceId) -> List<PastFirmware> {
  needed = failed_builds(saved, id)
  past.filter(each => needed.has(each.build))
}

// Returns the builds that the device had in its retests' cleared failures.
fn failed_builds(saved: RetestTable, id: DeviceId) -> Set<Int> {
  Set.of(saved.all_with_key(it => it.device, id).keys().flat_map(pairing => {
    all = saved.get(pairing)?.all else []
    all.filter_map(retest => retest.failed_build(pairing.role_of(id)))
  }))
}
