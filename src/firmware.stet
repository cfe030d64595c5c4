// All that new firmware does to the saved data. It clears the device's results, opens retests of
// their failures, and keeps the version that failed for `was=`.
part of state

fn State.install_firmware(edit self, id: DeviceId, abilities: Abilities) -> Device {
  // A retest is only ever given the builds that its devices had while its failure was current.
  claim every pairing: Pairing {
    spec before = (old self).retests_of(pairing)
    every retest in @retests_of(pairing) {
      before.has(retest)
        or ((old @devices).row(pairing.source) is some(source)
          and (old @devices).row(pairing.sink) is some(sink)
          and has_builds_of_failure(retest, before, (old self).results(pairing), Builds {
            source: source.build,
            sink: sink.build,
          }))
    }
  }

  earlier = @device(id)
  device = Device { ..earlier, build: earlier.build + 1, abilities }
  renew_retests(edit @retests, @histories, @devices, device)
  @devices.put(id, device)
  clear_results(edit @histories, edit @side_tallies, id)
  device
}

fn clear_results(edit histories: Histories, edit side_tallies: SideTallies, id: DeviceId) {
  claim every pairing: Pairing {
    histories.row(pairing)
      == if pairing.source == id or pairing.sink == id {
        none
      } else {
        (old histories).row(pairing)
      }
  }

  for pairing in histories.all().keys() {
    if pairing.source != id and pairing.sink != id { continue }
    cleared = histories.get(pairing)?.results else []
    histories.remove(pairing)
    edit_tallies(edit side_tallies, pairing, tallies => tallies.remove_pairing(cleared))
  }
}

// ## Retests

// Call this with a device's new firmware, before that's saved and its results are cleared.
fn renew_retests(edit saved: RetestTable, histories: Histories, devices: Devices, device: Device) {
  var pairings = Set.of(saved.all_with_key(it => it.device, device.id).keys())
  pairings.extend(
    histories.all().keys().filter(each => each.source == device.id or each.sink == device.id)
  )
  for pairing in pairings {
    all = renewed_retests(
      saved.get(pairing)?.all else [],
      histories.get(pairing)?.results else [],
      Builds { source: build_of(devices, pairing.source), sink: build_of(devices, pairing.sink) },
      device.abilities.features,
    )
    if all.is_empty() or not device.abilities.roles.has(pairing.role_of(device.id)) {
      saved.remove(pairing)
    } else {
      saved.put(pairing, Retests { all })
    }
  }
}

fn build_of(devices: Devices, id: DeviceId) -> Int {
  devices.get(id)?.build else panic("a device is never removed")
}

// Returns a pairing's retests once new firmware has cleared its results, which were on the builds
// in `ran_on`. `supported` has the features of that firmware.
fn renewed_retests(
  all: [Retest],
  cleared: [Result],
  ran_on: Builds,
  supported: FeatureSet,
) -> List<Retest> {
  claim every retest in result { has_builds_of_failure(retest, all, cleared, ran_on) }

  var renewed =
    all.filter(each => each.is_open(cleared)).map(each => Retest { ..each, results_before: 0 })
  failures = cleared.filter(each => not each.has_passed())
  standing = stand_ins(cleared)
  for failure in reverse failures {  // Of those with equal features, the first to be opened stays.
    invariant every retest in renewed {
      is_among_failures(retest, cleared) or is_carried_over(retest, all)
    }

    if not standing.any(part => is_smaller(part, failure.features)) {
      retests.open(edit renewed, failure, [])
    }
  }

  for at, edit retest in renewed {
    invariant every i in 0..renewed.size {
      if i < at {
        has_builds_of_failure(renewed[i], all, cleared, ran_on)
      } else {
        is_among_failures(renewed[i], cleared) or is_carried_over(renewed[i], all)
      }
    }

    if failures.any(each => each.number == retest.failure) { retest.failed_on = ran_on }
  }

  renewed.filter(each => each.features.is_within(supported))
}

fn is_smaller(a: FeatureSet, b: FeatureSet) -> Bool { a != b and a.is_within(b) }

// A retest whose failure has just been cleared has the builds that this ran on. Any other has what
// it had before.
spec fn has_builds_of_failure(
  retest: Retest,
  before: [Retest],
  cleared: [Result],
  ran_on: Builds,
) -> Bool {
  if is_among_failures(retest, cleared) {
    retest.failed_on == ran_on
  } else {
    is_carried_over(retest, before)
  }
}

spec fn is_among_failures(retest: Retest, results: [Result]) -> Bool {
  any each in results { each.number == retest.failure and not each.has_passed() }
}

spec fn is_carried_over(retest: Retest, before: [Retest]) -> Bool {
  any earlier in before {
    earlier.failure == retest.failure and earlier.failed_on == retest.failed_on
  }
}

// ## Earlier versions

// Returns the builds that the device had in its retests' cleared failures.
fn failed_builds(saved: RetestTable, id: DeviceId) -> Set<Int> {
  Set.of(saved.all_with_key(it => it.device, id).keys().flat_map(pairing => {
    all = saved.get(pairing)?.all else []
    all.filter_map(retest => retest.failed_build(pairing.role_of(id)))
  }))
}
