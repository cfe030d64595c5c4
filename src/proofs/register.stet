// The terms that `State.register`'s claims use. `earlier` is the state before the device dialed in,
// and `reflashed` is that device if it came with new firmware.
part of state

// This is README.md's number. It isn't taken from `max_devices_per_maker`, so that a slip in the
// code can't change the claim with it.
const promised_quota = 64

// Returns the id that this maker has, or that it would be given.
spec fn State.id_for_maker(self, maker_name: Str) -> MakerId {
  @makers.row(maker_name)?.id else MakerId(@makers.size() + 1)
}

// The device is saved under this maker and name, with this firmware.
spec fn State.has_filed(self, device: Device, key: (MakerId, Name), firmware: Name) -> Bool {
  device.maker == key.0
    and @registrations.row(key) is some(saved)
    and saved.id == device.id
    and saved.firmware == firmware
    and @devices.row(device.id) == device
}

// No other maker's or device's name or firmware has changed.
spec fn State.has_same_names_except(
  self,
  earlier: State,
  maker_name: Str,
  key: (MakerId, Name),
) -> Bool {
  (every other: Text {
    other == maker_name or @makers.row(other) == earlier.makers.row(other)
  })
    and every other: (MakerId, Name) {
      other == key or @registrations.row(other) == earlier.registrations.row(other)
    }
}

// Every result of that device's is gone, in either role, and no other.
spec fn State.has_cleared_just(self, reflashed: DeviceId?, earlier: State) -> Bool {
  every pairing: Pairing {
    is_cleared = reflashed == pairing.source or reflashed == pairing.sink
    @histories.row(pairing) == if is_cleared { none } else { earlier.histories.row(pairing) }
  }
}

spec fn State.has_new_build_for_just(self, reflashed: DeviceId?, earlier: State) -> Bool {
  every id: DeviceId {
    if earlier.devices.row(id) is some(before) {
      @devices.row(id)?.build == before.build + if reflashed == id { 1 } else { 0 }
    }
  }
}

// An earlier version is only ever kept with the device that had it, under the build that it was.
spec fn State.keeps_only_own_versions(
  self,
  key: (MakerId, Name),
  firmware: Name,
  earlier: State,
) -> Bool {
  @registrations.row(key) is some(saved) and every kept in saved.past {
    earlier.registrations.row(key) is some(was)
      and (was.past.has(kept)
        or (was.firmware != firmware
          and kept.version == was.firmware
          and earlier.devices.row(was.id)?.build == kept.build))
  }
}

// New firmware keeps exactly the versions whose builds are in use, and the same firmware keeps all.
spec fn State.keeps_versions_in(
  self,
  in_use: Set<Int>,
  key: (MakerId, Name),
  firmware: Name,
  earlier: State,
) -> Bool {
  if earlier.registrations.row(key) is some(was) and earlier.devices.row(was.id) is some(before) {
    had = was.past + [PastFirmware { build: before.build, version: was.firmware }]
    @registrations.row(key)?.past
      == if was.firmware == firmware {
        was.past
      } else {
        had.filter(each => in_use.has(each.build))
      }
  } else {
    true
  }
}
