// The saved data, and the rules that every change to it has to follow.
import server/saved_state
import server/store
import ./devices { Abilities, Device, DeviceId, MakerId, Name }
import ./features { Catalog }
import ./refusal { Refusal }

const max_devices_per_maker = 64

data Maker { id: MakerId }
data Registration { id: DeviceId, firmware: Name }

pub type State {
  pub catalog: Catalog = Catalog {},
  pub readonly devices: store.Table<DeviceId, Device> = store.Table(),

  // These two hold all the names.
  makers: store.Table<Text, Maker> = store.Table(),
  registrations: store.Table<(MakerId, Name), Registration> = store.Table(),
}

pub State is store.Tables

pub const database = saved_state.Database<State>.new()

pub fn State.new() -> State { State {} }

pub State is saved_state.Stored {
  fn rules(_before: State, _after: State, edit _tx: saved_state.Tx) {}
}

// ## Devices

pub fn State.device(self, id: DeviceId) -> Device {
  @devices.get(id) else panic("a device is never removed")
}

// Records that a device has dialed in, whether it's new, unchanged or has new firmware.
pub fn State.register(
  edit self,
  maker_name: Str,
  name: Name,
  firmware: Name,
  abilities: Abilities,
) -> Device fails Refusal {
  maker = @find_or_add_maker(maker_name)
  known =
    @registrations.get((maker, name)) else return @add_device(maker, name, firmware, abilities)

  if known.firmware == firmware {
    device = @device(known.id)
    if device.abilities != abilities { fail Refusal.same_firmware }
    return device
  }

  @registrations.put((maker, name), Registration { ..known, firmware })
  @install_firmware(known.id, abilities)
}

fn State.find_or_add_maker(edit self, name: Str) -> MakerId {
  if @makers.get(name) is some(maker) { return maker.id }
  id = MakerId(@makers.size() + 1)
  @makers.insert(name, Maker { id })
  id
}

fn State.add_device(
  edit self,
  maker: MakerId,
  name: Name,
  firmware: Name,
  abilities: Abilities,
) -> Device fails Refusal {
  if @registrations.count_under(maker) >= max_devices_per_maker { fail Refusal.too_many_devices }
  device = Device { id: DeviceId(@devices.size() + 1), maker, build: 1, abilities }
  @devices.insert(device.id, device)
  @registrations.insert((maker, name), Registration { id: device.id, firmware })
  device
}

fn State.install_firmware(edit self, id: DeviceId, abilities: Abilities) -> Device {
  earlier = @device(id)
  device = Device { ..earlier, build: earlier.build + 1, abilities }
  @devices.put(id, device)
  device
}
