// The terms and lemmas of privacy.stet that need the State's private tables.
part of state

// The two events may differ in any maker's name, device name or firmware, but in nothing else.
pub spec fn differ_only_in_names(a: State, b: State) -> Bool {
  identical(a, State { ..b, makers: a.makers, registrations: a.registrations })
}

// This maker has the same id, device names and firmware in both events.
pub spec fn agree_on_names_of(a: State, b: State, maker_name: Str) -> Bool {
  a.makers.row(maker_name) == b.makers.row(maker_name) and every name: Name {
    if a.makers.row(maker_name) is some(maker) {
      a.registrations.row((maker.id, name)) == b.registrations.row((maker.id, name))
    }
  }
}

pub proof fn own_devices_agree(a: State, b: State, maker: MakerId) {
  require every name: Name {
    a.registrations.row((maker, name)) == b.registrations.row((maker, name))
  }

  claim a.registrations_of(maker) == b.registrations_of(maker)

  same_members_sorted(a.registrations_of(maker), b.registrations_of(maker), (x, y) => x.0 < y.0)
}

// All that an event may make of the names that a device dials in with: which maker and device they
// stand for, how much of that maker's quota is used, and whether the firmware is the same as
// before.
pub spec fn State.meaning_of(
  self,
  maker_name: Str,
  name: Name,
  firmware: Name,
) -> (MakerId, Int, DeviceId?, Bool) {
  maker = @id_for_maker(maker_name)
  known = @registrations.row((maker, name))
  (maker, @registrations.count_in(:under(maker)), known?.id, known?.firmware == firmware)
}
