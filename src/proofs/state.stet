// The terms and lemmas of privacy.stet that need the State's private tables.
part of state

// The two events may differ in any maker's name, device name or firmware, but in nothing else.
pub spec fn differ_only_in_names(a: State, b: State) -> Bool {
  identical(a, State { ..b, makers: a.makers, registrations: a.registrations })
}

// This maker has the same id, device names and firmware in both events.
pub spec fn agree_on_names_of(a: State, b: State, maker_name: Str) -> Bool {
  a.makers.row(maker_name) == b.makers.row(maker_name) and every name: Name {
    if a.makers.row(maker_name) is some(maker) {
      a.registrations.row((maker.id, name)) == b.registrations.row((maker.id, name))
    }
  }
}

pub proof fn own_devices_agree(a: State, b: State, maker: MakerId) {
  require every name: Name {
    a.registrations.row((maker, name)) == b.registrations.row((maker, name))
  }

  claim a.registrations_of(maker) == b.registrations_of(maker)

  same_members_sorted(a.registrations_of(maker), b.registrations_of(maker), (x, y) => x.0 < y.0)
}
