// Which devices may be tested together.
import ./devices { Device, DeviceId, Role }
import ./features { FeatureSet }
import ./tallies { Side }

// Results are kept by pairing. Two devices that can both take either role have two pairings.
pub data Pairing { source: DeviceId, sink: DeviceId }
pub Pairing is Ordered

pub fn Pairing.sides(self) -> [Side; 2] {
  [Side { device: @source, role: :source }, Side { device: @sink, role: :sink }]
}

// The device has to be one of the two.
pub fn Pairing.role_of(self, device: DeviceId) -> Role {
  if @source == device { :source } else { :sink }
}

// Two devices that may be tested together in these roles.
pub type Couple { pub readonly source: Device, pub readonly sink: Device }
  claim may_meet(@source, @sink)

spec fn may_meet(source: Device, sink: Device) -> Bool {
  source.maker != sink.maker
    and source.abilities.roles.has(:source)
    and sink.abilities.roles.has(:sink)
}

pub fn Couple.of(source: Device, sink: Device) -> Couple? {
  claim (result is not none) == may_meet(source, sink)
  claim if result is some(couple) { couple.source == source and couple.sink == sink }

  if source.maker == sink.maker { return none }
  if not source.abilities.roles.has(:source) or not sink.abilities.roles.has(:sink) { return none }
  Couple { source, sink }
}

pub fn Couple.pairing(self) -> Pairing {
  claim result.source == @source.id and result.sink == @sink.id

  Pairing { source: @source.id, sink: @sink.id }
}

pub fn Couple.shared_features(self) -> FeatureSet {
  claim every feature in 0..64 {
    result.has(feature)
      == (@source.abilities.features.has(feature) and @sink.abilities.features.has(feature))
  }

  @source.abilities.features.intersection(@sink.abilities.features)
}

// A test that two devices may be asked to run.
pub type Assignment { pub readonly couple: Couple, pub readonly features: FeatureSet }
  claim @features.is_within(@couple.source.abilities.features)
    and @features.is_within(@couple.sink.abilities.features)

pub fn Assignment.new(couple: Couple, features: FeatureSet) -> Assignment {
  proved require features.is_within(couple.shared_features())

  Assignment { couple, features }
}
