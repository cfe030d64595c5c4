// Values that several modules' tests build.
import ./couples { Couple }
import ./devices { Abilities, Device }
import ./features { FeatureSet }
import ./results { Result, TestNumber }

pub fn either_role(bits: u64) -> Abilities {
  Abilities { roles: [:source, :sink], features: FeatureSet { bits } }
}

pub fn couple_of(source: Device, sink: Device) -> Couple {
  Couple.of(source, sink) else panic("these devices can't be paired")
}

pub fn passing(bits: u64) -> Result {
  Result {
    number: TestNumber(1),
    features: FeatureSet { bits },
    source_verdict: :passed,
    sink_verdict: :passed,
  }
}

pub fn failing(bits: u64) -> Result { Result { ..passing(bits), sink_verdict: :failed } }
