// What a device says about itself when it dials in.
import ./features { FeatureSet }

// The name of a maker, a device, a firmware version or a feature.
pub type Name = Text where is_name(it)

pub fn is_name(text: Str) -> Bool {
  1 <= text.size <= 64
    and text.bytes.all(c => c is 'a'..='z' | 'A'..='Z' | '0'..='9' | '.' | '_' | '-')
    and text != "-"
}

pub type MakerId = distinct Int
pub type DeviceId = distinct Int

pub type Role = source | sink

pub fn Role.opposite(self) -> Role {
  if self is :source { :sink } else { :source }
}

pub data Abilities { roles: List<Role>, features: FeatureSet }

// This holds no names, so the code that pairs devices and explains failures can't reveal one.
// `build` counts the device's changes of firmware.
pub data Device { id: DeviceId, maker: MakerId, build: Int, abilities: Abilities }
