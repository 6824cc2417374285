import math { tau }

// An amount of light. The slide is lit from the side, as in a dark-field microscope, so things glow
// against the dark and their light simply adds up.
pub data Light { red: F32 = 0.0, green: F32 = 0.0, blue: F32 = 0.0 }
pub Light is vector

pub fn Light.new(red: F32, green: F32, blue: F32) -> Light { Light { red, green, blue } }

pub const glass = Light(0.42, 0.8, 1.0)
pub const pearl = Light(1.0, 0.92, 0.8)
pub const ice = Light(0.12, 0.36, 1.0)
pub const teal = Light(0.05, 0.8, 0.62)
pub const leaf = Light(0.14, 0.8, 0.05)
pub const lime = Light(0.55, 1.0, 0.05)
pub const gold = Light(1.0, 0.58, 0.05)
pub const amber = Light(1.0, 0.26, 0.02)
pub const ruby = Light(1.0, 0.015, 0.03)
pub const rose = Light(1.0, 0.2, 0.42)
pub const violet = Light(0.42, 0.17, 1.0)

// Goes once round the colors as `turn` grows by 1.
pub fn rainbow(turn: F64) -> Light {
  Light(crest(turn), crest(turn - 1.0 / 3.0), crest(turn - 2.0 / 3.0))
}

fn crest(turn: F64) -> F32 { F32((0.56 + 0.44 * (turn * tau).cos()).powi(2)) }
