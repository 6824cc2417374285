// What the painters of creatures share. Each draws its creature 200 units long, from its tail or
// foot at x = -100 to its front at x = 100, and the brush scales that to its length in microns.
import math { tau }
import random { Rng }
import ../rules/creature { Creature, Pose }
import ./brush { Brush, Place, around }
import ./light { Light }

// `markings` starts from the same seed in every frame, so each creature has a pattern of its own,
// and keeps it.
pub data Body { pose: Pose, thickness: F64, markings: Rng }

pub fn Body.new(creature: Creature, pose: Pose) -> Body {
  var seed = 0
  for letter in creature.name.bytes { seed = seed *% 31 +% Int(letter) }
  Body { pose, thickness: F64(creature.species.thickness), markings: random.new(seed) }
}

// Tips the creature along its length and across it, without changing its outline. What's then
// `extent` units from its middle is at the top or the bottom of its layer.
pub fn Body.lean(
  self,
  edit brush: Brush,
  along: F64 = 0.0,
  across: F64 = 0.0,
  extent: F64 = 100.0,
) {
  brush.sink_to(@pose.depth, Place(along, across, 1) * (@thickness / 2.0 / extent))
}

// A wave between -1 and 1 that dies away as the creature comes to rest.
pub fn Body.beat(self, per_second: F64, lag: F64) -> F64 {
  @pose.vigor * (@phase(per_second) - lag).sin()
}

// An angle that turns about this often while the creature moves, and stops when it does.
pub fn Body.phase(self, per_second: F64) -> F64 { @pose.travel * 4.0 * per_second * tau }

pub fn Body.between(edit self, low: F64, high: F64) -> F64 {
  low + (high - low) * @markings.float()
}

// A place inside a ball of radius 1.
pub fn Body.somewhere(edit self) -> Place {
  x = @between(-1, 1)
  around(x, (1.0 - x * x).sqrt(), @between(0, tau)) * @markings.float().cbrt()
}

// Scatters grains through an ellipsoid, which has the radii in `size`.
pub fn Body.speckle(
  edit self,
  edit brush: Brush,
  center: Place,
  size: Place,
  count: Int,
  radius: F64,
  light: Light,
) {
  for _ in 0..count {
    offset = @somewhere()
    at = center + Place(offset.x * size.x, offset.y * size.y, offset.z * size.z)
    brush.dot(at, radius * @between(0.5, 1.2), light)
  }
}

// One of `count` places that are spread evenly over a ball of radius 1.
pub fn on_ball(index: Int, count: Int, turn: F64) -> Place {
  x = 1.0 - (2.0 * F64(index) + 1.0) / F64(count)
  golden_angle = 2.399963
  around(x, (1.0 - x * x).sqrt(), golden_angle * F64(index) + turn)
}
