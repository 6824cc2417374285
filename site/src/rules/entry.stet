import json { Json }
import ./drop { creature_named, lives_in_drop }
import ./measurements { Measurements }
import ./optics { Lens }
import ./point { Point }
import ./sitting { Sitting }
import ./species { Species }

// A portrait as the notebook saves it. Sizes and depths are in microns: `length` is the creature's,
// and `width` is the picture's. `photo` is a PNG, and so is `depth_map`, whose shades of gray are
// the focus at which each pixel was captured.
pub data Entry {
  name: Text,
  species: Species,
  length: Int,
  width: Int,
  lens: Lens,
  frames: Int,
  percent_sharp: Int,
  top: Int,
  bottom: Int,
  taken: Moment,
  photo: List<u8>,
  depth_map: List<u8>,
  measurements: Measurements = Measurements(),
} where width > 0 and top < bottom

pub Entry is Json

pub fn Entry.new(
  sitting: Sitting,
  taken: Moment,
  take photo: List<u8>,
  take depth_map: List<u8>,
) -> Entry {
  claim result.name == sitting.creature.name and result.species == sitting.creature.species
  claim result.photo == old photo and result.depth_map == old depth_map
  claim result.frames == sitting.sights.size and result.percent_sharp == sitting.percent_sharp()
  claim result.top == sitting.layer.top and result.bottom == sitting.layer.bottom

  // An entry leads back to the creature that sat for it.
  claim if lives_in_drop(sitting.creature) {
    identical(creature_named(result.name), some(sitting.creature))
  }

  // The length is the same under every lens, and scale bars go by the portrait's true width. A lens
  // has `power` pixels for every 16 microns.
  claim result.length == sitting.creature.length and result.lens == sitting.lens
  claim result.width * sitting.lens.power == 16 * sitting.portrait().width

  Entry {
    name: sitting.creature.name,
    species: sitting.creature.species,
    length: sitting.creature.length,
    width: 2 * sitting.creature.reach(),
    lens: sitting.lens,
    frames: sitting.stack.depths.size,
    percent_sharp: sitting.percent_sharp(),
    top: sitting.layer.top,
    bottom: sitting.layer.bottom,
    taken,
    photo,
    depth_map,
  }
}

pub fn Entry.summary(self) -> Text {
  "{@lens.power}× · {@frames.with_noun("frame", "frames")} · {@percent_sharp}% sharp"
}

// How far the round picture's rim is from its middle.
pub fn Entry.radius(self) -> F64 { F64(@width) / 2.0 }

// The place, in microns from the middle, that's this many pixels from the top left corner of the
// picture when it's shown `shown_width` pixels across.
pub fn Entry.place_at(self, pixel: Point, shown_width: F64) -> Point {
  (pixel / shown_width - 0.5) * F64(@width)
}

// How far across and down the picture a place is, from 0 to 1.
pub fn Entry.share_at(self, place: Point) -> Point { place / F64(@width) + 0.5 }
