import json { Json }
import ./optics { Lens }
import ./sitting { Sitting }
import ./species { Species }

// A portrait as the notebook saves it. Sizes and depths are in microns: `length` is the creature's,
// and `width` is the picture's. `photo` is a PNG, and so is `depth_map`, whose shades of gray are
// the focus at which each pixel was captured.
pub data Entry {
  name: Text,
  species: Species,
  length: Int,
  width: Int,
  lens: Lens,
  frames: Int,
  percent_sharp: Int,
  top: Int,
  bottom: Int,
  taken: Moment,
  photo: List<u8>,
  depth_map: List<u8>,
} where width > 0 and top < bottom

pub Entry is Json

pub fn Entry.new(
  sitting: Sitting,
  taken: Moment,
  take photo: List<u8>,
  take depth_map: List<u8>,
) -> Entry {
  Entry {
    name: sitting.creature.name,
    species: sitting.creature.species,
    length: sitting.creature.length,
    width: 2 * sitting.creature.reach(),
    lens: sitting.lens,
    frames: sitting.stack.depths.size,
    percent_sharp: sitting.percent_sharp(),
    top: sitting.layer.top,
    bottom: sitting.layer.bottom,
    taken,
    photo,
    depth_map,
  }
}

pub fn Entry.summary(self) -> Text {
  "{@lens.power}× · {@frames.with_noun("frame", "frames")} · {@percent_sharp}% sharp"
}
