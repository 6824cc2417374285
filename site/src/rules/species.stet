import json { Json }

// Each way of life alternates between a rest and a bout of moving, which last this many
// milliseconds.
pub table Habit | label: Str       | rest: Int | bout: Int | doing: Str {
  swimmer       | "Swimmer"        | 11_000    | 9_000     | "swimming"
  feeder        | "Stalked feeder" | 13_000    | 7_000     | "feeding"
  alga          | "Glassy alga"    | 17_000    | 7_000     | "drifting"
}

// None of these is real. `thickness` is how many microns of depth one takes up.
pub table Species | title: Str       | latin: Str           | habit: Habit | thickness: Int {
  slipper         | "Velvet slipper" | "Soccus velutinus"   | :swimmer     | 56
  corkscrew       | "Ruby corkscrew" | "Terebra rubiocula"  | :swimmer     | 48
  galley          | "Amber galley"   | "Remigula succina"   | :swimmer     | 60
  bell            | "Bell lily"      | "Campanilla saltans" | :feeder      | 56
  crown           | "Feather crown"  | "Diadema plumosum"   | :feeder      | 72
  candelabra      | "Candelabra"     | "Lychnuchus aureus"  | :feeder      | 64
  lantern         | "Lantern globe"  | "Laterna filiarum"   | :alga        | 76
  window          | "Rose window"    | "Fenestella iridis"  | :alga        | 48
  star            | "Frost star"     | "Pruina stellata"    | :alga        | 68
}

pub Species is Json

pub table field_note(species: Species) -> Str {
  :slipper    => "Rows of fine hairs wind round it, so it rolls as it swims. The bright beads are its last few meals."
  :corkscrew  => "It steers by one red eye, and pulls itself along by a whip. The fin does nothing but spin it."
  :galley     => "Each segment rows its own pair of oars. It lists so badly that the two banks are never sharp together."
  :bell       => "A wreath of hairs stirs food into the bell. When it's startled, the stalk coils like a spring."
  :crown      => "Five feathered arms make a cage, which closes on whatever wanders in. It lives in a tube of its own jelly."
  :candelabra => "It's really a family. Each daughter builds her glass cup on a branch of her mother's."
  :lantern    => "Hundreds of cells hold hands to make a hollow ball. Its daughters grow inside, each at her own depth."
  :window     => "A single cell lives in this pillbox of glass. The pores are so fine that they split the lamplight."
  :star       => "Glass needles keep it from sinking. They point every way, so one plane only ever cuts a few."
}
