import ../rules/sitting { obstacle }
import ../state/microscope
import ../state/studio

// Says what to do next.
pub live next_step = {
  name = microscope.chosen.name
  match obstacle(microscope.chosen, microscope.scope, microscope.time) {
    some(:out_of_view) if microscope.is_following => "Sliding over to {name}…"
    some(:out_of_view) => "{name} isn't wholly in view. Slide the stage, or press Follow."
    some(:moving) if microscope.is_paused =>
      "{name} was paused on the move. Unpause, and wait for a rest."
    some(:moving) => "{name} won't hold still. Wait for the next rest, and then sweep."
    _ if studio.is_current and studio.is_filed =>
      "This portrait is done. Take another, or try a new lens or creature."
    some(:passing(swimmer)) if microscope.is_paused =>
      "{swimmer.name} was paused swimming past. Unpause, and wait for clear water."
    some(:passing(swimmer)) => "{swimmer.name} is swimming past. Wait for clear water."
    some(:focus_too_shallow) => "{name} is deeper than this. Focus toward the lit band."
    some(:focus_too_deep) => "{name} is shallower than this. Focus toward the lit band."
    none if studio.is_current => "Keep sweeping, both ways, until the whole band is gold."
    none => "Sweep the focus through {name}, with the slider or the mouse wheel."
  }
}
