// Watches what the eyepiece shows, and gathers it into a portrait while the focus is turned.
import widgets/toasts
import ../rules/drop { creature_at }
import ../rules/optics { Depth }
import ../rules/sitting { Sight, Sitting, obstacle }
import ./microscope
import ./notebook

// A sweep that's cut short is kept if it's at least this sharp. Less is usually idle focusing.
const percent_worth_keeping = 50

// A finished sitting stays on show until the next one begins.
pub var sitting: Sitting? = none
pub var is_finished = false
pub live is_gathering = @sitting is not none and not @is_finished

// Whether the sitter is still in the same rest, under the same lens.
pub live is_current = not (@sitting?.is_over(microscope.lens, microscope.time) else true)

var last_focus: Depth? = none

// This is the only way that a frame gets into a portrait.
pub fn see(sight: Sight) {
  has_turned = @last_focus is some(before) and before != sight.scope.focus
  @last_focus = sight.scope.focus
  if has_turned { choose_whoever_is_centered(sight) }
  end_if_interrupted()
  if has_turned { begin_if_free(sight) }
  gather(sight)
}

pub fn start_over() {
  @sitting = none
  @is_finished = false
}

// Puts the portrait in the notebook as it stands.
pub fn finish() {
  if not @is_gathering { return }
  notebook.add(@sitting else return)
  @is_finished = true
}

// Sliding up to a creature and focusing is enough to choose it, but a nudge of the stage mustn't
// cut short a sweep of its neighbor.
fn choose_whoever_is_centered(sight: Sight) {
  is_in_view = obstacle(microscope.chosen, sight.scope, sight.time) != :out_of_view
  if microscope.is_following or (@is_gathering and is_in_view) { return }
  microscope.choose(creature_at(sight.scope.stage, sight.time) else return)
}

// The drop lives on while nothing is being shown, so this is called at every tick of its clock.
pub fn end_if_interrupted() {
  current = @sitting else return
  is_abandoned = current.creature != microscope.chosen or current.lens != microscope.lens
  if @is_gathering and (is_abandoned or not @is_current) {
    if current.percent_sharp() >= percent_worth_keeping {
      finish()
    } else if not is_abandoned {
      toasts.show("{current.creature.name} moved before the portrait was half done.")
      start_over()
    }
  }

  if is_abandoned { start_over() }
}

fn begin_if_free(sight: Sight) {
  if @is_current { return }
  @sitting = Sitting.begin(microscope.chosen, sight) else return
  @is_finished = false
}

fn gather(sight: Sight) {
  if @is_finished or not (@sitting?.wants(sight.scope, sight.time) else false) { return }
  if edit @sitting is some(sitting) { sitting.capture(sight) }
  if @sitting?.percent_sharp() == 100 { finish() }
}
