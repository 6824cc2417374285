// Watches what the eyepiece shows, and gathers it into a portrait while the focus is turned.
import router
import widgets/toasts
import ../rules/optics { Depth }
import ../rules/sitting { Sight }
import ../rules/sweep { Ending, Sweep }
import ./microscope
import ./notebook
import ./saving

var sweep = Sweep()
var last_focus: Depth? = none

pub live sitting = @sweep.sitting
pub live is_filed = @sweep.is_filed
pub live is_gathering = @sweep.is_gathering()

// Whether the sitter is still in the same rest, under the same lens.
pub live is_current = not (@sitting?.is_over(microscope.lens, microscope.time) else true)

// A page that's closing has no time to save, so it can only ask.
task guard_sweep {
  run while @sweep.is_worth_keeping()

  await router.ask_before_leaving("Leave without keeping this portrait?")
}

// This is the only way that a frame gets into a portrait.
pub fn see(sight: Sight) {
  claim after Sweep.see returned ending { is_settled(ending) }

  has_turned = @last_focus is some(before) and before != sight.scope.focus
  @last_focus = sight.scope.focus
  if has_turned {
    microscope.choose(
      @sweep.sitter(microscope.chosen, microscope.is_following, sight.scope, sight.time)
    )
  }

  settle(@sweep.see(microscope.chosen, sight, has_turned))
}

// The drop lives on while nothing is being shown, so this is called at every tick of its clock.
pub fn end_if_interrupted() {
  claim after Sweep.end_if_interrupted returned ending { is_settled(ending) }

  settle(@sweep.end_if_interrupted(microscope.chosen, microscope.lens, microscope.time))
}

// Puts the portrait in the notebook as it stands, however sharp it is.
pub fn keep() {
  claim after Sweep.keep returned ending { is_settled(ending) }

  settle(@sweep.keep())
}

pub fn start_over() { @sweep = Sweep() }

// However a sweep ends, the page acts on that ending.
spec fn is_settled(ending: Ending?) -> Bool {
  any settle(settled) returned _ { identical(settled, ending) }
}

fn settle(ending: Ending?) {
  // The notebook gets a sitting just when it's filed, and gets it once.
  claim before notebook.add(added) { identical(ending, some(Ending.filed(added))) }
  claim notebook.add.calls.size == if ending is some(:filed(_)) { 1 } else { 0 }

  // It's handed to the browser's storage now, and not after a wait in which the page may be closed.
  claim saving.put_new.calls.size == if ending is some(:filed(_)) { 1 } else { 0 }

  match ending else return {
    :filed(filed) => notebook.add(filed)
    :spoiled => toasts.show("{microscope.chosen.name} moved before the portrait was half done.")
    :abandoned => {}
  }
}
