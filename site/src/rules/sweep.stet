// Decides when a sitting begins, and whether it's filed in the notebook, dropped or left running.
import ./creature { Creature }
import ./drop { creature_at, lives_in_drop }
import ./optics { Lens, Scope }
import ./sitting { Sight, Sitting, obstacle }

// A sweep that's cut short is kept if it's at least this sharp. Less is usually idle focusing.
const percent_worth_keeping = 50

// One that isn't filed is `spoiled` if its sitter moved, and `abandoned` if the viewer moved on.
pub type Ending = filed(Sitting) | spoiled | abandoned

// A filed sitting stays on show until the next one begins.
pub type Sweep { pub readonly sitting: Sitting?, pub readonly is_filed: Bool }
  // A complete portrait is never left unfiled.
  claim if @sitting is some(sitting) {
    @is_filed or not sitting.is_complete()
  } else {
    not @is_filed
  }

pub fn Sweep.new() -> Sweep {
  claim result.sitting is none

  Sweep { sitting: none, is_filed: false }
}

pub fn Sweep.is_gathering(self) -> Bool { @sitting is not none and not @is_filed }

// Whether it's running, and would be filed if it were cut short now.
pub fn Sweep.is_worth_keeping(self) -> Bool {
  claim result == (not @is_filed and @sitting is some(sitting) and is_half_done(sitting))

  @is_gathering() and (@sitting?.percent_sharp() else 0) >= percent_worth_keeping
}

spec fn is_half_done(sitting: Sitting) -> Bool {
  2 * sitting.microns_seen() >= sitting.creature.species.thickness + 1
}

// Whether the viewer is still on this sitter under this lens, and the sitter hasn't stirred.
spec fn is_undisturbed(sitting: Sitting, chosen: Creature, lens: Lens, time: Size) -> Bool {
  sitting.creature == chosen
    and sitting.lens == lens
    and sitting.creature.progress(time) == sitting.creature.progress(sitting.began)
}

// Who sits when the focus is turned. Sliding up to a creature and focusing is enough to choose it.
pub fn Sweep.sitter(
  self,
  chosen: Creature,
  is_following: Bool,
  scope: Scope,
  time: Size,
) -> Creature {
  // Whoever crosses a creature can't take its place while it's followed, or swept and in view.
  claim if is_following { identical(result, chosen) }
  claim if @is_gathering() and scope.shows_all(chosen.pose(time).center, F64(chosen.reach())) {
    identical(result, chosen)
  }

  claim identical(result, chosen) or lives_in_drop(result)

  is_in_view = obstacle(chosen, scope, time) != :out_of_view
  if is_following or (@is_gathering() and is_in_view) { return chosen }
  creature_at(scope.stage, time) else chosen
}

// Files the portrait as it stands.
pub fn Sweep.keep(edit self) -> Ending? {
  claim if old @sitting is some(sitting) and not old @is_filed {
    identical(result, some(Ending.filed(sitting)))
  } else {
    result is none
  }

  claim identical(@sitting, old @sitting) and not @is_gathering()

  if not @is_gathering() { return none }
  @is_filed = true
  :filed(try @sitting)
}

pub fn Sweep.end_if_interrupted(edit self, chosen: Creature, lens: Lens, time: Size) -> Ending? {
  claim ends_fairly(old self, chosen, lens, time, result)
  claim @is_gathering() == (old @is_gathering() and result is none)
  claim @sitting is none or identical(@sitting, old @sitting)
  claim if old @sitting is some(sitting) and is_undisturbed(sitting, chosen, lens, time) {
    identical(self, old self)
  }

  // Nobody's portrait is left on show under another's name.
  claim if @sitting is some(sitting) { sitting.creature == chosen and sitting.lens == lens }

  current = @sitting else return none
  is_abandoned = current.creature != chosen or current.lens != lens
  is_cut_short = not @is_filed and (is_abandoned or current.is_over(lens, time))
  ending: Ending? = if not is_cut_short {
    none
  } else if @is_worth_keeping() {
    @keep()
  } else if is_abandoned {
    :abandoned
  } else {
    :spoiled
  }

  if is_abandoned or ending is some(:spoiled) { self = Sweep() }
  ending
}

// Only a running sweep can end, and only if it's disturbed. It's then filed, just as it stood, if
// half of its sitter's depth has been in focus, and dropped if not.
spec fn ends_fairly(
  sweep: Sweep,
  chosen: Creature,
  lens: Lens,
  time: Size,
  ending: Ending?,
) -> Bool {
  sitting = sweep.sitting else return ending is none
  if sweep.is_filed or is_undisturbed(sitting, chosen, lens, time) { return ending is none }
  if is_half_done(sitting) {
    identical(ending, some(Ending.filed(sitting)))
  } else {
    ending is some(:spoiled | :abandoned)
  }
}

// Takes in what the eyepiece has just shown. Only a turn of the focus begins a sitting.
pub fn Sweep.see(edit self, chosen: Creature, sight: Sight, has_turned: Bool) -> Ending? {
  spec lens = sight.scope.lens
  spec time = sight.time
  claim if old @sitting is some(before) and is_undisturbed(before, chosen, lens, time) {
    if old @is_filed {
      identical(self, old self) and result is none
    } else {
      @goes_on_from(before, sight, result)
    }
  } else {
    ends_fairly(old self, chosen, lens, time, result)
      and @is_gathering() == (has_turned and obstacle(chosen, sight.scope, time) is none)
      and if @sitting is some(begun) and not @is_filed {
        identical(begun.creature, chosen) and identical(begun.sights, [sight])
      }
  }

  ending = @end_if_interrupted(chosen, sight.scope.lens, sight.time)
  if @is_gathering() { return @gather(sight) }
  if has_turned and (@sitting?.is_over(sight.scope.lens, sight.time) else true) {
    fresh = Sitting.begin(chosen, sight) else return ending

    // One frame never completes a portrait, so there's nothing to file yet.
    prove fresh.percent_sharp() < 100 and not fresh.is_complete()
    self = Sweep { sitting: fresh, is_filed: false }
  }

  ending
}

// The sitting keeps its frames, takes this one if it's wanted, and is filed just when it's
// complete.
spec fn Sweep.goes_on_from(self, before: Sitting, sight: Sight, ending: Ending?) -> Bool {
  sitting = @sitting else return false
  added = if before.wants(sight.scope, sight.time) { [sight] } else { [] }
  identical(sitting.creature, before.creature)
    and identical(sitting.sights, before.sights + added)
    and @is_filed == sitting.is_complete()
    and if @is_filed { identical(ending, some(Ending.filed(sitting))) } else { ending is none }
}

fn Sweep.gather(edit self, sight: Sight) -> Ending? {
  if not (@sitting?.wants(sight.scope, sight.time) else false) { return none }
  if edit @sitting is some(sitting) { sitting.capture(sight) }
  @is_filed = @sitting?.percent_sharp() == 100
  if @is_filed { :filed(try @sitting) } else { none }
}
