import random
import ./drop { creatures }
import ./optics { Depth, Scope }
import ./picture { Picture }
import ./point { Point }
import ./sitting { layer_of }

const mabel = creatures[0]
const lily = creatures[9]
const far_away = Point(5000, 0)

fn dark_picture() -> Picture {
  Picture { width: 720, bytes: List.filled(4 * 720 * 720, u8(0)) }
}

fn describe(ending: Ending?) -> Text {
  match ending else return "" {
    :filed(sitting) => "filed {sitting.creature.name} from {sitting.stack.depths.size}"
    :spoiled => "spoiled"
    :abandoned => "abandoned"
  }
}

// Mabel rests until 17 seconds, from 32 to 108 microns deep, and 5× is sharp to within 9.
fn sweep_of_mabel(depths: [Depth]) -> Sweep {
  var sweep = Sweep()
  for focus in depths {
    scope = Scope { stage: Point(0, 0), lens: :scanning, focus }
    expect sweep.see(mabel, Sight { picture: dark_picture(), scope, time: 0 }, true) is none
  }

  sweep
}

test "however a sweep is cut short, 39 of 77 microns are filed and 38 are dropped" {
  (chosen, lens, time, dropped) = each(
    (mabel, Lens.scanning, 17_001, "spoiled"),
    (mabel, Lens.scanning, 24_000, "spoiled"),
    (mabel, Lens.low, 0, "abandoned"),
    (mabel, Lens.low, 17_001, "abandoned"),
    (lily, Lens.scanning, 0, "abandoned"),
  )
  var short = sweep_of_mabel([41, 60]), enough = sweep_of_mabel([41, 60, 61])
  expect describe(short.end_if_interrupted(mabel, :scanning, 17_000)) == ""
  expect describe(short.end_if_interrupted(chosen, lens, time)) == dropped
  expect describe(enough.end_if_interrupted(chosen, lens, time)) == "filed Mabel from 3"
  expect short.sitting is none and (enough.sitting is none) == (dropped == "abandoned")
  expect enough.end_if_interrupted(chosen, lens, time) is none and enough.keep() is none
}

test "focusing chooses whoever is centered, unless another is followed, or swept and in view" {
  (idle, busy) = (Sweep(), sweep_of_mabel([70]))
  on_lily = Scope { stage: lily.pose(0).center, lens: :scanning, focus: 70 }
  expect idle.sitter(mabel, false, on_lily, 0) == lily
  expect idle.sitter(mabel, true, on_lily, 0) == mabel
  expect busy.sitter(mabel, false, on_lily, 0) == mabel
  expect busy.sitter(mabel, false, Scope { ..on_lily, lens: :high }, 0) == lily
  expect idle.sitter(mabel, false, Scope { ..on_lily, stage: far_away }, 0) == mabel
}

// The README's account of a sweep, with no pictures. `seen` has the depths that have been sharp.
data PlainSweep {
  creature: Creature,
  lens: Lens,
  rest: Int,
  frames: Set<Int> = Set(),
  seen: Set<Int> = Set(),
  is_filed: Bool = false,
}

fn rest_of(creature: Creature, time: Size) -> Int? {
  (lived, habit) = (time + creature.head_start, creature.species.habit)
  cycle = habit.rest + habit.bout
  if lived % cycle <= habit.rest { lived / cycle } else { none }
}

fn is_crossed(sitter: Creature, time: Size) -> Bool {
  creatures.any(other => {
    gap = other.pose(time).center - sitter.pose(time).center
    other.species.habit == :swimmer
      and rest_of(other, time) is none
      and 2.0 * gap.length() < F64(2 * sitter.reach() + other.length)
  })
}

fn plain_keep(edit plain: PlainSweep?) -> Text {
  if edit plain is some(sweep) and not sweep.is_filed {
    sweep.is_filed = true
    return "filed {sweep.creature.name} from {sweep.frames.size}"
  }

  ""
}

fn plain_tick(edit plain: PlainSweep?, chosen: Creature, lens: Lens, time: Size) -> Text {
  sweep = copy (plain else return "")
  has_moved_on = sweep.creature.name != chosen.name or sweep.lens != lens
  if not has_moved_on and rest_of(chosen, time) == sweep.rest { return "" }
  if not sweep.is_filed and 2 * sweep.seen.size <= sweep.creature.species.thickness {
    plain = none
    return if has_moved_on { "abandoned" } else { "spoiled" }
  }

  news = plain_keep(edit plain)
  if has_moved_on { plain = none }
  news
}

fn plain_see(edit plain: PlainSweep?, chosen: Creature, sight: Sight, has_turned: Bool) -> Text {
  (lens, focus) = (sight.scope.lens, Int(sight.scope.focus))
  news = plain_tick(edit plain, chosen, lens, sight.time)
  rest = rest_of(chosen, sight.time) else return news
  layer = layer_of(chosen, sight.time)
  sharp = List
    .filled_by(141, depth => depth)
    .filter(
      depth => layer.top <= depth <= layer.bottom and (depth - focus).abs() <= lens.sharp_within
    )
  if sharp.is_empty() or sight.scope.stage == far_away { return news }
  if is_crossed(chosen, sight.time) { return news }
  if has_turned and plain?.rest != rest { plain = PlainSweep { creature: chosen, lens, rest } }
  if edit plain is some(sweep) and not sweep.is_filed {
    sweep.frames.add(focus)
    for depth in sharp { sweep.seen.add(depth) }
  }

  if plain?.seen.size == chosen.species.thickness + 1 {
    news + plain_keep(edit plain)
  } else {
    news
  }
}

test "a sweep is filed, dropped or left running just as a plain account says" {
  set_time_limit(120s)
  var rng = random.new(each(1, 2, 3, 4))
  var sweep = Sweep(), plain: PlainSweep? = none, endings = Set<Text>()
  var chosen = mabel, is_away = false
  scope = Scope { stage: Point(0, 0), lens: :scanning, focus: 0 }
  var sight = Sight { picture: dark_picture(), scope, time: 0 }
  for turn in 0..2400 {
    // At first sweeps are soon cut short. Later most steps turn the focus, so some get to the end.
    step = rng.below([20, 50, 120][turn / 800])
    match step {
      0 => chosen = if chosen == mabel { lily } else { mabel }
      1 => sight.scope.lens = Lens.all[rng.below(2)]
      2..=4 => is_away = step == 2
      5..=9 => sight.time += rng.below(6_000)
      10 => (sweep, plain) = (Sweep(), none)
      11 => expect describe(sweep.keep()) == plain_keep(edit plain)
      else => sight.scope.focus = rng.below(141)
    }

    sight.scope.stage = if is_away { far_away } else { chosen.pose(sight.time).center }
    (lens, time) = (sight.scope.lens, sight.time)
    if rng.below(2) == 0 {
      expect describe(sweep.end_if_interrupted(chosen, lens, time))
        == plain_tick(edit plain, chosen, lens, time)
    }

    news = describe(sweep.see(chosen, sight, step > 11))
    expect news == plain_see(edit plain, chosen, sight, step > 11)
    expect sweep.sitting?.stack.depths.size == plain?.frames.size
    expect sweep.is_filed == (plain?.is_filed else false)
    endings.add(if sweep.sitting?.percent_sharp() == 100 { "complete" } else { news.cut(' ').0 })
  }

  // Otherwise the walk is too short to show much.
  for ending in ["complete", "filed", "spoiled", "abandoned"] { expect endings.has(ending) }
}
