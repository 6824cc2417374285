import ../rules/drop { passer_by }
import ../rules/optics { Depth, Lens }
import ../rules/picture { brightness }
import ../rules/point { Point }
import ../rules/sharpness { sharpness_of }
import ../rules/sitting { Sight, Sitting, layer_of, obstacle }
import ../rules/species { Species }

fn one_of(species: Species) -> Creature {
  creature = creatures.first_where(one => one.species == species) else panic("there are three")
  Creature { ..creature, head_start: 0 }
}

// The same creature, at the start of a later rest when the time is 0.
fn in_rest(creature: Creature, rest: Size) -> Creature {
  habit = creature.species.habit
  Creature { ..creature, head_start: rest * (habit.rest + habit.bout) }
}

// A creature turns, rolls and sinks between rests. The last of these is about a day on.
const rests: [Size; 4] = [0, 1, 3, 4_002]

// The creature at rest, with nothing else on the slide.
fn alone(creature: Creature, lens: Lens, focus: Depth) -> Sight {
  scope = Scope { stage: creature.pose(0).center, lens, focus }
  var brush = Brush(Film(), scope)
  paint_creature(edit brush, creature, 0)
  Sight { picture: brush.finish(), scope, time: first_clear_moment(creature) }
}

// The swimmers aren't drawn, but a sitting waits for them all the same.
fn first_clear_moment(creature: Creature) -> Size {
  for time in 0..creature.species.habit.rest by 250 {
    if passer_by(creature, time) is none { return time }
  }

  panic("the water clears before the rest is over")
}

fn swept(creature: Creature, lens: Lens) -> Sitting {
  layer = layer_of(creature, 0)
  var sitting = Sitting.begin(creature, alone(creature, lens, layer.bottom)) else panic("it rests")
  for focus in layer.top..layer.bottom by 2 * lens.sharp_within {
    sitting.capture(alone(creature, lens, focus))
  }

  sitting
}

// Out of 765. An outline is `bright`, while `faint` takes in the glow round it too.
const faint = 110
const bright = 220

// The well-lit pixels of a portrait: where each is in microns from the middle, and its depth. The
// scale is written out here, so that it doesn't come from the code under test.
fn lit_parts(sitting: Sitting, at_least: Int = faint) -> List<(Point, Int)> {
  microns_per_pixel = [3.2, 1.6, 0.8, 0.4][Int(sitting.lens)]
  width = F64(sitting.stack.pixels.size).sqrt().to_int_clamped(1, 720)
  var parts = List<(Point, Int)>()
  for at, pixel in sitting.stack.pixels {
    if brightness(pixel) < at_least { continue }
    offset = Point(F64(at % width), F64(at / width)) + 0.5 - F64(width) / 2.0
    parts.push((offset * microns_per_pixel, sitting.stack.depth_at(at)))
  }

  parts
}

// How many microns longer than the creature its lit parts are, from tail to front.
fn excess_length(sitting: Sitting, at_least: Int) -> F64 {
  forward = Point.toward(sitting.creature.pose(0).heading)
  along =
    lit_parts(sitting, at_least: at_least).map(((at, _)) => at.x * forward.x + at.y * forward.y)
  (along.max() else 0.0) - (along.min() else 0.0) - F64(sitting.creature.length)
}

// Each end may be out by a pixel, and by the half micron that its outline is thick.
fn leeway(lens: Lens) -> F64 { 1.0 + [6.4, 3.2, 1.6, 0.8][Int(lens)] }

test "a portrait's pixels span the creature's length under every lens" {
  set_time_limit(120s)
  (creature, lens) = (one_of(each(Species.all)), each(Lens.all))
  expect excess_length(swept(creature, lens), faint).abs() <= leeway(lens)
}

test "everybody measures their own length under every lens, in early rests and late ones" {
  set_time_limit(5m)
  (index, lens) = (each(0..27), each(Lens.all))
  creature = in_rest(creatures[index], rests[(index + Int(lens)) % rests.size])
  sitting = swept(creature, lens)
  expect sitting.percent_sharp() == 100
  expect excess_length(sitting, bright).abs() <= leeway(lens)

  // A crown's five tips are at different depths, so a frame that's sharp for one has another's
  // glow.
  expect excess_length(sitting, faint) <= leeway(lens) + 3.0
  expect lit_parts(sitting).all(((at, _)) => at.length() < F64(creature.reach()))
}

test "Iris, who nearly fills her frame, has no blurred streak at its edge" {
  set_time_limit(120s)
  (iris, lens) = (in_rest(creatures[3], each(0, 3, 28)), each(Lens.scanning, Lens.low))
  expect excess_length(swept(iris, lens), faint).abs() <= leeway(lens)
}

test "a portrait takes its parts from many depths, and is sharper than the middle frame" {
  set_time_limit(120s)
  creature = one_of(each(Species.all))
  sitting = swept(creature, :medium)
  parts = lit_parts(sitting)
  expect sitting.percent_sharp() == 100
  expect parts.all(((at, _)) => at.length() < F64(creature.reach()))
  for focus in sitting.stack.depths {
    expect parts.count(((_, depth)) => depth == focus) < parts.size / 3
  }

  portrait = Picture.from_pixels(sitting.stack.pixels, u16(creature.reach() * 5 / 2))
  expect crisp_pixels(portrait)
    > 2 * crisp_pixels(
      alone(creature, :medium, sitting.layer.top + creature.species.thickness / 2).picture
    )
}

// Otherwise a portrait could be called 100% sharp with a part that was never in focus.
test "nothing of a creature is sharp above or below its layer" {
  set_time_limit(120s)
  creature = in_rest(each(creatures), each(rests))
  layer = layer_of(creature, 0)
  for focus in [layer.top - 5, layer.bottom + 5] {
    expect crisp_pixels(alone(creature, :high, focus).picture) == 0
  }
}

fn crisp_pixels(picture: Picture) -> Int { sharpness_of(picture).count(score => score > 5_000) }

test "what shows depends on the time, and not on what was looked at before" {
  here = Scope { stage: Point(0, 0), lens: :low, focus: 70 }
  first = render(here, 19_000)
  expect render(Scope { stage: Point(700, 0), lens: :high, focus: 0 }, 19_000) != first
  expect render(here, 19_000) == first and render(here, 19_100) != first
}

test "everybody has markings of their own, and keeps them" (time: u32) {
  var patterns = Set<Int>()
  for creature in creatures {
    var first = Body(creature, creature.pose(0)), later = Body(creature, creature.pose(time))
    pattern = first.markings.below(1 << 40)
    expect later.markings.below(1 << 40) == pattern
    patterns.add(pattern)
  }

  expect patterns.size == 27
}

// Light only adds up, so a picture that has a creature is nowhere darker than that creature alone.
test "everybody is in the picture, even half out of view, out of focus or crossed by another" {
  set_time_limit(120s)
  (creature, time) = (each(creatures), 35_250)  // Otto is right over Caspar.
  for (offset, focus) in [(Point(0, 0), 70), (Point(204, -204), 0)] {
    scope = Scope { stage: creature.pose(time).center + offset, lens: :medium, focus }
    var brush = Brush(Film(), scope)
    paint_creature(edit brush, creature, time)
    (own, whole) = (brush.finish(), render(scope, time))
    expect own.pixels().count(pixel => brightness(pixel) > 30) > 2_000
    expect every at, amount in own.bytes { amount <= whole.bytes[at] }
  }
}

// The moment in the first five minutes when a swimmer is nearest while a frame could be captured.
fn closest_call(sitter: Creature) -> (Creature, Size)? {
  var calls = List<(Creature, Size)>()
  for time in 0..300_000 by 50 {
    focus = layer_of(sitter, time).top
    scope = Scope { stage: sitter.pose(time).center, lens: :medium, focus }
    if obstacle(sitter, scope, time) is not none { continue }
    for other in creatures {
      if other.species.habit is :swimmer and other.pose(time).vigor > 0.0 {
        calls.push((other, time))
      }
    }
  }

  calls.min_by(
    ((other, time)) => other.pose(time).center.distance_to(sitter.pose(time).center)
      - F64(other.length) / 2.0
  )
}

// This goes by what's drawn. A swimmer's tips and their glow stick out a little past half its
// length, so they may graze the ring, whose outer eight microns are only water.
test "whenever a frame can be captured, no swimming body is over five microns into the ring" {
  set_time_limit(120s)
  sitter = each(creatures)
  (swimmer, time) = closest_call(sitter) else panic("somebody swims while it rests")
  layer = layer_of(swimmer, time)
  for focus in layer.top..=layer.bottom by 6 {
    scope = Scope { stage: sitter.pose(time).center, lens: :medium, focus }
    var brush = Brush(Film(), scope)
    paint_creature(edit brush, swimmer, time)
    for at, pixel in brush.finish().pixels() {
      if brightness(pixel) < bright { continue }
      place = scope.to_slide(Point(F64(at % 720), F64(at / 720)) + 0.5)
      expect place.distance_to(scope.stage) > F64(sitter.reach() - 5)
    }
  }
}
