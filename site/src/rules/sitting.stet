// A sitting is one creature, in one rest, under one lens, having its portrait made.
import ./creature { Creature }
import ./drop { is_in_clear_water, passer_by }
import ./optics { Depth, Lens, Scope }
import ./picture { Picture }
import ./sharpness { sharpness_of }
import ./stack { Frame, Stack }

// A picture that the eyepiece showed, with when and how it was seen.
pub data Sight { picture: Picture, scope: Scope, time: Size }

// The depths that a creature takes up, from `top` down to and including `bottom`.
pub data Layer { top: Int, bottom: Int }

pub fn layer_of(creature: Creature, time: Size) -> Layer {
  claim result.bottom - result.top == creature.species.thickness

  middle = creature.pose(time).depth.round().to_int() else panic("a depth is finite")
  top = middle - creature.species.thickness / 2
  Layer { top, bottom: top + creature.species.thickness }
}

pub type Obstacle = out_of_view | moving | passing(Creature) | focus_too_shallow | focus_too_deep

// Why a frame of this creature can't be captured now, if there's a reason.
pub fn obstacle(creature: Creature, scope: Scope, time: Size) -> Obstacle? {
  // Nothing is captured on the move, cut off or with a swimmer passing, and no depth of a creature
  // that's ready is refused.
  spec is_ready = creature.progress(time).is_resting()
    and scope.shows_all(creature.pose(time).center, F64(creature.reach()))
    and is_in_clear_water(creature, time)
  claim if result is none { is_ready }
  claim if is_ready
      and layer_of(creature, time).top <= scope.focus <= layer_of(creature, time).bottom {
    result is none
  }

  if not scope.shows_all(creature.pose(time).center, F64(creature.reach())) { return :out_of_view }
  if not creature.progress(time).is_resting() { return :moving }
  if passer_by(creature, time) is some(swimmer) { return :passing(swimmer) }
  layer = layer_of(creature, time)
  if scope.focus < layer.top - scope.lens.sharp_within { return :focus_too_shallow }
  if scope.focus > layer.bottom + scope.lens.sharp_within { return :focus_too_deep }
  none
}

// `sights` has the sight that each frame was cut from, and exists only for the proof.
pub type Sitting {
  pub readonly creature: Creature,
  pub readonly lens: Lens,
  pub readonly layer: Layer,
  pub readonly stack: Stack,
  pub readonly began: Size,
  pub readonly sights: ProofOnly<List<Sight>>,
}
  claim @layer.bottom - @layer.top == @creature.species.thickness
  claim @layer == layer_of(@creature, @began)
  // The stack has one frame for each sight, and no others.
  claim @stack.captured.size == @sights.size and @sights.size > 0
  claim every index, sight in @sights { is_frame_of(@stack.captured[index], @creature, sight) }
  // They were all seen in one rest, under one lens.
  claim @creature.progress(@began).is_resting()
  claim every sight in @sights {
    sight.scope.lens == @lens and @creature.progress(sight.time) == @creature.progress(@began)
  }
  // No swimmer was passing in any of them.
  claim every sight in @sights { is_in_clear_water(@creature, sight.time) }

// A frame's focus is the sight's, its pixels are the ones round the creature, and its scores are
// those of the same pixels.
spec fn is_frame_of(frame: Frame, creature: Creature, sight: Sight) -> Bool {
  square = square_round(creature, sight)
  (left, top) = corner_of(creature, sight)
  frame.focus == sight.scope.focus
    and square.width == frame_width(creature, sight.scope.lens)
    and sight.picture.has_square(left, top, square)
    and square.holds(frame.pixels)
    and frame.sharpness == sharpness_of(square)
}

pub fn Sitting.begin(creature: Creature, sight: Sight) -> Sitting? {
  claim (result is none) == (obstacle(creature, sight.scope, sight.time) is not none)
  claim if result is some(sitting) {
    identical(sitting.creature, creature)
      and identical(sitting.sights, [sight])
      and sitting.stack.depths == [sight.scope.focus]
      and sitting.lens == sight.scope.lens
      and sitting.began == sight.time
      and sitting.layer == layer_of(creature, sight.time)
  }

  if obstacle(creature, sight.scope, sight.time) is not none { return none }
  Sitting {
    creature,
    lens: sight.scope.lens,
    layer: layer_of(creature, sight.time),
    stack: Stack(frame_of(creature, sight)),
    began: sight.time,
    sights: proof_only([sight]),
  }
}

// Whether new frames would no longer line up with the ones it has.
pub fn Sitting.is_over(self, lens: Lens, time: Size) -> Bool {
  lens != @lens or @creature.progress(time) != @creature.progress(@began)
}

pub fn Sitting.wants(self, scope: Scope, time: Size) -> Bool {
  // So long as nothing has changed or is in the way, it takes each focus once.
  claim if scope.lens == @lens and @creature.progress(time) == @creature.progress(@began) {
    result == (obstacle(@creature, scope, time) is none and not @stack.depths.has(scope.focus))
  }

  not @is_over(scope.lens, time)
    and obstacle(@creature, scope, time) is none
    and not @stack.depths.has(scope.focus)
}

pub fn Sitting.capture(edit self, sight: Sight) {
  // Only the focus that was shown is recorded, and never one that the knob jumped over.
  claim if old @wants(sight.scope, sight.time) {
    @stack.depths == old @stack.depths + [sight.scope.focus]
      and identical(@sights, old @sights + [sight])
  } else {
    identical(self, old self)
  }

  // A portrait never mixes two sitters, two poses or two scales.
  claim identical(self, Sitting { ..old self, stack: @stack, sights: @sights })
  claim identical(@stack, old @stack)
    or (sight.scope.lens == @lens and identical(@creature.pose(sight.time), @creature.pose(@began)))

  if not @wants(sight.scope, sight.time) { return }
  @stack.add(frame_of(@creature, sight))
  @sights = proof_only(@sights + [sight])
}

pub fn Sitting.portrait(self) -> Picture {
  claim result.holds(@stack.pixels) and result.width == frame_width(@creature, @lens)

  Picture.from_pixels(@stack.pixels, frame_width(@creature, @lens))
}

// Each pixel's shade of gray is the focus at which that pixel of the portrait was captured.
pub fn Sitting.depth_map(self) -> Picture {
  claim result.width == frame_width(@creature, @lens)
  claim result.bytes.size == 4 * @stack.pixels.size
  claim every at, source in @stack.sources { result.bytes[4 * at] == @sights[source].scope.focus }

  grays =
    List.filled_by(@stack.pixels.size, at => 0xff00_0000 + u32(@stack.depth_at(at)) * 0x01_01_01)
  Picture.from_pixels(grays, frame_width(@creature, @lens))
}

// The first rule, from the eyepiece to the portrait. Each pixel is the one at the same place on the
// creature in one of the sights, and none of the sights scores higher there.
pub proof fn each_pixel_is_from_its_sharpest_sight(sitting: Sitting, x: Size, y: Size) {
  require x < sitting.portrait().width and y < sitting.portrait().width

  spec at = y * sitting.portrait().width + x
  claim any best in sitting.sights {
    corner = corner_of(sitting.creature, best)
    sitting.portrait().pixel(x, y) == best.picture.pixel(corner.0 + x, corner.1 + y)
      and every other in sitting.sights { is_as_sharp(best, other, sitting.creature, at) }
  }

  // The stack's `sources` says which sight that is.
  spec width = sitting.portrait().width
  prove is_frame_of(sitting.stack.captured[0], sitting.creature, sitting.sights[0])
  prove square_round(sitting.creature, sitting.sights[0]).width == width
  prove sitting.stack.pixels.size == Int(width) * width
  prove at < sitting.stack.pixels.size
  spec source = sitting.stack.sources[at]
  spec best = sitting.sights[source]
  spec corner = corner_of(sitting.creature, best)
  spec square = square_round(sitting.creature, best)
  prove is_frame_of(sitting.stack.captured[source], sitting.creature, best)
  prove square.width == width and best.picture.has_square(corner.0, corner.1, square)
  prove sitting.portrait().pixel(x, y) == sitting.stack.pixels[at]
  prove square.pixel(x, y) == sitting.stack.pixels[at]
  prove square.pixel(x, y) == best.picture.pixel(corner.0 + x, corner.1 + y)
  prove every index, other in sitting.sights {
    sitting.stack.captured[index].sharpness[at] <= sitting.stack.captured[source].sharpness[at]
      and is_as_sharp(best, other, sitting.creature, at)
  }
}

spec fn is_as_sharp(sight: Sight, other: Sight, creature: Creature, at: Int) -> Bool {
  scores = sharpness_of(square_round(creature, sight))
  other_scores = sharpness_of(square_round(creature, other))
  0 <= at < min(scores.size, other_scores.size) and scores[at] >= other_scores[at]
}

fn frame_of(creature: Creature, sight: Sight) -> Frame {
  claim is_frame_of(result, creature, sight)

  Frame(square_round(creature, sight), sight.scope.focus)
}

// Cuts the square round a creature out of the picture that the viewer saw.
fn square_round(creature: Creature, sight: Sight) -> Picture {
  (left, top) = corner_of(creature, sight)
  sight.picture.crop(left, top, frame_width(creature, sight.scope.lens))
}

fn corner_of(creature: Creature, sight: Sight) -> (Int, Int) {
  half = F64(frame_width(creature, sight.scope.lens)) / 2.0
  corner = sight.scope.to_eyepiece(creature.pose(sight.time).center) - half
  (whole(corner.x), whole(corner.y))
}

fn frame_width(creature: Creature, lens: Lens) -> u16 {
  // A frame covers the same microns under every lens, with none lost by rounding.
  claim 16 * result == 2 * creature.reach() * lens.power

  u16(whole(lens.pixels(F64(2 * creature.reach()))))
}

fn whole(pixels: F64) -> Int { pixels.round().to_int() else panic("a position is finite") }

fn Sitting.has_seen(self, depth: Int) -> Bool {
  @stack.depths.any(focus => (focus - depth).abs() <= @lens.sharp_within)
}

// How many of the whole microns in the creature's layer have been in focus.
pub spec fn Sitting.microns_seen(self) -> Int {
  range_list(@layer.top, @layer.bottom + 1).count(depth => @was_in_focus(depth))
}

pub spec fn Sitting.is_complete(self) -> Bool { @microns_seen() == @creature.species.thickness + 1 }

spec fn Sitting.was_in_focus(self, depth: Int) -> Bool {
  any focus in @stack.depths {
    focus - @lens.sharp_within <= depth <= focus + @lens.sharp_within
  }
}

// The stretches of the creature's depth that have been sharp in some frame.
pub fn Sitting.seen_layers(self) -> List<Layer> {
  var layers = List<Layer>()
  for depth in @layer.top..=@layer.bottom {
    if not @has_seen(depth) { continue }
    if layers.last()?.bottom == depth - 1 {
      layers[layers.size - 1].bottom = depth
    } else {
      layers.push(Layer { top: depth, bottom: depth })
    }
  }

  layers
}

// How much of the creature's depth has been sharp in some frame, rounded down.
pub fn Sitting.percent_sharp(self) -> Int {
  claim 0 <= result <= 100
  claim result == 100 * @microns_seen() / (@creature.species.thickness + 1)
  claim (result == 100) == @is_complete()
  claim (result == 100) == every depth in @layer.top..@layer.bottom + 1 {
    any focus in @stack.depths {
      focus - @lens.sharp_within <= depth <= focus + @lens.sharp_within
    }
  }

  // No creature fits in one focal plane, even under the weakest lens.
  claim if result == 100 { @stack.depths.size > 1 }

  var seen = 0
  for depth in @layer.top..@layer.bottom + 1 {
    invariant 0 <= seen <= depth - @layer.top
    invariant seen == range_list(@layer.top, depth).count(above => @was_in_focus(above))
    invariant (seen == depth - @layer.top) == every above in @layer.top..depth { @has_seen(above) }

    if @has_seen(depth) { seen += 1 }
  }

  seen * 100 / (@creature.species.thickness + 1)
}
