// A sitting is one creature, in one rest, under one lens, having its portrait made.
import ./creature { Creature }
import ./optics { Depth, Lens, Scope }
import ./picture { Picture }
import ./stack { Frame, Stack }

// A picture that the eyepiece showed, with when and how it was seen.
pub data Sight { picture: Picture, scope: Scope, time: Size }

// The depths that a creature takes up, from `top` down to and including `bottom`.
pub data Layer { top: Int, bottom: Int }

pub fn layer_of(creature: Creature, time: Size) -> Layer {
  claim result.bottom - result.top == creature.species.thickness

  middle = creature.pose(time).depth.round().to_int() else panic("a depth is finite")
  top = middle - creature.species.thickness / 2
  Layer { top, bottom: top + creature.species.thickness }
}

pub type Obstacle = out_of_view | moving | focus_too_shallow | focus_too_deep

// Why a frame of this creature can't be captured now, if there's a reason.
pub fn obstacle(creature: Creature, scope: Scope, time: Size) -> Obstacle? {
  if not scope.shows_all(creature.pose(time).center, F64(creature.reach())) { return :out_of_view }
  if not creature.progress(time).is_resting() { return :moving }
  layer = layer_of(creature, time)
  if scope.focus < layer.top - scope.lens.sharp_within { return :focus_too_shallow }
  if scope.focus > layer.bottom + scope.lens.sharp_within { return :focus_too_deep }
  none
}

pub type Sitting {
  pub readonly creature: Creature,
  pub readonly lens: Lens,
  pub readonly layer: Layer,
  pub readonly stack: Stack,
  began: Size,
}
  claim @layer.bottom - @layer.top == @creature.species.thickness

pub fn Sitting.begin(creature: Creature, sight: Sight) -> Sitting? {
  claim (result is none) == (obstacle(creature, sight.scope, sight.time) is not none)
  claim if result is some(sitting) {
    identical(sitting.creature, creature)
      and sitting.stack.depths == [sight.scope.focus]
      and sitting.lens == sight.scope.lens
      and sitting.began == sight.time
      and sitting.layer == layer_of(creature, sight.time)
  }

  if obstacle(creature, sight.scope, sight.time) is not none { return none }
  Sitting {
    creature,
    lens: sight.scope.lens,
    layer: layer_of(creature, sight.time),
    stack: Stack(frame_of(creature, sight)),
    began: sight.time,
  }
}

// Whether new frames would no longer line up with the ones it has.
pub fn Sitting.is_over(self, lens: Lens, time: Size) -> Bool {
  lens != @lens or @creature.progress(time) != @creature.progress(@began)
}

pub fn Sitting.wants(self, scope: Scope, time: Size) -> Bool {
  not @is_over(scope.lens, time)
    and obstacle(@creature, scope, time) is none
    and not @stack.depths.has(scope.focus)
}

pub fn Sitting.capture(edit self, sight: Sight) {
  // Only the focus that was shown is recorded, and never one that the knob jumped over.
  claim if old @wants(sight.scope, sight.time) {
    @stack.depths == old @stack.depths + [sight.scope.focus]
  } else {
    identical(self, old self)
  }

  // A portrait never mixes two sitters, two poses or two scales.
  claim identical(self, Sitting { ..old self, stack: @stack })
  claim identical(@stack, old @stack)
    or (sight.scope.lens == @lens and identical(@creature.pose(sight.time), @creature.pose(@began)))

  if @wants(sight.scope, sight.time) { @stack.add(frame_of(@creature, sight)) }
}

pub fn Sitting.portrait(self) -> Picture {
  Picture.from_pixels(@stack.pixels, frame_width(@creature, @lens))
}

// Each pixel's shade of gray is the focus at which that pixel of the portrait was captured.
pub fn Sitting.depth_map(self) -> Picture {
  grays =
    List.filled_by(@stack.pixels.size, at => 0xff00_0000 + u32(@stack.depth_at(at)) * 0x01_01_01)
  Picture.from_pixels(grays, frame_width(@creature, @lens))
}

// Cuts the square round a creature out of the picture that the viewer saw.
fn frame_of(creature: Creature, sight: Sight) -> Frame {
  width = frame_width(creature, sight.scope.lens)
  corner = sight.scope.to_eyepiece(creature.pose(sight.time).center) - F64(width) / 2.0
  Frame(sight.picture.crop(whole(corner.x), whole(corner.y), width), sight.scope.focus)
}

fn frame_width(creature: Creature, lens: Lens) -> u16 {
  u16(whole(lens.pixels(F64(2 * creature.reach()))))
}

fn whole(pixels: F64) -> Int { pixels.round().to_int() else panic("a position is finite") }

fn Sitting.has_seen(self, depth: Int) -> Bool {
  @stack.depths.any(focus => (focus - depth).abs() <= @lens.sharp_within)
}

// The stretches of the creature's depth that have been sharp in some frame.
pub fn Sitting.seen_layers(self) -> List<Layer> {
  var layers = List<Layer>()
  for depth in @layer.top..=@layer.bottom {
    if not @has_seen(depth) { continue }
    if layers.last()?.bottom == depth - 1 {
      layers[layers.size - 1].bottom = depth
    } else {
      layers.push(Layer { top: depth, bottom: depth })
    }
  }

  layers
}

// How much of the creature's depth has been sharp in some frame, rounded down.
pub fn Sitting.percent_sharp(self) -> Int {
  claim 0 <= result <= 100
  claim (result == 100) == every depth in @layer.top..@layer.bottom + 1 {
    any focus in @stack.depths {
      focus - @lens.sharp_within <= depth <= focus + @lens.sharp_within
    }
  }

  // No creature fits in one focal plane, even under the weakest lens.
  claim if result == 100 { @stack.depths.size > 1 }

  var seen = 0
  for depth in @layer.top..@layer.bottom + 1 {
    invariant 0 <= seen <= depth - @layer.top
    invariant (seen == depth - @layer.top) == every above in @layer.top..depth { @has_seen(above) }

    if @has_seen(depth) { seen += 1 }
  }

  seen * 100 / (@creature.species.thickness + 1)
}
