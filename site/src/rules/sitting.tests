import ./drop { creatures }
import ./point { Point }

// Mabel rests until 17 seconds, from 32 to 108 microns deep, in a circle of radius 112.
const mabel = creatures[0]

// Each pixel of the picture holds its own position.
fn sight(focus: Depth, time: Size = 0, lens: Lens = :medium, nudge: F64 = 0.0) -> Sight {
  Sight {
    picture: Picture.from_pixels(List.filled_by(720 * 720, at => u32(at)), 720),
    scope: Scope { stage: mabel.pose(0).center + Point(nudge, 0), lens, focus },
    time,
  }
}

fn begun_at(focus: Depth, lens: Lens = :medium) -> Sitting {
  Sitting.begin(mabel, sight(focus, lens: lens)) else panic("Mabel is ready")
}

fn obstacle_in(seen: Sight) -> Obstacle? { obstacle(mabel, seen.scope, seen.time) }

test "a creature has to be resting, wholly in view and near the focus" {
  expect obstacle_in(sight(29)) is none and obstacle_in(sight(111, nudge: 175)) is none
  expect obstacle_in(sight(28)) == :focus_too_shallow
  expect obstacle_in(sight(112)) == :focus_too_deep
  expect obstacle_in(sight(70, nudge: 178)) == :out_of_view
  expect obstacle_in(sight(70, time: 17_001)) == :moving
}

test "a frame is cut from where the creature is drawn" {
  frame = frame_of(mabel, sight(70, nudge: 40))
  expect frame.pixels.size == 280 * 280
  expect frame.pixels[0] == 220 * 720 + 170
}

test "depths that the knob jumped over aren't counted" {
  var sitting = begun_at(32)
  sitting.capture(sight(108))
  expect sitting.stack.depths == [32, 108]
  expect sitting.seen_layers() == [Layer { top: 32, bottom: 35 }, Layer { top: 105, bottom: 108 }]
  expect sitting.percent_sharp() == 10  // That's 8 of 77 depths.
}

test "a frame that wouldn't line up, or adds nothing, is left out" {
  var sitting = begun_at(70)
  sitting.capture(sight(70))
  sitting.capture(sight(71, lens: :high))
  sitting.capture(sight(72, time: 18_000))
  sitting.capture(sight(73, time: 25_000))  // She's resting again, but somewhere else.
  sitting.capture(sight(74, nudge: 300))
  sitting.capture(sight(75, time: 17_000, nudge: 30))
  expect sitting.stack.depths == [70, 75]
}

test "a portrait is complete only when the last micron has been seen" {
  var sitting = begun_at(41, lens: :scanning)
  for focus in [60, 79, 98] { sitting.capture(sight(focus, lens: :scanning)) }
  expect sitting.percent_sharp() == 98
  sitting.capture(sight(99, lens: :scanning))
  expect sitting.percent_sharp() == 100
}

// A dark picture with one bright speck.
fn speck_at(x: Int, y: Int, focus: Depth) -> Sight {
  pixels = List.filled_by(720 * 720, at => if at == y * 720 + x { u32(255) } else { 0 })
  Sight { ..sight(focus), picture: Picture.from_pixels(pixels, 720) }
}

test "the depth map says at which focus each part of the portrait was sharp" {
  var sitting = Sitting.begin(mabel, speck_at(300, 350, 40)) else panic("Mabel is ready")
  sitting.capture(speck_at(400, 330, 90))

  // The portrait is 280 pixels wide, and starts 220 from the picture's top and left.
  specks = [130 * 280 + 80, 110 * 280 + 180]
  expect specks.map(at => sitting.portrait().bytes[4 * at]) == [255, 255]
  expect specks.map(at => sitting.depth_map().bytes[4 * at]) == [40, 90]
}
