import math
import random
import ./drop { creatures }
import ./point { Point }

// Mabel rests until 17 seconds, from 32 to 108 microns deep, in a circle of radius 112.
const mabel = creatures[0]

// Each pixel of the picture holds its own position.
fn sight(focus: Depth, time: Size = 0, lens: Lens = :medium, nudge: F64 = 0.0) -> Sight {
  Sight {
    picture: Picture.from_pixels(List.filled_by(720 * 720, at => u32(at)), 720),
    scope: Scope { stage: mabel.pose(0).center + Point(nudge, 0), lens, focus },
    time,
  }
}

fn begun_at(focus: Depth, lens: Lens = :medium) -> Sitting {
  Sitting.begin(mabel, sight(focus, lens: lens)) else panic("Mabel is ready")
}

fn obstacle_in(seen: Sight) -> Obstacle? { obstacle(mabel, seen.scope, seen.time) }

test "a creature has to be resting, wholly in view and near the focus" {
  expect obstacle_in(sight(29)) is none and obstacle_in(sight(111, nudge: 175)) is none
  expect obstacle_in(sight(28)) == :focus_too_shallow
  expect obstacle_in(sight(112)) == :focus_too_deep
  expect obstacle_in(sight(70, nudge: 178)) == :out_of_view
  expect obstacle_in(sight(70, time: 17_001)) == :moving
}

test "the swimmer who's in the way is the nearest one, whatever the lens and the focus" {
  (caspar, lens, focus) = (creatures[7], each(Lens.all), each(0, 70, 140))

  // Otto, Ruby and Ulysses are all passing at the last two.
  times: List<Size> = [
    25_900, 26_000, 27_100, 27_200, 32_300, 32_400, 37_900, 38_100, 38_300, 39_400, 51_000, 51_250,
  ]
  in_the_way = times.map(time => {
    scope = Scope { stage: caspar.pose(time).center, lens, focus }
    if obstacle(caspar, scope, time) is some(:passing(swimmer)) { swimmer.name } else { "-" }
  })

  expect in_the_way.join(" ") == "- Marina Marina - - Otto Otto - Ruby - Otto Ruby"
}

test "a frame is cut from where the creature is drawn" {
  frame = frame_of(mabel, sight(70, nudge: 40))
  expect frame.pixels.size == 280 * 280
  expect frame.pixels[0] == 220 * 720 + 170
}

// The proof takes a frame's corner as it's given, so this checks that it's one place on the slide.
test "wherever the stage is, a frame fits in the picture and starts at the same spot on the slide" {
  (creature, lens) = (each(creatures), each(Lens.all))
  (center, width) = (creature.pose(0).center, frame_width(creature, lens))
  var starts = List<Point>()
  for step in 0..400 {
    // This goes out to the edge of the field, and a little past it, in eight directions.
    pixels = (361.0 - F64(width) / 2.0) * (1.0 - (F64(step) / 400.0).powi(3))
    stage = center + Point.toward(F64(step) * math.pi / 4.0) * lens.microns(pixels)
    scope = Scope { stage, lens, focus: 70 }
    if obstacle(creature, scope, 0) == :out_of_view { continue }
    (left, top) = corner_of(creature, Sight { picture: Picture.from_pixels([], 0), scope, time: 0 })
    expect 0 <= left <= 720 - width and 0 <= top <= 720 - width
    starts.push(scope.to_slide(Point(F64(left), F64(top))))
  }

  expect starts.size > 250 and starts.all(start => start == starts[0])
  expect (starts[0] + F64(creature.reach())).distance_to(center) < lens.microns(0.71)
}

test "a portrait is what a search through all the pictures would give" (seed: u32) {
  set_time_limit(120s)
  var rng = random.new(seed)

  // At 5× her frame is 70 pixels wide and starts at 325. Sliding by 16 microns moves it by 5.
  var sights = List<Sight>(), squares = List<List<u32>>()
  for step in 0..4 {
    noise = List.filled_by(720 * 720, _ => u32(rng.below(1 << 32)))
    seen = sight(40 + 10 * step, lens: :scanning, nudge: 16.0 * F64(step))
    sights.push(Sight { ..seen, picture: Picture.from_pixels(noise, 720) })
    squares.push(
      List.filled_by(4900, at => noise[(325 + at / 70) * 720 + 325 - 5 * step + at % 70])
    )
  }

  var sitting = Sitting.begin(mabel, sights[0]) else panic("Mabel is ready")
  for seen in sights[1..] { sitting.capture(seen) }

  scores = squares.map(square => sharpness_of(Picture.from_pixels(square, 70)))
  (portrait, depth_map) = (sitting.portrait().pixels(), sitting.depth_map())
  expect portrait.size == 4900
  for at, pixel in portrait {
    best = [0, 1, 2, 3].min_by(step => -scores[step][at]) else panic("there are four")
    expect pixel == squares[best][at] and depth_map.bytes[4 * at] == 40 + 10 * best
  }
}

test "a sweep can stop at every focus there is, in both directions" {
  set_time_limit(120s)
  var sitting = begun_at(70, lens: :scanning), seen = sight(0, lens: :scanning)
  for step in 0..=280 {
    seen.scope.focus = (140 - step).abs()
    sitting.capture(seen)
  }

  expect sitting.stack.depths.sorted().map(depth => Int(depth)) == List.filled_by(95, at => 23 + at)
}

test "depths that the knob jumped over aren't counted" {
  var sitting = begun_at(32)
  sitting.capture(sight(108))
  expect sitting.stack.depths == [32, 108]
  expect sitting.seen_layers() == [Layer { top: 32, bottom: 35 }, Layer { top: 105, bottom: 108 }]
  expect sitting.percent_sharp() == 10  // That's 8 of 77 depths.
}

test "a frame that wouldn't line up, or adds nothing, is left out" {
  var sitting = begun_at(70)
  sitting.capture(sight(70))
  sitting.capture(sight(71, lens: :high))
  sitting.capture(sight(72, time: 18_000))
  sitting.capture(sight(73, time: 25_000))  // She's resting again, but somewhere else.
  sitting.capture(sight(74, nudge: 300))
  sitting.capture(sight(75, time: 17_000, nudge: 30))
  expect sitting.stack.depths == [70, 75]
}

test "a portrait is complete only when the last micron has been seen" {
  var sitting = begun_at(41, lens: :scanning)
  for focus in [60, 79, 98] { sitting.capture(sight(focus, lens: :scanning)) }
  expect sitting.percent_sharp() == 98
  sitting.capture(sight(99, lens: :scanning))
  expect sitting.percent_sharp() == 100
}

// A dark picture with one bright speck.
fn speck_at(x: Int, y: Int, focus: Depth) -> Sight {
  pixels = List.filled_by(720 * 720, at => if at == y * 720 + x { u32(255) } else { 0 })
  Sight { ..sight(focus), picture: Picture.from_pixels(pixels, 720) }
}

test "the depth map says at which focus each part of the portrait was sharp" {
  var sitting = Sitting.begin(mabel, speck_at(300, 350, 40)) else panic("Mabel is ready")
  sitting.capture(speck_at(400, 330, 90))

  // The portrait is 280 pixels wide, and starts 220 from the picture's top and left.
  specks = [130 * 280 + 80, 110 * 280 + 180]
  expect specks.map(at => sitting.portrait().bytes[4 * at]) == [255, 255]
  expect specks.map(at => sitting.depth_map().bytes[4 * at]) == [40, 90]
}
