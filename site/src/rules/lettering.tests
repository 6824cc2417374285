import math { tau }
import random
import ../tests/helpers/plate_reader { plate_pixel }

fn letter_spots(strokes: [Stroke]) -> List<Point> {
  place_letters(strokes).map(placement => placement.spot)
}

fn letters_are_legible(strokes: [Stroke]) -> Bool {
  spots = letter_spots(strokes)
  spots.all(spot => {
    (spot - 360.0).length() < 305.0 and spots.count(other => other.distance_to(spot) < 32.0) == 1
  })
}

test "eight lines on top of one another have their letters apart, and on the picture" {
  // The line points in one of 16 directions, and ends at the middle or at the rim.
  along = Point.toward(F64(each(0..16)) * 0.3927)
  (from, length) = (each(Point(360, 360), Point(680, 360)), each(8.0, 40.0, 140.0))
  to = (from + along * length - 360.0).limited_to(320) + 360.0
  if from.distance_to(to) < 6.0 { return }  // No line that short is kept.
  expect letters_are_legible(List.filled(8, Stroke { from, to }))
}

test "a letter is beside its own line, and keeps off another" {
  level = Stroke { from: Point(100, 360), to: Point(620, 360) }
  upright = Stroke { from: Point(360, 200), to: Point(360, 520) }
  for index, spot in letter_spots([level, upright]) {
    expect [level, upright][index].distance_to(spot).is_near(24.0, 0.01)
    expect [upright, level][index].distance_to(spot) > 50.0
  }
}

// A line on Mabel's portrait, from its ends in microns.
pub fn on_mabel(from: Point, to: Point) -> Stroke {
  Stroke { from: plate_pixel(from), to: plate_pixel(to) }
}

// Two pairs of level lines, one of them 2 microns apart and the other 14.
pub const close_pairs: List<(Point, Point)> = [
  (Point(-95, 0), Point(95, 0)),
  (Point(-20, -2), Point(20, -2)),
  (Point(-60, 50), Point(60, 50)),
  (Point(-30, 36), Point(30, 36)),
]

// This is worked out in another way than `Stroke.distance_to`, so as to share no slip with it.
fn gap(point: Point, stroke: Stroke) -> F64 {
  (one, other) = (point.distance_to(stroke.from), point.distance_to(stroke.to))
  length = stroke.from.distance_to(stroke.to)
  if (one * one - other * other).abs() >= length * length { return min(one, other) }
  (a, b) = (stroke.from - point, stroke.to - point)
  (a.x * b.y - a.y * b.x).abs() / length
}

fn is_nearest(point: Point, own: Int, strokes: [Stroke], by: F64 = 1e-6) -> Bool {
  for index, other in strokes {
    if index != own and gap(point, other) < gap(point, strokes[own]) + by { return false }
  }

  true
}

// The letters that a reader could give to another line.
fn strays(strokes: [Stroke]) -> List<Int> {
  spots = letter_spots(strokes)
  List
    .filled_by(strokes.size, index => index)
    .filter(own => not is_nearest(spots[own], own, strokes))
}

test "lines that lie close together keep their own letters, in any order and direction" {
  (is_backward, is_leftward) = (each(false, true), each(false, true))
  strokes = (if is_backward { close_pairs.reversed() } else { close_pairs }).map(
    ((left, right)) => if is_leftward { on_mabel(right, left) } else { on_mabel(left, right) }
  )

  expect strays(strokes) == [] and letters_are_legible(strokes)
}

fn level(y: F64, from: F64 = -95.0, to: F64 = 95.0) -> Stroke {
  on_mabel(Point(from, y), Point(to, y))
}

test "a line between two close ones has its letter past an end, or tight against it" {
  strokes = each(
    [level(-2), level(0, from: -80, to: 100), level(2)],
    [level(-14), level(0, from: -20, to: 20), level(14)],
  )

  expect strays(strokes) == [] and letters_are_legible(strokes)
}

test "a letter leaves a later one the only room that it has" {
  // The short line's room is all in one strip, just where the first line's letter would like to be.
  strokes = [level(0), level(-22, from: -2, to: 2), level(-23), level(1)]
  expect strays(strokes) == [] and letters_are_legible(strokes)
}

test "a letter that finds no room, but is moved in from the rim to its line, has no pointer" {
  strokes = [
    Stroke { from: Point(354, 57), to: Point(332, 42) },
    Stroke { from: Point(379, 42), to: Point(355, 156) },
    Stroke { from: Point(361, 98), to: Point(281, 51) },
  ]

  expect spots_beside(strokes).has(none) and strays(strokes) == []
  expect place_letters(strokes).all(placement => placement.pointer_tip is none)
}

// Two to eight lines, most of which lie along an earlier one or cross it. Some end at the rim.
fn tangle(seed: u32) -> List<Stroke> {
  var rng = random.new(seed), strokes = List<Stroke>()
  count = 2 + rng.below(7)
  while strokes.size < count {
    var center = Point.toward(rng.float() * tau) * (rng.float() * 320.0), angle = rng.float() * tau
    if not strokes.is_empty() and rng.below(5) > 0 {
      near = strokes[rng.below(strokes.size)]
      aside = Point.toward(rng.float() * tau) * (rng.float() * 50.0)
      center = near.from + (near.to - near.from) * rng.float() + aside - 360.0
      if rng.below(3) > 0 { angle = (near.to - near.from).angle() }
    }

    half = Point.toward(angle) * (4.0 + rng.float().powi(2) * 300.0)
    (from, to) = ((center - half).limited_to(320), (center + half).limited_to(320))
    if from.distance_to(to) >= 7.0 { strokes.push(Stroke { from: from + 360.0, to: to + 360.0 }) }
  }

  strokes
}

// Searches the whole picture for a place beside a line where its letter would fit, with a few
// pixels to spare, and be nearer to that line than to any other.
fn room_for(own: Int, strokes: [Stroke], spots: [Point]) -> Point? {
  for at in 0..360 * 360 {
    point = Point(F64(at % 360), F64(at / 360)) * 2.0
    if not (17.0 <= gap(point, strokes[own]) <= 24.0) { continue }
    has_room = List
      .filled_by(16, turn => point + Point.toward(F64(turn) * tau / 16.0) * 5.0)
      .all(
        near => (near - 360.0).length() <= 304.0
          and is_nearest(near, own, strokes, by: 1.0)
          and every index, spot in spots { index == own or spot.distance_to(near) >= 32.0 }
      )

    if has_room { return point }
  }

  none
}

test "however lines are laid, a letter is nearest to its own unless there's no room" (seed: u32) {
  set_time_limit(120s)
  strokes = tangle(seed)
  expect letters_are_legible(strokes)
  for own in strays(strokes) { expect room_for(own, strokes, letter_spots(strokes)) == none }
}

test "a letter has a pointer to its own line, or else is plainly beside it" (seed: u32) {
  set_time_limit(120s)
  strokes = tangle(seed)
  for own, placement in place_letters(strokes) {
    if placement.pointer_tip is some(tip) {
      expect gap(tip, strokes[own]) < 0.001
    } else {
      expect gap(placement.spot, strokes[own]) < 25.001 and is_nearest(placement.spot, own, strokes)
    }
  }
}
