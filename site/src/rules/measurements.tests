import json

fn line_to(x: F64, y: F64) -> Line { Line { first: Point(0, 0), second: Point(x, y) } }

expect line_to(30, 40).microns() == 50 and line_to(-20, 21).microns() == 29
expect line_to(50, 40).microns() == 64 and line_to(7, 8).microns() == 11

test "a line is kept just when it would read 3 microns or more" {
  var measurements = Measurements()
  expect measurements.lay(line_to(0, 0)) == :too_short
  expect measurements.lay(line_to(2.49, 0)) == :too_short
  expect measurements.lay(line_to(2.5, 0)) == :laid(:a)
}

test "an end that's taken outside stops at the nearest point of the rim" {
  line = line_to(0, 0).with_end(:second, Point(90, 120), 112)
  expect line.second.distance_to(Point(67.2, 89.6)) < 1e-9 and line.microns() == 112
}

test "a label has up to 24 characters, not counting its outer spaces" {
  expect label_from("  whole colony \u{a0}") == "whole colony" and label_from("   ") == ""
  expect label_from("W".repeat(23) + " W") == "W".repeat(23)
  expect cut_to_fit(" pink ") == " pink "
  for character in ["W", "🦠", "e\u{301}"] {
    expect label_from("   " + character.repeat(25)) == character.repeat(24)
  }
}

// Places are near enough together for short lines to be common, and the rim is out of their reach.
type Spot = Int where -3 <= it <= 3
type Step = lay(Spot, Spot) | fill | move(Letter, Spot, Spot) | relabel(Letter, u8) | remove(Letter)

// A line from the middle reads 3 or more if it's 2.5 long, whose square is 6.25.
fn is_long_enough(x: Int, y: Int) -> Bool { x * x + y * y > 6 }

test "measurements agree with eight plain slots, and read back as they were saved" (
  steps: List<Step>,
) {
  var measurements = Measurements(), slots = List<(Int, Int, Text)?>.filled(8, none)
  for step in steps {
    match step {
      :lay(x, y) => {
        _ = measurements.lay(line_to(F64(x), F64(y)))
        if is_long_enough(x, y) and slots.find(none) is some(free) { slots[free] = (x, y, "") }
      }
      :fill => {
        for edit slot in slots {
          if slot is none { slot = (9, 0, "") }
        }

        while measurements.lay(line_to(9, 0)) != :too_many {}
      }
      :move(letter, x, y) => {
        measurements.move_end(letter, :second, Point(F64(x), F64(y)), 80)
        if is_long_enough(x, y) and slots[Int(letter)] is some((_, _, label)) {
          slots[Int(letter)] = (x, y, label)
        }
      }
      :relabel(letter, number) => {
        measurements.relabel(letter, " cell {number} ")
        if slots[Int(letter)] is some((x, y, _)) { slots[Int(letter)] = (x, y, "cell {number}") }
      }
      :remove(letter) => {
        measurements.remove(letter)
        slots[Int(letter)] = none
      }
    }

    var expected = List<(Text, Line)>()
    for index, slot in slots {
      (x, y, label) = slot else continue
      expected.push(("ABCDEFGH"[index..index + 1], Line { ..line_to(F64(x), F64(y)), label }))
    }

    expect measurements.by_letter().map(((letter, line)) => ("{letter.capital}", line)) == expected
    expect json.try_decode<Measurements>(json.encode(measurements)) == measurements
  }
}
