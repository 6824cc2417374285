// The lines that are laid on one portrait. Places are in microns from the middle of its picture,
// rightward and downward, so they don't depend on the lens or the window.
import json { Json }
import unicode
import ./point { Point }

const shortest_line = 3
const longest_label = 24

pub table Letter | capital: Str {
  a              | "A"
  b              | "B"
  c              | "C"
  d              | "D"
  e              | "E"
  f              | "F"
  g              | "G"
  h              | "H"
}

pub type End = first | second

pub data Line { first: Point, second: Point, label: Text = "" }

pub fn Line.end(self, end: End) -> Point {
  if end == :first { @first } else { @second }
}

pub fn Line.end_nearest(self, place: Point) -> End {
  if place.distance_to(@first) < place.distance_to(@second) { :first } else { :second }
}

// `radius` is the round picture's. An end that's taken outside it stops at the rim.
pub fn Line.with_end(self, end: End, place: Point, radius: F64) -> Line {
  claim result.label == @label
  claim every other: End { other == end or identical(result.end(other), @end(other)) }
  claim if place.length() <= radius { identical(result.end(end), place) }
  claim if is_near_picture(place) and 1.0 <= radius <= 1000.0 and place.length() > radius {
    (
      result.end(end).x * result.end(end).x
        + result.end(end).y * result.end(end).y
        - radius * radius
    ).abs() <= 1e-6
  }

  match end {
    :first => Line { ..self, first: place.limited_to(radius) }
    :second => Line { ..self, second: place.limited_to(radius) }
  }
}

// The length that the row, the download and the table all give.
pub fn Line.microns(self) -> Int {
  // It's within half a micron of the length that Pythagoras gives.
  spec across = @second.x - @first.x
  spec down = @second.y - @first.y
  claim if is_near_picture(@first) and is_near_picture(@second) {
    (F64(result) - (across * across + down * down).sqrt()).abs() <= 0.500_001
  }

  @first.distance_to(@second).round().to_int_clamped()
}

pub spec fn is_near_picture(place: Point) -> Bool {
  place.x.abs() <= 10_000.0 and place.y.abs() <= 10_000.0
}

pub type Laying = laid(Letter) | too_short | too_many

pub type Measurements { pub readonly lines: Map<Letter, Line> = Map() }
  claim every _, line in @lines { line.microns() >= shortest_line }

pub fn Measurements.new() -> Measurements { Measurements {} }

pub Letter is Json
pub Line is Json
pub Measurements is Json

pub fn Measurements.by_letter(self) -> List<(Letter, Line)> {
  claim every letter, line in @lines {
    any listed in result { identical(listed, (letter, line)) }
  }

  claim every listed in result { identical(@lines.get(listed.0), some(listed.1)) }
  claim every at in 1..result.size { Int(result[at - 1].0) < Int(result[at].0) }

  Letter.all.filter_map(letter => (letter, try @lines.get(letter)))
}

pub fn Measurements.lay(edit self, line: Line) -> Laying {
  claim (result == :too_short) == (line.microns() < 3)
  claim if result == :too_many {
    every letter: Letter { (old @lines).has(letter) }
  }

  // It takes the first free letter, and no other line is touched.
  claim if result is :laid(letter) {
    not (old @lines).has(letter)
      and identical(@lines.get(letter), some(line))
      and every other: Letter {
        if Int(other) < Int(letter) { (old @lines).has(other) }
      }
  }

  claim every other: Letter { result == :laid(other) or @keeps(other, old self) }

  if line.microns() < shortest_line { return :too_short }
  letter = Letter.all.first_where(letter => not @lines.has(letter)) else return :too_many
  @lines[letter] = line
  :laid(letter)
}

// A move that would leave the line too short is undone.
pub fn Measurements.move_end(edit self, letter: Letter, end: End, place: Point, radius: F64) {
  claim every other: Letter { other == letter or @keeps(other, old self) }
  claim if (old @lines).get(letter) is some(line)
      and line.with_end(end, place, radius).microns() >= 3 {
    identical(@lines.get(letter), some(line.with_end(end, place, radius)))
  } else {
    @keeps(letter, old self)
  }

  moved = (@lines.get(letter) else return).with_end(end, place, radius)
  if moved.microns() >= shortest_line { @lines[letter] = moved }
}

pub fn Measurements.relabel(edit self, letter: Letter, typed: Str) {
  claim every other: Letter { other == letter or @keeps(other, old self) }
  claim identical(
    @lines.get(letter),
    (old @lines).get(letter).map(line => Line { ..line, label: label_from(typed) }),
  )

  line = @lines.get(letter) else return
  @lines[letter] = Line { ..line, label: label_from(typed) }
}

pub fn Measurements.remove(edit self, letter: Letter) {
  claim not @lines.has(letter)
  claim every other: Letter { other == letter or @keeps(other, old self) }

  _ = @lines.swap_remove(letter)
}

// Whether a letter has just the line that it had, or still has none.
spec fn Measurements.keeps(self, letter: Letter, before: Measurements) -> Bool {
  identical(@lines.get(letter), before.lines.get(letter))
}

// As much of what's typed as a label has room for. Outer spaces stay, since a word may follow them.
pub fn cut_to_fit(typed: Str) -> Text {
  (spaces, rest) = unicode.split_prefix_where(typed, c => unicode.trim("{c}").is_empty())
  spaces + unicode.first_graphemes(rest, longest_label)
}

pub fn label_from(typed: Str) -> Text { unicode.trim(cut_to_fit(typed)) }
