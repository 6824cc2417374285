// The lines and the key on a downloaded plate.
import random
import test_tabs { BrowserTab }
import ../helpers/microscope { focus_on, full_sweep, open_paused }
import ../helpers/notebook { download, open_card, open_fresh_mabel }
import ../helpers/plate_reader {
  Plate, download_plate, gold, ink, paper, pixels_in, plate_height, plate_pixel, shown_at, white,
}
import ../helpers/portrait { drag_on_portrait, has_line_at, measure_colony, rows }
import ../../rules/point { Point }

with test_tabs

// The first and last columns that have ink, for each line of writing below the plate.
fn key_spans(plate: Plate) -> List<(Int, Int)> {
  var spans = List<(Int, Int)>(), is_in_line = false
  for y in plate_height..plate.height() {
    row = plate.row(y)
    left = row.find_where(color => color.r < 200)
    right = row.find_last_where(color => color.r < 200)
    if left is some(first) and right is some(last) {
      (low, high) = if is_in_line { spans.pop() else panic("it has begun") } else { (first, last) }
      spans.push((min(low, first), max(high, last)))
    }

    is_in_line = left is not none
  }

  expect not is_in_line  // The last line isn't cut off.
  spans
}

test "a download has the lines at the bar's scale, and a key, over the plate that it had before" {
  set_time_limit(5m)
  tab = open_fresh_mabel()
  tab.click(each("Portrait", "Depth"))
  plain = download_plate(tab)
  measure_colony(tab)
  measured = download_plate(tab)

  // Five pixels below A, the only white that's far from the middle is in the ticks at its ends.
  ticks = measured.row(365)
  (left, right) = (ticks.find(white) else 0, ticks.find_last_where(color => color == white) else 0)
  expect F64(right - left - 1).is_near(9.5 * measured.bar_length(), 1.0) and left + right == 719

  // B ends at (30, 40). A line has a dark edge, and a letter has both white and dark. A's is a
  // quarter of the way along, since B begins at its middle.
  expect measured.at(Point(445, 474)) == white and measured.at(Point(200, 357)) == ink
  letter = measured.area(Point(208, 320), 32, 32)
  expect letter.count(color => color == white) > 50 and letter.count(color => color == ink) > 50

  // Away from the lines and their letters, no pixel has changed.
  for pixel in pixels_in(Point(0, 0), 720, plain.height()) {
    if 315.0 < pixel.y < 490.0 and 80.0 < pixel.x < 640.0 { continue }
    expect measured.at(pixel) == plain.at(pixel)
  }

  // No test reads the letters. Fonts differ, but "A: whole colony, 190 µm" is much the longer.
  [(_, a_end), (_, b_end)] = key_spans(measured) else panic("the key has two lines")
  expect 190 < a_end - 40 < 330 and 70 < b_end - 40 < 130
}

test "a short line has gold dots in place of ticks, on the page and in a download" {
  set_time_limit(5m)

  // With ticks, the level one would be an H, and the upright one an I.
  (along, microns) = each((Point(1, 0), 4.0), (Point(0, 1), 7.0))
  tab = open_paused()
  focus_on(tab, full_sweep)
  open_card(tab, 1)
  (from, aside) = (Point(20, -60), Point(along.y, along.x))
  to = from + along * microns
  drag_on_portrait(tab, from, to)
  expect rows(tab) == ["A {microns.to_fixed(0)} µm"]
  plate = download_plate(tab)

  for step in 0..=4 {
    place = from + (to - from) * (F64(step) / 4.0)
    expect has_line_at(tab, place) and plate.at(plate_pixel(place)) == white
  }

  // A tick would be white at both of these distances from an end.
  for end in [from, to] {
    for side in [aside, aside * -1.0] {
      (near, far) = (plate_pixel(end + side * 1.15), plate_pixel(end + side * 2.1))
      expect shown_at(tab, :lines, near) == gold and plate.at(near) == gold
      expect shown_at(tab, :lines, far).b < 100 and plate.at(far).b < 100
    }
  }
}

test "a download has no handles, is the same from 3D, and is as before if the lines are off or gone" {
  set_time_limit(5m)
  tab = open_fresh_mabel()
  plain = download(tab, "Download").body
  measure_colony(tab)
  measured = download(tab, "Download").body
  expect measured != plain and plain.be32(20) == 820
  for control in ["Adjust A", "3D"] {
    tab.click(control)
    expect download(tab, "Download").body == measured
  }

  for control in ["Show measurements", "Portrait"] {
    tab.click(control)
    expect download(tab, "Download").body == plain
  }

  for control in ["Show measurements", "Remove A", "Remove B"] { tab.click(control) }
  expect download(tab, "Download").body == plain
}

test "the key shows all eight of its lines whole, however wide their labels are" {
  set_time_limit(5m)
  tab = open_fresh_mabel()
  for index, letter in "A B C D E F G H".words().list() {
    end = Point.toward(0.39 * F64(index)) * 100.0
    drag_on_portrait(tab, -end, end)
    tab.type("Label for {letter}", "W".repeat(25))
    expect tab.value("Label for {letter}") == "W".repeat(24)
  }

  tab.type("Label for H", "—W‱".repeat(8))
  spans = key_spans(download_plate(tab))
  expect spans.size == 8 and spans.all(((left, right)) => left >= 38 and 560 < right <= 682)
}

// How much ink each pixel of a row of the key has, a column at a time, from its first to its last.
fn key_row(plate: Plate, row: Int) -> List<List<Int>> {
  columns = List.filled_by(720, x => {
    plate.area(Point(F64(x), F64(plate_height + 32 * row)), 1, 32).map(color => paper.r - color.r)
  })

  last = columns.find_last_where(column => column.sum() > 100) else panic("the row has ink")
  columns[40..last + 1].list()
}

// Whether two rows end in the same writing, which may be a fraction of a pixel further along.
fn end_alike(one: [List<Int>], other: [List<Int>], width: Int) -> Bool {
  [(0, 0), (0, 1), (1, 0)].any(((skip, other_skip)) => {
    var differing = 0, total = 0
    for back in 1..width {
      for y, amount in one[one.size - skip - back] {
        differing += (amount - other[other.size - other_skip - back][y]).abs()
        total += amount
      }
    }

    differing < total / 2
  })
}

// No test reads the letters, so each row is compared with one that has a plain label. It has to
// begin with the same letter, end with the same comma and length, and have a label between.
fn garbled_labels(tab: BrowserTab, labelings: [List<Text>]) -> List<Text> {
  bare = download_plate(tab)
  letters = rows(tab).map(row => row[..1])
  for letter in letters { tab.type("Label for {letter}", "x") }
  plain = download_plate(tab)

  var garbled = List<Text>()
  for labels in labelings {
    for row, label in labels { tab.type("Label for {letters[row]}", label) }
    plate = download_plate(tab)
    for row, label in labels {
      (written, unlabeled) = (key_row(plate, row), key_row(bare, row))
      is_right = if label.is_empty() {
        written == unlabeled
      } else {
        written[..20] == unlabeled[..20]
          and written.size > unlabeled.size + 12
          and end_alike(written, key_row(plain, row), unlabeled.size - 16)
      }

      if not is_right { garbled.push(label) }
    }
  }

  garbled
}

test "a label in Hebrew or Arabic, or one that's turned round, leaves its length at the row's end" {
  set_time_limit(5m)
  tab = open_fresh_mabel()
  for (reach, y) in [(95.0, 0.0), (20.0, -2.0), (60.0, 50.0), (30.0, 36.0)] {
    drag_on_portrait(tab, Point(-reach, y), Point(reach, y))
  }

  expect garbled_labels(tab, [["", "2 עיניים", "عين", "\u{202E}abc"]]) == []
  expect tab.value("Label for D") == "\u{202E}abc"
}

// Writing that goes either way, digits, very wide signs, and every mark that steers or ends a run.
const label_parts: List<Text> = [
  "abc", "עין", "عين", "2", "٣", " ", "(", "-", "‱‱‱‱", "\u{200E}", "\u{200F}", "\u{61C}",
  "\u{202A}", "\u{202B}", "\u{202C}", "\u{202D}", "\u{202E}", "\u{2066}", "\u{2067}", "\u{2068}",
  "\u{2069}", "\u{2029}", "\u{1C}",
]

test "whatever a label holds, its row has the letter, the label, a comma and the length, in order" {
  set_time_limit(5m)
  tab = open_fresh_mabel()
  for index in 0..8 {
    end = Point.toward(0.39 * F64(index)) * (2.0 + 13.0 * F64(index))
    drag_on_portrait(tab, -end, end)
  }

  var rng = random.new(1)
  var labels: List<Text> = ["‱".repeat(24), "\u{2069}\u{202E}עין", "a\u{2029}עין"]
  while labels.size < 64 {
    var parts = List.filled_by(1 + rng.below(4), _ => label_parts[rng.below(label_parts.size)])
    parts.insert(rng.below(parts.size + 1), label_parts[rng.below(3)])
    labels.push(parts.join(""))
  }

  expect garbled_labels(tab, labels.chunks(8).map(eight => eight.list())) == []
}
