// The lines and the key on a downloaded plate, which is 720 pixels wide.
import test_tabs { BrowserTab, TestColor, css }
import ./helpers {
  download, drag_between, focus_on, full_sweep, has_line_at, measure_colony, on_screen, open_card,
  open_fresh_mabel, open_microscope, rows,
}
import ./png_reader { read_png }
import ./rules/point { Point }

with test_tabs

const white: u32 = 0xff_ff_ff_ff
const ink: u32 = 0xff_18_26_2c
const gold: u32 = 0xff_3f_b9_f3

fn download_plate(tab: BrowserTab) -> List<u32> {
  read_png(download(tab, "Download").body).pixels()
}

// The first and last columns that have ink, for each line of writing below the plate's 820 rows.
fn key_spans(plate: [u32]) -> List<(Int, Int)> {
  var spans = List<(Int, Int)>(), is_in_line = false
  for row in plate[820 * 720..].chunks(720) {
    left = row.find_where(pixel => pixel & 0xff < 200)
    right = row.find_last_where(pixel => pixel & 0xff < 200)
    if left is some(first) and right is some(last) {
      (low, high) = if is_in_line { spans.pop() else panic("it has begun") } else { (first, last) }
      spans.push((min(low, first), max(high, last)))
    }

    is_in_line = left is not none
  }

  expect not is_in_line  // The last line isn't cut off.
  spans
}

test "a download has the lines at the bar's scale, and a key, over the plate that it had before" {
  set_time_limit(5m)
  tab = open_fresh_mabel()
  tab.click(each("Portrait", "Depth"))
  plain = download_plate(tab)
  measure_colony(tab)
  measured = download_plate(tab)

  // Five pixels below A, the only white that's far from the middle is in the ticks at its ends.
  ticks = measured[365 * 720..366 * 720]
  (left, right) = (ticks.find(white) else 0, ticks.find_last_where(pixel => pixel == white) else 0)
  bar = measured[662 * 720 + 500..663 * 720].sum(pixel => (242.0 - F64(pixel & 0xff)) / 198.0)
  expect F64(right - left - 1).is_near(9.5 * bar, 1.0) and left + right == 719

  // B ends at (30, 40). A line has a dark edge, and a letter has both white and dark. A's is a
  // quarter of the way along, since B begins at its middle.
  expect measured[474 * 720 + 445] == white and measured[357 * 720 + 200] == ink
  letter = List.filled_by(32 * 32, at => measured[(320 + at / 32) * 720 + 208 + at % 32])
  expect letter.count(pixel => pixel == white) > 50 and letter.count(pixel => pixel == ink) > 50

  // Away from the lines and their letters, no pixel has changed.
  for at, pixel in plain {
    if not (315 < at / 720 < 490 and 80 < at % 720 < 640) { expect measured[at] == pixel }
  }

  // No test reads the letters. Fonts differ, but "A: whole colony, 190 µm" is much the longer.
  [(_, a_end), (_, b_end)] = key_spans(measured) else panic("the key has two lines")
  expect 190 < a_end - 40 < 330 and 70 < b_end - 40 < 130
}

test "a short line has gold dots in place of ticks, on the page and in a download" {
  set_time_limit(5m)

  // With ticks, the level one would be an H, and the upright one an I.
  (along, microns) = each((Point(1, 0), 4.0), (Point(0, 1), 7.0))
  tab = open_microscope()
  tab.click("Pause")
  focus_on(tab, full_sweep)
  open_card(tab, 1)
  (from, aside) = (Point(20, -60), Point(along.y, along.x))
  to = from + along * microns
  drag_between(tab, (from.x, from.y), (to.x, to.y))
  expect rows(tab) == ["A {microns.to_fixed(0)} µm"]
  plate = download_plate(tab)

  for step in 0..=4 {
    place = from + (to - from) * (F64(step) / 4.0)
    expect has_line_at(tab, (place.x, place.y)) and downloaded_at(plate, place) == white
  }

  // A tick would be white at both of these distances from an end.
  for end in [from, to] {
    for side in [aside, aside * -1.0] {
      (near, far) = (end + side * 1.15, end + side * 2.1)
      expect shown_at(tab, near) == TestColor { r: 243, g: 185, b: 63, a: 255 }
      expect downloaded_at(plate, near) == gold
      expect shown_at(tab, far).b < 100 and (downloaded_at(plate, far) >> 16) & 0xff < 100
    }
  }
}

// Places are in microns from the middle of Mabel's picture.
fn shown_at(tab: BrowserTab, place: Point) -> TestColor {
  (x, y) = on_screen(tab, (place.x, place.y))
  tab.color_at(css("#lines"), x, y)
}

fn downloaded_at(plate: [u32], place: Point) -> u32 {
  pixel = place * (640.0 / 224.0) + 360.0
  plate[pixel.y.floor().to_int_clamped() * 720 + pixel.x.floor().to_int_clamped()]
}

test "a download has no handles, is the same from 3D, and is as before if the lines are off or gone" {
  set_time_limit(5m)
  tab = open_fresh_mabel()
  plain = download(tab, "Download").body
  measure_colony(tab)
  measured = download(tab, "Download").body
  expect measured != plain and plain.be32(20) == 820
  for control in ["Adjust A", "3D"] {
    tab.click(control)
    expect download(tab, "Download").body == measured
  }

  for control in ["Show measurements", "Portrait"] {
    tab.click(control)
    expect download(tab, "Download").body == plain
  }

  for control in ["Show measurements", "Remove A", "Remove B"] { tab.click(control) }
  expect download(tab, "Download").body == plain
}

test "the key shows all eight of its lines whole, however wide their labels are" {
  set_time_limit(5m)
  tab = open_fresh_mabel()
  for index, letter in "A B C D E F G H".words().list() {
    end = Point.toward(0.39 * F64(index)) * 100.0
    drag_between(tab, (-end.x, -end.y), (end.x, end.y))
    tab.type("Label for {letter}", "W".repeat(25))
    expect tab.value("Label for {letter}") == "W".repeat(24)
  }

  tab.type("Label for H", "—W‱".repeat(8))
  spans = key_spans(download_plate(tab))
  expect spans.size == 8 and spans.all(((left, right)) => left >= 38 and 560 < right <= 682)
}
