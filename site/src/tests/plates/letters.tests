// The lines' letters and pointers, as they're drawn. rules/lettering.tests checks where they go.
import test_tabs { BrowserTab, TestColor }
import ../helpers/microscope { focus_on, full_sweep, open_paused }
import ../helpers/notebook { open_card, open_fresh_mabel }
import ../helpers/plate_reader { Plate, download_plate, gold, pixels_in, shown_at, white }
import ../helpers/portrait { drag_on_portrait, rows }
import ../../rules/lettering { close_pairs, on_mabel, place_letters }
import ../../rules/point { Point }

with test_tabs

// The color at one of the plate's pixels, on the page and in a download.
fn colors_at(tab: BrowserTab, plate: Plate, pixel: Point) -> (TestColor, TestColor) {
  (shown_at(tab, :lines, pixel), plate.at(pixel))
}

test "the page and a download have close lines' letters at the spots that were found for them" {
  set_time_limit(5m)
  tab = open_paused()
  focus_on(tab, full_sweep)
  open_card(tab, 1)
  for (from, to) in close_pairs { drag_on_portrait(tab, from, to) }
  expect rows(tab) == ["A 190 µm", "B 40 µm", "C 120 µm", "D 60 µm"]
  plate = download_plate(tab)
  for placement in place_letters(close_pairs.map(((from, to)) => on_mabel(from, to))) {
    across =
      pixels_in(placement.spot - Point(8, 0), 17, 1).map(pixel => colors_at(tab, plate, pixel))
    expect across.has((white, white))
  }

  expect not plate.area(Point(0, 0), 720, plate.height()).has(gold)
}

test "a letter with no room stands apart, with a gold pointer to its own line" {
  set_time_limit(5m)
  tab = open_fresh_mabel()
  for (reach, y) in [(60.0, -3.0), (20.0, 0.0), (90.0, 3.0)] {
    drag_on_portrait(tab, Point(-reach, y), Point(reach, y))
  }

  // B's pointer comes down the middle from above, over A, and stops short of C.
  plate = download_plate(tab)
  column = pixels_in(Point(360, 322), 1, 50).map(pixel => colors_at(tab, plate, pixel))
  expect column[..38].all(colors => colors == (gold, gold))
  expect column[46] == (white, white)
}
