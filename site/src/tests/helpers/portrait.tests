// Measuring an open portrait. A place on it is in microns from the middle of its picture, which is
// Mabel's unless it's given another `width`.
import test_tabs { BrowserTab, css }
import ./plate_reader { mabel_width, plate_pixel, plate_zoom, shown_at }
import ../../rules/point { Point }

pub const sheet = css("dialog .sheet")

// Each of its rows, as the letter and the length.
pub fn rows(tab: BrowserTab) -> List<Text> { tab.texts(css(".measurement .reading")) }

// Where a place is, in the screen's pixels from the plate's corner.
pub fn on_screen(tab: BrowserTab, place: Point, width: F64 = mabel_width) -> Point {
  plate_pixel(place, width: width) * plate_zoom(tab)
}

pub fn point_on_portrait(tab: BrowserTab, place: Point, width: F64 = mabel_width) {
  shown = on_screen(tab, place, width: width)
  tab.point_at(sheet, shown.x, shown.y)
}

pub fn drag_on_portrait(tab: BrowserTab, from: Point, to: Point, width: F64 = mabel_width) {
  point_on_portrait(tab, from, width: width)
  tab.pointer_down()
  point_on_portrait(tab, to, width: width)
  tab.pointer_up()
}

// Puts a finger down and slides it, but doesn't lift it.
pub fn slide_finger_on_portrait(tab: BrowserTab, from: Point, to: Point, finger: Int = 1) {
  (start, end) = (on_screen(tab, from), on_screen(tab, to))
  tab.finger_down(sheet, start.x, start.y, finger: finger)
  tab.finger_move(sheet, end.x, end.y, finger: finger)
}

// Lays a line from the middle to the right.
pub fn lay_line(tab: BrowserTab, microns: F64) {
  drag_on_portrait(tab, Point(0, 0), Point(microns, 0))
}

// Gives Mabel a labeled line of 190 microns, and a bare one of 50.
pub fn measure_colony(tab: BrowserTab) {
  drag_on_portrait(tab, Point(-95, 0), Point(95, 0))
  drag_on_portrait(tab, Point(0, 0), Point(30, 40))
  tab.type("Label for A", "whole colony")
}

// Whether the white of a line is at this place.
pub fn has_line_at(tab: BrowserTab, place: Point) -> Bool {
  tab.count(css("#lines")) == 1 and shown_at(tab, :lines, plate_pixel(place)).b > 240
}
