// Filing portraits, and using the notebook's cards. A card's `position` counts from 1, which is the
// newest.
import codec
import test_tabs { BrowserTab, TestFile, becomes_true, css, wait }
import ./messages { measurements_warning, take_news, warnings }
import ./microscope { frame, open_paused, pick_lens, rough_sweep, sweep }
import ./png_reader { read_png }
import ./portrait { drag_on_portrait, lay_line, rows }
import ../../rules/picture { Picture }
import ../../rules/point { Point }

// Mabel's cards at 20×, as `cards` gives them.
pub const finished_card = "Mabel 20× · 11 frames · 100% sharp"
pub const rough_card = "Mabel 20× · 2 frames · 18% sharp"

// Files an unfinished portrait of the chosen creature, and leaves its message showing.
pub fn keep_sweep(tab: BrowserTab, depths: [Int]) {
  sweep(tab, depths)
  tab.click("Keep as it is")
}

// Files a rough one, after any change of lens, and dismisses every message.
pub fn file_rough(tab: BrowserTab, lens: Str? = none) {
  if lens is some(label) { pick_lens(tab, label) }
  keep_sweep(tab, rough_sweep)
  _ = take_news(tab)
}

// Files one, and opens it as soon as it has a card.
pub fn file_and_open(tab: BrowserTab, depths: [Int] = rough_sweep) {
  count = tab.count(css(".entry"))
  keep_sweep(tab, depths)
  _ = captions(tab, count + 1)
  open_card(tab, 1)
}

// A paused microscope, with a rough portrait of Mabel at 20× open.
pub fn open_fresh_mabel() -> BrowserTab {
  tab = open_paused()
  file_and_open(tab)
  tab
}

// The same, but she's saved with A, and then storage is too full for B and C.
pub fn open_with_unsaved_lines() -> BrowserTab {
  tab = open_fresh_mabel()
  lay_line(tab, 10)
  expect warnings(tab) == []
  tab.set_storage_full(true)
  for microns in [20.0, 30.0] { lay_line(tab, microns) }
  expect warnings(tab) == [measurements_warning] and rows(tab) == ["A 10 µm", "B 20 µm", "C 30 µm"]
  tab
}

// Lays a line of 50 microns on the newest portrait, and closes it again.
pub fn measure_newest(tab: BrowserTab) {
  open_card(tab, 1)
  drag_on_portrait(tab, Point(0, 0), Point(30, 40))
  tab.click("Close")
}

pub fn open_card(tab: BrowserTab, position: Int) {
  tab.click(css(".entries li:nth-child({position}) .entry"))
  wait_for_plate(tab)
}

// The open portrait is drawn a moment after it's opened, or another look is picked.
pub fn wait_for_plate(tab: BrowserTab) {
  expect becomes_true(10s, () => tab.color_at(css("#plate"), 5, 5).a == 255)
}

pub fn tear_out(tab: BrowserTab, position: Int) {
  open_card(tab, position)
  tab.click("Tear out")
}

// Lets any save end, and returns each card's name and summary.
pub fn cards(tab: BrowserTab) -> List<Text> {
  wait(1s)
  tab.texts(css(".entry strong, .entry em + small")).chunks(2).map(card => card.join(" "))
}

// The tab is left paused.
pub fn cards_after_reload(tab: BrowserTab) -> List<Text> {
  tab.reload()
  wait(2 * frame)
  tab.click("Pause")
  cards(tab)
}

// That portrait is left open.
pub fn rows_after_reload(tab: BrowserTab, position: Int = 1) -> List<Text> {
  tab.reload()
  wait(1s)
  open_card(tab, position)
  rows(tab)
}

// Waits until the notebook has this many portraits, and returns the whole of their captions.
pub fn captions(tab: BrowserTab, count: Int) -> List<Text> {
  expect becomes_true(10s, () => tab.count(css(".entry")) == count)
  tab.texts(css(".entry"))
}

// Waits in the same way, and returns the picture of the newest.
pub fn newest_photo(tab: BrowserTab, count: Int) -> Picture {
  _ = captions(tab, count)
  address = tab.attribute(css(".entries li:first-child img"), "src") else ""
  encoded = address.strip_prefix("data:image/png;base64,") else panic("it has a PNG")
  read_png(codec.from_base64(encoded) else panic("that's in base64"))
}

// Presses a button, and returns the file that it gives.
pub fn download(tab: BrowserTab, button: Str) -> TestFile {
  count = tab.downloads().size
  tab.click(button)
  expect becomes_true(10s, () => tab.downloads().size > count)
  tab.downloads()[count]
}
