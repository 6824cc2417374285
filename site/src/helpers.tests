import codec
import test_tabs { BrowserTab, TestFile, becomes_true, css, open_blank_tab, wait }
import ./tests/helpers/png_reader { read_png }
import ./rules/picture { Picture }

pub const eyepiece = css("#eyepiece")
pub const frame = 250ms

// Opens the page at a low frame rate, since a test has to render every frame that it waits for.
pub fn open_microscope() -> BrowserTab {
  tab = open_blank_tab()
  tab.set_frame_rate(4)
  tab.visit("/")
  wait(2 * frame)
  tab
}

pub fn open_paused() -> BrowserTab {
  tab = open_microscope()
  tab.click("Pause")
  tab
}

// How many of the screen's pixels one of the eyepiece's 720 takes up.
pub fn zoom(tab: BrowserTab) -> F64 { tab.bounding_box(eyepiece).width / 720.0 }

pub fn point_at(tab: BrowserTab, x: F64, y: F64) {
  tab.point_at(eyepiece, x * zoom(tab), y * zoom(tab))
}

pub fn drag(tab: BrowserTab, from: (F64, F64), to: (F64, F64)) {
  point_at(tab, from.0, from.1)
  tab.pointer_down()
  point_at(tab, to.0, to.1)
  tab.pointer_up()
  wait(frame)
}

pub fn click_at(tab: BrowserTab, x: F64, y: F64) { drag(tab, (x, y), (x, y)) }

pub fn text_of(tab: BrowserTab, selector: Str) -> Text { tab.texts(css(selector)).join(" | ") }

pub fn on_map(tab: BrowserTab, selector: Str) -> (Int, Int) {
  [x, y] = ["cx", "cy"].map(
    name => tab.attribute(css(selector), name)?.to_int() else panic("it's a circle")
  ) else panic("there are two")
  (x, y)
}

// Goes round the tour to this creature, which takes no time by the drop's clock.
pub fn choose(tab: BrowserTab, name: Str) {
  for _ in 0..27 {
    if text_of(tab, ".easel h2") == name { return }
    tab.click("Next creature")
  }

  panic("the tour never came to {name}")
}

pub fn wait_for_a_rest_in_clear_water(tab: BrowserTab) {
  expect becomes_true(20s, () => {
    text_of(tab, ".activity").starts_with("resting ")
      and not tab.has_text(css(".advice"), "is swimming past")
  })
}

// Mabel, who starts in the middle, is the only green thing near it.
pub fn is_green_at(tab: BrowserTab, x: F64, y: F64) -> Bool {
  color = tab.color_at(eyepiece, x * zoom(tab), y * zoom(tab))
  color.g > 60 and color.g > color.b + 15
}

// Stops at each of these depths for long enough that the eyepiece shows it.
pub fn focus_on(tab: BrowserTab, depths: [Int]) {
  for depth in depths {
    tab.type("Focus", "{depth}")
    wait(frame)
  }
}

// Mabel starts from 32 to 108 microns deep, and the 20× lens is sharp to within 3.
pub const full_sweep = [35, 42, 49, 56, 63, 70, 77, 84, 91, 98, 105]

// Waits until the notebook has this many portraits, and returns their captions.
pub fn captions(tab: BrowserTab, count: Int) -> List<Text> {
  expect becomes_true(10s, () => tab.count(css(".entry")) == count)
  tab.texts(css(".entry"))
}

// Waits in the same way, and returns the picture of the newest.
pub fn newest_photo(tab: BrowserTab, count: Int) -> Picture {
  _ = captions(tab, count)
  address = tab.attribute(css(".entries li:first-child img"), "src") else ""
  encoded = address.strip_prefix("data:image/png;base64,") else panic("it has a PNG")
  read_png(codec.from_base64(encoded) else panic("that's in base64"))
}

// Reads the toasts that have come, and dismisses them.
pub fn take_news(tab: BrowserTab) -> List<Text> {
  wait(1s)
  news = tab.texts(css(".toast")).map(text => text.replace(" ×", ""))
  for _ in news { tab.click(css(".toast:first-child button", text: "×")) }
  news
}

// Files the chosen creature from two frames, so that the notebook has this many, and opens it.
pub fn file_and_open(tab: BrowserTab, count: Int = 1) {
  focus_on(tab, [70, 90])
  tab.click("Keep as it is")
  _ = captions(tab, count)
  open_card(tab, 1)
}

// `place` counts from 1, which is the newest.
pub fn open_card(tab: BrowserTab, place: Int) {
  tab.click(css(".entries li:nth-child({place}) .entry"))
  expect becomes_true(10s, () => tab.color_at(css("#plate"), 5, 5).a == 255)
}

// A paused microscope, with a portrait of Mabel at 20× open.
pub fn open_fresh_mabel() -> BrowserTab {
  tab = open_microscope()
  tab.click("Pause")
  file_and_open(tab)
  tab
}

// Each of the open portrait's rows, as its letter and its length.
pub fn rows(tab: BrowserTab) -> List<Text> { tab.texts(css(".measurement .reading")) }

// Where a place on the open portrait is, in the screen's pixels from the plate's corner. Places are
// in microns from the middle of a picture that's `width` across, which takes up 640 of the plate's
// 720 pixels.
pub fn on_screen(tab: BrowserTab, place: (F64, F64), width: F64 = 224.0) -> (F64, F64) {
  scale = tab.bounding_box(css("#plate")).width / 720.0
  ((360.0 + place.0 * 640.0 / width) * scale, (360.0 + place.1 * 640.0 / width) * scale)
}

pub fn point_to(tab: BrowserTab, place: (F64, F64), width: F64 = 224.0) {
  (x, y) = on_screen(tab, place, width: width)
  tab.point_at(css("dialog .sheet"), x, y)
}

pub fn drag_between(tab: BrowserTab, from: (F64, F64), to: (F64, F64), width: F64 = 224.0) {
  point_to(tab, from, width: width)
  tab.pointer_down()
  point_to(tab, to, width: width)
  tab.pointer_up()
}

// Whether the white of a line is at this place on Mabel's portrait.
pub fn has_line_at(tab: BrowserTab, place: (F64, F64)) -> Bool {
  (x, y) = on_screen(tab, place)
  tab.count(css("#lines")) == 1 and tab.color_at(css("#lines"), x, y).b > 240
}

// Presses a button, and returns the file that it gives.
pub fn download(tab: BrowserTab, button: Str) -> TestFile {
  count = tab.downloads().size
  tab.click(button)
  expect becomes_true(10s, () => tab.downloads().size > count)
  tab.downloads()[count]
}

// Gives the open portrait of Mabel a labeled line of 190 microns, and a bare one of 50.
pub fn measure_colony(tab: BrowserTab) {
  drag_between(tab, (-95, 0), (95, 0))
  drag_between(tab, (0, 0), (30, 40))
  tab.type("Label for A", "whole colony")
}
