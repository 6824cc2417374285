// Opening the page, and working the microscope. A place in the eyepiece is in its 720 pixels, from
// its top left corner.
import test_tabs { BrowserTab, becomes_true, css, open_blank_tab, wait }
import ../../rules/point { Point }

pub const eyepiece = css("#eyepiece")
pub const frame = 250ms

// Opens the page at a low frame rate, since a test has to render every frame that it waits for.
pub fn open_microscope() -> BrowserTab {
  tab = open_blank_tab()
  tab.set_frame_rate(4)
  tab.visit("/")
  wait(2 * frame)
  tab
}

// `after` lets the drop run for a while first.
pub fn open_paused(after: Duration = 0s) -> BrowserTab {
  tab = open_microscope()
  wait(after)
  tab.click("Pause")
  tab
}

pub fn text_of(tab: BrowserTab, selector: Str) -> Text { tab.texts(css(selector)).join(" | ") }

// How many of the screen's pixels one of the eyepiece's takes up.
pub fn eyepiece_zoom(tab: BrowserTab) -> F64 { tab.bounding_box(eyepiece).width / 720.0 }

pub fn point_in_eyepiece(tab: BrowserTab, place: Point) {
  shown = place * eyepiece_zoom(tab)
  tab.point_at(eyepiece, shown.x, shown.y)
}

pub fn drag_in_eyepiece(tab: BrowserTab, from: Point, to: Point) {
  point_in_eyepiece(tab, from)
  tab.pointer_down()
  point_in_eyepiece(tab, to)
  tab.pointer_up()
  wait(frame)
}

pub fn click_in_eyepiece(tab: BrowserTab, place: Point) { drag_in_eyepiece(tab, place, place) }

// Mabel, who starts in the middle, is the only green thing near it.
pub fn is_green_in_eyepiece(tab: BrowserTab, place: Point) -> Bool {
  shown = place * eyepiece_zoom(tab)
  color = tab.color_at(eyepiece, shown.x, shown.y)
  color.g > 60 and color.g > color.b + 15
}

// Where one of the map's circles is, in whole microns from the drop's middle.
pub fn place_on_map(tab: BrowserTab, selector: Str) -> Point {
  [x, y] = ["cx", "cy"].map(
    name => tab.attribute(css(selector), name)?.to_int() else panic("it's a circle")
  ) else panic("there are two")
  Point(F64(x), F64(y))
}

// Goes round the tour to this creature, which takes no time by the drop's clock.
pub fn choose(tab: BrowserTab, name: Str) {
  for _ in 0..27 {
    if text_of(tab, ".easel h2") == name { return }
    tab.click("Next creature")
  }

  panic("the tour never came to {name}")
}

// Chooses a creature, and waits for the stage to get there.
pub fn slide_to(tab: BrowserTab, name: Str) {
  choose(tab, name)
  wait(2s)
}

// Waits for the eyepiece to show it, since a sweep under the last lens ends only then.
pub fn pick_lens(tab: BrowserTab, lens: Str) {
  tab.click(lens)
  wait(frame)
}

pub fn wait_for_a_rest_in_clear_water(tab: BrowserTab) {
  expect becomes_true(20s, () => {
    text_of(tab, ".activity").starts_with("resting ")
      and not tab.has_text(css(".advice"), "is swimming past")
  })
}

// Stops at each of these depths for long enough that the eyepiece shows it.
pub fn focus_on(tab: BrowserTab, depths: [Int]) {
  for depth in depths {
    tab.type("Focus", "{depth}")
    wait(frame)
  }
}

// Mabel starts from 32 to 108 microns deep, and the 20× lens is sharp to within 3.
pub const full_sweep = [35, 42, 49, 56, 63, 70, 77, 84, 91, 98, 105]

// Two frames, which leave her 18% sharp under that lens.
pub const rough_sweep = [70, 90]

// Begins another portrait if the last has been filed, and focuses on these depths.
pub fn sweep(tab: BrowserTab, depths: [Int]) {
  if tab.is_visible("Take another") { tab.click("Take another") }
  focus_on(tab, depths)
}
