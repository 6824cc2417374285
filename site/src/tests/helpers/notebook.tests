// Filing portraits, and reading the notebook's cards and messages. A card's `position` counts from
// 1, which is the newest.
import codec
import test_tabs { BrowserTab, TestFile, becomes_true, css, wait }
import ./microscope { focus_on, open_paused }
import ./png_reader { read_png }
import ../../rules/picture { Picture }

// Files the chosen creature from two frames, so that the notebook has this many, and opens it.
pub fn file_and_open(tab: BrowserTab, count: Int = 1) {
  focus_on(tab, [70, 90])
  tab.click("Keep as it is")
  _ = captions(tab, count)
  open_card(tab, 1)
}

// A paused microscope, with a rough portrait of Mabel at 20× open.
pub fn open_fresh_mabel() -> BrowserTab {
  tab = open_paused()
  file_and_open(tab)
  tab
}

pub fn open_card(tab: BrowserTab, position: Int) {
  tab.click(css(".entries li:nth-child({position}) .entry"))
  expect becomes_true(10s, () => tab.color_at(css("#plate"), 5, 5).a == 255)
}

// Waits until the notebook has this many portraits, and returns their captions.
pub fn captions(tab: BrowserTab, count: Int) -> List<Text> {
  expect becomes_true(10s, () => tab.count(css(".entry")) == count)
  tab.texts(css(".entry"))
}

// Waits in the same way, and returns the picture of the newest.
pub fn newest_photo(tab: BrowserTab, count: Int) -> Picture {
  _ = captions(tab, count)
  address = tab.attribute(css(".entries li:first-child img"), "src") else ""
  encoded = address.strip_prefix("data:image/png;base64,") else panic("it has a PNG")
  read_png(codec.from_base64(encoded) else panic("that's in base64"))
}

// Reads the toasts that have come, and dismisses them.
pub fn take_news(tab: BrowserTab) -> List<Text> {
  wait(1s)
  news = tab.texts(css(".toast")).map(text => text.replace(" ×", ""))
  for _ in news { tab.click(css(".toast:first-child button", text: "×")) }
  news
}

// Presses a button, and returns the file that it gives.
pub fn download(tab: BrowserTab, button: Str) -> TestFile {
  count = tab.downloads().size
  tab.click(button)
  expect becomes_true(10s, () => tab.downloads().size > count)
  tab.downloads()[count]
}
