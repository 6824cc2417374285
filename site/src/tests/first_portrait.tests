// The example in README.md, step by step. If the page's words change here, change them there too.
import test_tabs { BrowserTab, wait }
import ./helpers/messages { take_news }
import ./helpers/microscope { frame, open_paused, text_of }
import ./helpers/notebook { cards, download, open_card }
import ./helpers/plate_reader { plate_height }
import ./helpers/portrait { rows }

with test_tabs

// Each press gets a frame of its own.
fn press_slowly(tab: BrowserTab, key: Str, times: Int) {
  for _ in 0..times {
    tab.press(key)
    wait(frame)
  }
}

test "the README's first portrait goes as it says" {
  set_time_limit(5m)
  tab = open_paused(after: each(0s, 16s))
  expect text_of(tab, ".easel h2, .kind, .tally") == "Mabel | Lantern globe, 190 µm | No frames yet"
  expect text_of(tab, ".advice")
    == "Sweep the focus through Mabel, with the slider or the mouse wheel."
  expect text_of(tab, ".focus .reading") == "62 µm"

  press_slowly(tab, "up", 14)
  expect text_of(tab, ".focus .reading, .tally") == "34 µm | 41% sharp, from 14 frames"
  expect text_of(tab, ".advice") == "Keep sweeping, both ways, until the whole band is gold."

  press_slowly(tab, "down", 36)
  expect text_of(tab, ".focus .reading, .tally") == "106 µm | 100% sharp, from 37 frames"
  expect take_news(tab) == ["Mabel is in your notebook, 100% sharp."]

  expect cards(tab) == ["Mabel 20× · 37 frames · 100% sharp"]
  open_card(tab, 1)
  expect tab.is_visible("Drag across any part of the picture to measure it.")

  tab.click("Add measurement")
  expect rows(tab) == ["A 50 µm"]
  press_slowly(tab, "shift+left", 7)
  expect rows(tab) == ["A 120 µm"]
  tab.press("tab")
  press_slowly(tab, "shift+right", 7)
  expect rows(tab) == ["A 190 µm"]

  tab.type("Label for A", "whole colony")
  file = download(tab, "Download")
  expect file.name == "Mabel at 20x.png" and file.body.be32(20) == plate_height + 2 * 32
}
