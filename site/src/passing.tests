// Caspar rests from 25.1 to 42.1 seconds, from 22 to 90 microns deep. Marina is passing him from 26
// to 27.1, Otto from 32.4 to 38, and Ruby from 38.3 to 39.3.
import test_tabs { BrowserTab, wait }
import ./helpers { captions, choose, focus_on, open_microscope, text_of }

with test_tabs

const upper_half = [24, 29, 34, 39, 44, 49, 54]
const lower_half = [59, 64, 69, 74, 79, 84, 89]

// The drop is then half a second old.
fn following(name: Str, lens: Str) -> BrowserTab {
  tab = open_microscope()
  choose(tab, name)
  tab.click(lens)
  tab
}

// Sweeps half of Caspar from 28 seconds, and tries the rest from 34. It returns at 37.
fn sweep_that_otto_crosses() -> BrowserTab {
  tab = following("Caspar", "40×")
  wait(27.5s)
  focus_on(tab, upper_half)
  expect text_of(tab, ".tally") == "50% sharp, from 7 frames"
  wait(4.25s)
  focus_on(tab, lower_half)
  focus_on(tab, [54])
  wait(1s)
  expect text_of(tab, ".tally, .totals") == "50% sharp, from 7 frames | 0 portraits, 0 of 9 species"
  expect text_of(tab, ".advice") == "Otto is swimming past. Wait for clear water."
  tab
}

test "a sweep waits while Otto swims past, and goes on once he has gone" {
  set_time_limit(5m)
  tab = sweep_that_otto_crosses()
  wait(2.5s)
  focus_on(tab, lower_half)
  expect captions(tab, 1) == ["50 µm Caspar Frost star, 220 µm 40× · 14 frames · 100% sharp"]
}
