// Caspar rests from 25.1 to 42.1 seconds, from 22 to 90 microns deep. Marina is passing him from 26
// to 27.1, Otto from 32.4 to 38, and Ruby from 38.3 to 39.3.
import test_tabs { BrowserTab, css, wait }
import ../helpers/microscope {
  choose, focus_on, frame, open_microscope, text_of, wait_for_a_rest_in_clear_water,
}
import ../helpers/notebook { captions, newest_photo }
import ../helpers/stacking { stacked, wrong_pixels }
import ../../rules/drop { creature_named }
import ../../rules/optics { Scope }
import ../../rules/picture { Picture }
import ../../scene/scene { render }

with test_tabs

const upper_half = [24, 29, 34, 39, 44, 49, 54]
const lower_half = [59, 64, 69, 74, 79, 84, 89]

// The drop is then half a second old.
fn following(name: Str, lens: Str) -> BrowserTab {
  tab = open_microscope()
  choose(tab, name)
  tab.click(lens)
  tab
}

// Sweeps half of Caspar from 28 seconds, and tries the rest from 34. It returns at 37.
fn sweep_that_otto_crosses() -> BrowserTab {
  tab = following("Caspar", "40×")
  wait(27.5s)
  focus_on(tab, upper_half)
  expect text_of(tab, ".tally") == "50% sharp, from 7 frames"
  wait(4.25s)
  focus_on(tab, lower_half)
  focus_on(tab, [54])
  wait(1s)
  expect text_of(tab, ".tally, .totals") == "50% sharp, from 7 frames | 0 portraits, 0 of 9 species"
  expect text_of(tab, ".advice") == "Otto is swimming past. Wait for clear water."
  tab
}

test "a sweep waits while Otto swims past, and goes on once he has gone" {
  set_time_limit(5m)
  tab = sweep_that_otto_crosses()
  wait(2.5s)
  focus_on(tab, lower_half)
  expect captions(tab, 1) == ["50 µm Caspar Frost star, 220 µm 40× · 14 frames · 100% sharp"]

  // Every pixel is from a frame in which Otto is resting, wholly outside the ring.
  [caspar, otto] = ["Caspar", "Otto"].map(name => creature_named(name) else panic("he's there"))
    else panic("there are two")
  var frames = List<Picture>()
  for step, focus in upper_half[..] + lower_half {
    time = if step < 7 { 28_250 + 250 * step } else { 39_750 + 250 * (step - 7) }
    scope = Scope { stage: caspar.pose(time).center, lens: :high, focus }
    expect otto.pose(time).center.distance_to(scope.stage) > F64(caspar.reach() + otto.reach())
    frames.push(render(scope, time).crop(40, 40, 640))
  }

  expect wrong_pixels(newest_photo(tab, 1), stacked(frames)) == 0
}

test "a sweep that's waiting can be kept, dropped or cut short, and is filed if Caspar stirs" {
  set_time_limit(10m)
  button = each(none, some("Keep as it is"), some("20×"), some("Start over"))
  tab = sweep_that_otto_crosses()
  if button is some(label) { tab.click(label) }
  wait(if button is none { 5.5s } else { frame })
  if button == "Start over" {
    expect text_of(tab, ".tally, .totals") == "No frames yet | 0 portraits, 0 of 9 species"
  } else {
    expect captions(tab, 1) == ["50 µm Caspar Frost star, 220 µm 40× · 7 frames · 50% sharp"]
  }

  // A filed portrait asks for no sweep, so there's nothing to wait for.
  expect tab.has_text(css(".advice"), "This portrait is done") == (button == "Keep as it is")
}

test "a swimmer who's paused in mid-swim holds up a sweep, under every lens and at any depth" {
  set_time_limit(5m)
  tab = following("Caspar", "5×")
  wait(34.5s)
  tab.click("Pause")
  for lens in ["5×", "10×", "20×", "40×"] {
    tab.click(lens)
    for depth in [0, 40, 50, 60, 140] {
      focus_on(tab, [depth])
      expect text_of(tab, ".tally, .advice")
        == "No frames yet | Otto was paused swimming past. Unpause, and wait for clear water."
    }
  }

  // Those turns of the focus don't begin a sweep later, either.
  focus_on(tab, [50])
  tab.click("Pause")
  wait(5s)
  expect text_of(tab, ".tally, .advice")
    == "No frames yet | Sweep the focus through Caspar, with the slider or the mouse wheel."
}

test "Lily sits with Ulysses resting beside her, or with Mabel drifting at her ring" {
  set_time_limit(5m)
  tab = following("Lily", "20×")
  if each("Ulysses", "Mabel") == "Ulysses" {
    tab.click("Pause")
    wait(2s)
  } else {
    wait(42.5s)
  }

  focus_on(tab, [45, 52, 59, 66, 73, 80, 87, 94, 98])
  expect captions(tab, 1) == ["20 µm Lily Bell lily, 200 µm 20× · 9 frames · 100% sharp"]
}

test "Jasper, Bram, Felix and Ulysses can each be finished in his first rest in clear water" {
  set_time_limit(5m)
  name = each("Jasper", "Bram", "Felix", "Ulysses")
  tab = following(name, "20×")
  wait_for_a_rest_in_clear_water(tab)
  tab.click("Pause")
  wait(2s)
  focus_on(tab, List.filled_by(19, step => 7 + 7 * step))
  caption = captions(tab, 1)[0]
  expect caption.contains(" µm {name} ") and caption.ends_with(" 100% sharp")
}
