// What a sweep captures, and what the page shows of it as it goes.
import test_tabs { BrowserTab, TestColor, css, wait }
import ../helpers/microscope {
  drag_in_eyepiece, eyepiece, focus_on, frame, full_sweep, open_microscope, open_paused, text_of,
}
import ../../rules/point { Point }

with test_tabs

// A row of pixels through Mabel, from a canvas that has her in its middle.
fn cross_section(tab: BrowserTab, canvas: Str, width: F64) -> List<TestColor> {
  zoom = tab.bounding_box(canvas).width / width
  middle = width / 2.0 + 0.5
  List.filled_by(
    23,
    step => tab.color_at(canvas, (middle + F64(10 * step - 110)) * zoom, middle * zoom),
  )
}

test "every pixel of a portrait is one that the eyepiece showed" {
  set_time_limit(120s)
  tab = open_paused()
  var frames = List<List<TestColor>>()
  for depth in [36, 70, 100] {
    focus_on(tab, [depth])
    frames.push(cross_section(tab, eyepiece, 720))
  }

  var used = Set<Int>()
  for at, color in cross_section(tab, css("#portrait"), 280) {
    used.add(
      frames.find_where(shown => shown[at] == color) else panic("pixel {at} was never shown")
    )
  }

  expect used.size == 3
}

test "jumping over depths leaves a gap in the band, until they're swept too" {
  set_time_limit(120s)
  tab = open_microscope()
  expect text_of(tab, ".tally") == "No frames yet"
  focus_on(tab, [35, 105])
  expect text_of(tab, ".tally") == "18% sharp, from 2 frames"  // That's 14 of 77 depths.
  expect stripes(tab, ".band") == [(32, 108)] and stripes(tab, ".seen") == [(32, 38), (102, 108)]
  focus_on(tab, full_sweep)
  expect text_of(tab, ".tally") == "100% sharp, from 11 frames"
  expect stripes(tab, ".seen") == [(32, 108)]
}

// The depths that stripes on the focus gauge cover, as they're drawn.
fn stripes(tab: BrowserTab, selector: Str) -> List<(Int, Int)> {
  water = tab.bounding_box(css(".gauge .water"))
  tab.bounding_boxes(css(selector)).map(box => {
    top = (box.y - water.y) / water.height * 140.0
    (top.ceil().to_int_clamped(), (top + box.height / water.height * 140.0).to_int_clamped())
  })
}

test "nothing is captured above or below a creature, or while part of it is out of view" {
  set_time_limit(120s)
  tab = open_microscope()
  focus_on(tab, [10])
  expect tab.has_text(css(".advice"), "Mabel is deeper")
  focus_on(tab, [130])
  expect tab.has_text(css(".advice"), "Mabel is shallower")
  drag_in_eyepiece(tab, Point(360, 500), Point(360, 250))
  focus_on(tab, [70])
  expect tab.has_text(css(".advice"), "Mabel isn't wholly in view")
  expect text_of(tab, ".tally") == "No frames yet"
}

test "a creature can't be captured until it rests" {
  set_time_limit(120s)
  tab = open_microscope()
  tab.click("Next creature")
  focus_on(tab, [50, 60, 70])
  expect tab.has_text(css(".advice"), "Iris won't hold still")
  expect text_of(tab, ".tally") == "No frames yet"
  wait(3s)
  focus_on(tab, [100])
  expect text_of(tab, ".tally") == "14% sharp, from 1 frame"  // That's 7 of 49 depths.
}

test "sliding up to a creature and focusing chooses it, unless another is being swept" {
  set_time_limit(120s)
  tab = open_microscope()
  tab.click("10×")
  focus_on(tab, [70])
  drag_in_eyepiece(tab, Point(465, 285), Point(360, 360))
  focus_on(tab, [81])
  expect text_of(tab, ".easel h2, .tally") == "Mabel | 28% sharp, from 2 frames"
  tab.click("Start over")
  wait(frame)
  expect text_of(tab, ".easel h2, .tally") == "Mabel | No frames yet"
  focus_on(tab, [90])
  expect text_of(tab, ".easel h2") == "Iris"
}

test "a sweep ends when its sitter is swapped, even while the eyepiece is scrolled away" {
  set_time_limit(120s)
  tab = open_microscope()
  focus_on(tab, [70])
  tab.resize(390, 160)
  tab.focus("Next creature")
  wait(1s)
  tab.click("Next creature")
  wait(frame)
  expect tab.bounding_box(eyepiece).y + tab.bounding_box(eyepiece).height < 0.0
  expect text_of(tab, ".easel h2, .tally") == "Iris | No frames yet"
}

test "nobody is told to wait for a rest that can't come" {
  set_time_limit(120s)
  tab = open_microscope()
  tab.click("Next creature")
  tab.click("Pause")
  wait(1s)
  expect text_of(tab, ".advice") == "Iris was paused on the move. Unpause, and wait for a rest."
}
