// A portrait at full size, with its looks and its buttons.
import test_tabs { becomes_true, css, role, wait }
import ../helpers/microscope { eyepiece, focus_on, open_microscope, open_paused, text_of }
import ../helpers/notebook {
  captions, cards, download, file_and_open, file_rough, measure_newest, rough_card,
  rows_after_reload, tear_out, wait_for_plate,
}
import ../helpers/plate_reader { bar_row, shown_at }
import ../../rules/point { Point }

with test_tabs

test "on a plate, Mabel is nine and a half scale bars wide under any lens" {
  set_time_limit(120s)
  tab = open_microscope()
  tab.click(each("10×", "40×"))
  file_and_open(tab, depths: [70])

  // The picture has 640 pixels for 224 microns, so 20 microns are 57 pixels, and 190 are 543.
  for side in [-1.0, 1.0] {
    expect shown_at(tab, :plate, Point(610.0 + side * 27.5, bar_row)).r < 60
    expect shown_at(tab, :plate, Point(610.0 + side * 29.5, bar_row)).r > 230
    var radius = 285.0
    while shown_at(tab, :plate, Point(360.0 + side * radius, 360)).g < 70 { radius -= 1.0 }
    expect radius.is_near(271.5, 4.6)  // That's one pixel of the 10× lens.
  }
}

test "Download saves the plate as a PNG" {
  set_time_limit(120s)
  tab = open_microscope()
  file_and_open(tab, depths: [70])
  file = download(tab, "Download")
  expect tab.downloads().size == 1
  expect file.name == "Mabel at 20x.png" and file.body[1..4] == "PNG".bytes
  expect file.body.be32(16) == 720 and file.body.be32(20) == 820
}

test "a portrait that's torn out can be put back" {
  set_time_limit(120s)
  tab = open_microscope()
  file_and_open(tab, depths: [70])
  before = captions(tab, 1)
  tab.click("Tear out")
  expect text_of(tab, ".totals") == "0 portraits, 0 of 9 species"
  tab.click("Undo")
  expect captions(tab, 1) == before and tab.count(css("#plate")) == 0
}

test "each torn-out portrait has its own Undo, which puts back just that one with its lines" {
  set_time_limit(120s)
  tab = open_paused()
  file_rough(tab)
  measure_newest(tab)
  file_rough(tab, lens: "40×")
  for position in [2, 1] { tear_out(tab, position) }
  expect cards(tab) == [] and tab.count(role(:button, "Undo")) == 2
  tab.click(css(".toast:last-child button", text: "Undo"))
  expect cards(tab) == [rough_card] and tab.count(role(:button, "Undo")) == 1
  expect rows_after_reload(tab) == ["A 50 µm"] and cards(tab) == [rough_card]
}

test "a portrait leads back to the creature that sat for it" {
  set_time_limit(120s)
  tab = open_microscope()
  file_and_open(tab, depths: [70])
  tab.click("Close")
  tab.click("Next creature")
  tab.click(css(".entry"))
  tab.click("Find Mabel")
  wait(1s)
  expect text_of(tab, ".easel h2") == "Mabel" and tab.count(css("#plate")) == 0
  expect tab.bounding_box(eyepiece).y >= 0.0
}

test "Depth colors a portrait by the focus that it was captured at" {
  set_time_limit(120s)
  depth = each(33, 107)
  tab = open_microscope()
  file_and_open(tab, depths: [depth])
  tab.click("Depth")
  expect text_of(tab, ".legend span") == "32 µm | 108 µm"
  wait_for_plate(tab)
  color = shown_at(tab, :plate, Point(360, 360))
  expect if depth == 33 { color.r > 3 * color.b } else { color.b > 3 * color.r }
}

test "3D rocks a portrait, and the eyepiece goes on once it's closed" {
  set_time_limit(120s)
  tab = open_microscope()
  file_and_open(tab, depths: [33])
  tab.click("3D")

  // This point is just outside Mabel when she's seen from straight above.
  expect becomes_true(10s, () => shown_at(tab, :plate, Point(645, 360)).g > 75)
  expect becomes_true(10s, () => shown_at(tab, :plate, Point(645, 360)).g < 40)
  tab.press("escape")
  tab.click("Take another")
  focus_on(tab, [80])
  expect text_of(tab, ".tally") == "9% sharp, from 1 frame"
}
