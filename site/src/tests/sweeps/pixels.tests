// These follow every pixel from the eyepiece to the portrait, and on into the notebook.
import test_tabs { BrowserTab, css, wait }
import ../helpers/microscope { eyepiece, focus_on, open_microscope }
import ../helpers/notebook { newest_photo }
import ../helpers/stacking { stacked, wrong_pixels }
import ../../rules/optics { Lens, Scope }
import ../../rules/picture { Picture }
import ../../rules/point { Point }
import ../../scene/scene { render }

with test_tabs

// Reads a square from the middle of a canvas, which takes a few milliseconds for each pixel.
fn middle_of(tab: BrowserTab, canvas: Str, canvas_width: Int, width: u16) -> Picture {
  zoom = tab.bounding_box(canvas).width / F64(canvas_width)
  start = F64(canvas_width - width) / 2.0 + 0.5
  var bytes = List<u8>()
  for at in 0..Int(width) * width {
    color = tab.color_at(canvas, (start + F64(at % width)) * zoom, (start + F64(at / width)) * zoom)
    for channel in [color.r, color.g, color.b, color.a] { bytes.push(u8(channel)) }
  }

  Picture { width, bytes }
}

test "Iris's portrait and her saved picture are the eyepiece's sharpest pixels, every one" {
  set_time_limit(5m)
  tab = open_microscope()
  tab.click("Next creature")
  wait(4s)
  tab.click("5×")

  // The drop isn't paused, but the page's clock stands still while its pixels are read.
  frames = [85, 115].map(depth => {
    focus_on(tab, [depth])
    middle_of(tab, eyepiece, 720, 50)
  })

  expected = stacked(frames)
  expect wrong_pixels(middle_of(tab, css("#portrait"), 50, 50), expected) == 0
  tab.click("Keep as it is")
  expect wrong_pixels(newest_photo(tab, 1), expected) == 0
  wait(1s)
  tab.reload()
  expect wrong_pixels(newest_photo(tab, 1), expected) == 0
}

// These pictures are too large to read from the canvas, so the test renders them for itself.
test "under every lens, a sweep with the drop alive and the stage sliding is saved exactly" {
  set_time_limit(5m)
  (lens, width) = each((Lens.scanning, 70), (Lens.low, 140), (Lens.medium, 280), (Lens.high, 560))

  // Where her frame starts on the slide. She's at 0.2 microns, which 40× rounds up to a pixel.
  start = Point(if lens == :high { -111.6 } else { -112.0 }, -112)
  tab = open_microscope()
  tab.click("{lens.power}×")
  var stage = Point(0, 0)  // The keys step from the pixel that's in the middle.
  var frames = List<Picture>()
  for step, (key, pixels, focus) in [
    ("d", Point(30, 0), 40), ("w", Point(0, -30), 100), ("a", Point(-30, 0), 70),
  ] {
    tab.press(key)
    focus_on(tab, [focus])
    stage += pixels * lens.microns(1)
    scope = Scope { stage, lens, focus }
    corner = scope.to_eyepiece(start) + 0.5

    // Opening the page takes two frames of 250 milliseconds, and each step takes one.
    shown = render(scope, 750 + 250 * step)
    frames.push(shown.crop(corner.x.to_int_clamped(), corner.y.to_int_clamped(), u16(width)))
  }

  tab.click("Keep as it is")
  expected = stacked(frames)
  expect wrong_pixels(newest_photo(tab, 1), expected) == 0
  wait(1s)
  tab.reload()
  expect wrong_pixels(newest_photo(tab, 1), expected) == 0
}
