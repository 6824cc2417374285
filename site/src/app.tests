// The page as a whole, in windows of any size and under any use.
import test_tabs { css, wait }
import ./tests/helpers/microscope { eyepiece, focus_on, open_microscope }
import ./tests/helpers/notebook as notebook_steps { captions }

with test_tabs

test "the page fits phones, tablets and laptops, with the focus in sight of the eyepiece" {
  set_time_limit(120s)
  tab = open_microscope()
  focus_on(tab, [70])
  tab.press("k")
  _ = captions(tab, 1)
  for (width, height) in [
    (340, 640), (390, 800), (640, 900), (844, 390), (1100, 640), (1920, 1080),
  ] {
    tab.resize(width, height)
    expect not tab.overflows_horizontally(css("html"))
    (field, slider) = (tab.bounding_box(eyepiece), tab.bounding_box(css("#focus")))
    expect field.width > 200.0 and not field.overlaps(slider)
    expect max(field.height, slider.y + slider.height - field.y) < F64(height)

    // Any of these may have a keyboard.
    tab.click("Help")
    expect tab.has_text(css("dialog"), "Look left")
      and not tab.overflows_horizontally(css("dialog"))
    tab.press("escape")
  }
}

test "nothing that's done at random breaks the page" {
  set_time_limit(5m)
  open_microscope().run_random_steps(60)
}

test "at 390×740, the portrait and the advice show whole along with the eyepiece and the slider" {
  set_time_limit(5m)
  tab = open_microscope()
  tab.resize(390, 740)
  tab.click("Pause")
  focus_on(tab, [70, 80])
  expect tab.is_visible(css("#portrait"))

  // Each creature has its own name and advice, which take up more lines or fewer.
  for _ in 0..27 {
    top = tab.bounding_box(css(".bench")).y
    for part in [".eyepiece", "#focus", ".lenses", ".easel figure", ".advice"] {
      box = tab.bounding_box(css(part))
      expect box.y >= top and box.y + box.height - top <= 740.0
    }

    tab.press("n")
    wait(1s)
  }
}
