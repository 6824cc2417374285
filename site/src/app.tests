import test_tabs { css }
import ./helpers { captions, eyepiece, focus_on, open_microscope }

with test_tabs

test "the page fits phones, tablets and laptops, with the focus in sight of the eyepiece" {
  set_time_limit(120s)
  tab = open_microscope()
  focus_on(tab, [70])
  tab.press("k")
  _ = captions(tab, 1)
  for (width, height) in [
    (340, 640), (390, 800), (640, 900), (844, 390), (1100, 640), (1920, 1080),
  ] {
    tab.resize(width, height)
    expect not tab.overflows_horizontally(css("html"))
    (field, slider) = (tab.bounding_box(eyepiece), tab.bounding_box(css("#focus")))
    expect field.width > 200.0 and not field.overlaps(slider)
    expect max(field.height, slider.y + slider.height - field.y) < F64(height)

    // Any of these may have a keyboard.
    tab.click("Help")
    expect tab.has_text(css("dialog"), "Look left")
      and not tab.overflows_horizontally(css("dialog"))
    tab.press("escape")
  }
}

test "nothing that's done at random breaks the page" {
  set_time_limit(5m)
  open_microscope().run_random_steps(60)
}
