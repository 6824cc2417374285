// Working the microscope by keyboard.
import test_tabs { wait }
import ../helpers/microscope { focus_on, frame, is_green_in_eyepiece, open_microscope, text_of }
import ../helpers/notebook { captions }
import ../../rules/point { Point }

with test_tabs

test "a portrait can be made by holding an arrow key" {
  set_time_limit(120s)
  tab = open_microscope()
  tab.press("q")
  tab.key_down("down")
  for _ in 0..4 {
    wait(frame)
    tab.key_repeat("down")
  }

  tab.key_up("down")
  wait(frame)
  tab.press("k")
  tab.press("k")
  wait(1s)

  // The frames at 64 to 72 microns have seen 19 of 77 depths.
  expect captions(tab, 1) == ["20 µm Mabel Lantern globe, 190 µm 10× · 5 frames · 24% sharp"]
}

test "an arrow takes one step, and not two, while the slider has the keyboard" {
  set_time_limit(120s)
  tab = open_microscope()
  tab.press_in("Focus", "up")
  expect text_of(tab, ".reading") == "60 µm" and tab.value("Focus") == "60"
}

test "keys slide the stage, and stop at the last lens" {
  set_time_limit(120s)
  tab = open_microscope()
  for _ in 0..6 { tab.press("d") }
  wait(frame)
  expect is_green_in_eyepiece(tab, Point(180, 300))
    and not is_green_in_eyepiece(tab, Point(360, 360))
  for _ in 0..3 { tab.press("e") }
  expect text_of(tab, ".lens[aria-pressed=true]") == "40×"
}

test "P pauses, F turns Follow off and on, and N slides to the next creature" {
  set_time_limit(120s)
  tab = open_microscope()
  tab.press("p")
  wait(3s)
  expect tab.attribute("Pause", "aria-pressed") == "true"
  expect text_of(tab, ".easel h2, .activity") == "Mabel | resting 17 s"
  for is_following in ["false", "true"] {
    tab.press("f")
    expect tab.attribute("Follow", "aria-pressed") == is_following
  }

  focus_on(tab, [70])
  expect text_of(tab, ".advice") == "Keep sweeping, both ways, until the whole band is gold."
  tab.click("40×")
  tab.press("n")
  expect text_of(tab, ".advice") == "Sliding over to Iris…"
  wait(2s)
  expect text_of(tab, ".advice") == "Iris was paused on the move. Unpause, and wait for a rest."
}
