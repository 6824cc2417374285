// What Help says, and the keys while it's open.
import test_tabs { css }
import ./helpers/microscope { open_microscope, text_of }

with test_tabs

test "Help says that capturing waits for a swimmer" {
  set_time_limit(120s)
  tab = open_microscope()
  tab.click("Help")
  expect tab.has_text(css("dialog"), "While a swimmer is passing, capturing waits")
}

test "Help says what a finished portrait replaces" {
  set_time_limit(120s)
  tab = open_microscope()
  tab.click("Help")
  expect tab.has_text(css("dialog"), "replaces your unfinished ones of the same creature")
}

test "Help explains measuring, and opens at its top" {
  set_time_limit(120s)
  tab = open_microscope()
  tab.resize(390, 740)
  tab.click("Help")
  expect tab.has_text(css("dialog"), "drag across it to lay a line")
  expect tab.bounding_box(css("h2", text: "Making a portrait")).y > 0.0
}

test "Help lists the keys in a narrow or a zoomed window too" {
  set_time_limit(120s)
  tab = open_microscope()
  tab.resize(600, 400)
  tab.press("?")
  expect tab.has_text(css("dialog"), "Look left")
}

test "keys leave the microscope alone while Help is open" {
  set_time_limit(120s)
  tab = open_microscope()
  tab.click("Help")
  expect tab.has_text(css("dialog"), "Focus deeper")
  tab.press("n")
  tab.click("Back to the drop")
  expect text_of(tab, ".easel h2") == "Mabel"
  tab.press("n")
  expect text_of(tab, ".easel h2") == "Iris"
}
