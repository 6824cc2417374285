// The arrows that scroll the page must not turn a focus that can't be seen.
import test_tabs { BrowserTab, css, wait }
import ./helpers { captions, eyepiece, focus_on, frame, open_microscope, take_news, text_of }

with test_tabs

fn focus_of(tab: BrowserTab) -> Text { text_of(tab, ".focus .reading") }

// In pixels below the window's top.
fn eyepiece_middle(tab: BrowserTab) -> F64 {
  box = tab.bounding_box(eyepiece)
  box.y + box.height / 2.0
}

// Files five rough Mabels, focuses just below her, and goes to the notebook's end.
fn at_end_of_notebook() -> BrowserTab {
  tab = open_microscope()
  tab.click("Pause")
  for _ in 0..5 {
    focus_on(tab, [70, 90])
    tab.click("Keep as it is")
    _ = take_news(tab)
    tab.click("Take another")
  }

  focus_on(tab, [120])
  tab.click(css(".totals"))
  tab.press("end")
  wait(1s)
  expect eyepiece_middle(tab) < -400.0
  tab
}

test "holding Up scrolls from the notebook to the top, and only the next press focuses" {
  set_time_limit(5m)
  tab = at_end_of_notebook()
  tab.key_down("up")
  for _ in 0..60 {
    wait(frame)
    tab.key_repeat("up")
  }

  tab.key_up("up")
  expect focus_of(tab) == "120 µm" and tab.bounding_box(css("main")).y == 0.0
  expect captions(tab, 5).all(caption => caption.ends_with("18% sharp"))
  tab.press("up")
  expect focus_of(tab) == "118 µm"
}

test "pressing Up again and again scrolls until the eyepiece's middle shows, and then focuses" {
  set_time_limit(5m)
  tab = at_end_of_notebook()
  for _ in 0..60 {
    if eyepiece_middle(tab) >= 0.0 { break }
    tab.press("up")
    wait(frame)
    expect focus_of(tab) == "120 µm"
  }

  middle = eyepiece_middle(tab)
  tab.press("up")
  wait(frame)
  expect focus_of(tab) == "118 µm" and eyepiece_middle(tab) == middle
}
