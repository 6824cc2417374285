// The arrows that scroll the page must not turn a focus that can't be seen.
import random
import test_tabs { BrowserTab, css, wait }
import ../helpers/microscope { eyepiece, frame, open_microscope, open_paused, sweep, text_of }
import ../helpers/notebook { captions, file_rough }

with test_tabs

fn focus_of(tab: BrowserTab) -> Text { text_of(tab, ".focus .reading") }

// In pixels below the window's top.
fn eyepiece_middle(tab: BrowserTab) -> F64 {
  box = tab.bounding_box(eyepiece)
  box.y + box.height / 2.0
}

// Files five rough Mabels, focuses just below her, and goes to the notebook's end.
fn at_end_of_notebook() -> BrowserTab {
  tab = open_paused()
  for _ in 0..5 { file_rough(tab) }
  sweep(tab, [120])
  tab.click(css(".totals"))
  tab.press("end")
  wait(1s)
  expect eyepiece_middle(tab) < -400.0
  tab
}

test "holding Up scrolls from the notebook to the top, and only the next press focuses" {
  set_time_limit(5m)
  tab = at_end_of_notebook()
  tab.key_down("up")
  for _ in 0..60 {
    wait(frame)
    tab.key_repeat("up")
  }

  tab.key_up("up")
  expect focus_of(tab) == "120 µm" and page_top(tab) == 0.0
  expect captions(tab, 5).all(caption => caption.ends_with("18% sharp"))
  tab.press("up")
  expect focus_of(tab) == "118 µm"
}

test "pressing Up again and again scrolls until the eyepiece's middle shows, and then focuses" {
  set_time_limit(5m)
  tab = at_end_of_notebook()
  for _ in 0..60 {
    if eyepiece_middle(tab) >= 0.0 { break }
    tab.press("up")
    wait(frame)
    expect focus_of(tab) == "120 µm"
  }

  middle = eyepiece_middle(tab)
  tab.press("up")
  wait(frame)
  expect focus_of(tab) == "118 µm" and eyepiece_middle(tab) == middle
}

fn page_top(tab: BrowserTab) -> F64 { tab.bounding_box(css("main")).y }

// In the shortest of these windows, the eyepiece's middle starts below the bottom edge.
test "in any window, an arrow focuses just if the middle has shown ever since it went down" {
  set_time_limit(10m)
  (width, height) = each((1280, 400), (390, 500), (844, 200))
  var rng = random.new(width), focus = 62, outcomes = Set<Text>()
  tab = open_microscope()
  tab.resize(width, height)
  tab.click("Pause")
  for _ in 0..20 {
    if 0.0 <= eyepiece_middle(tab) <= F64(height) and rng.below(3) > 0 {
      tab.press(["home", "pagedown"][rng.below(2)])
      wait(frame)
    }

    // Most presses lead toward the eyepiece, so that some bring its middle into view.
    is_up = (eyepiece_middle(tab) < 0.0) == (rng.below(5) > 0)
    (key, turn) = if is_up { ("up", -2) } else { ("down", 2) }
    var is_scrolling = false
    for beat in 0..1 + rng.below(6) {
      (top, is_shown) = (page_top(tab), 0.0 <= eyepiece_middle(tab) <= F64(height))
      is_scrolling = is_scrolling or not is_shown
      if beat == 0 { tab.key_down(key) } else { tab.key_repeat(key) }
      wait(frame)
      if not is_scrolling { focus = (focus + turn).clamp(0, 140) }
      expect focus_of(tab) == "{focus} µm"

      is_at_end = if key == "up" {
        top == 0.0
      } else {
        top + tab.bounding_box(css("main")).height < F64(height + 1)
      }

      expect (page_top(tab) != top) == (is_scrolling and not is_at_end)
      outcomes.add("{is_scrolling} {is_shown}")
    }

    tab.key_up(key)
  }

  // It has focused, scrolled, and gone on scrolling with the middle in view.
  expect outcomes.size == 3
}

test "the slider's own arrows still focus with only the eyepiece's edge showing" {
  set_time_limit(120s)
  tab = open_microscope()
  tab.resize(1280, 400)
  tab.focus("Focus")
  tab.scroll_by(css(".left header"), 0, eyepiece_middle(tab) + 60.0)
  wait(frame)
  expect eyepiece_middle(tab) < 0.0
  tab.press("up")
  expect focus_of(tab) == "60 µm"
}

test "the wheel turns the focus over the eyepiece's edge too, and doesn't scroll" {
  set_time_limit(120s)
  tab = open_paused()
  tab.resize(1280, 400)
  tab.scroll_by(css(".left header"), 0, eyepiece_middle(tab) + 60.0)
  wait(frame)
  (top, box) = (page_top(tab), tab.bounding_box(eyepiece))
  expect eyepiece_middle(tab) < 0.0 < box.y + box.height and focus_of(tab) == "62 µm"
  tab.scroll_by(eyepiece, 0, 100)
  wait(frame)
  expect focus_of(tab) == "66 µm" and page_top(tab) == top
}
