// A Tear out that couldn't be saved must not cost another tab its lines.
import test_tabs { BrowserTab, css, wait }
import ./helpers {
  drag_between, focus_on, frame, full_sweep, open_card, open_microscope, rows, take_news,
}

with test_tabs

const is_back = "Mabel's portrait is back, since it was measured in another tab."

fn open_paused() -> BrowserTab {
  tab = open_microscope()
  tab.click("Pause")
  tab
}

fn sweep(tab: BrowserTab, lens: Str, depths: [Int]) {
  tab.click(lens)
  wait(frame)
  if tab.is_visible("Take another") { tab.click("Take another") }
  focus_on(tab, depths)
}

fn file_rough(tab: BrowserTab, lens: Str) {
  sweep(tab, lens, [70, 90])
  tab.click("Keep as it is")
  _ = take_news(tab)
}

fn count_cards(tab: BrowserTab) -> Int {
  wait(1s)
  tab.count(css(".entry"))
}

// The oldest portrait is the one that these tests tear out.
fn open_oldest(tab: BrowserTab) {
  if tab.count(css("dialog")) == 0 { open_card(tab, count_cards(tab)) }
}

fn tear_out(tab: BrowserTab) {
  open_oldest(tab)
  tab.click("Tear out")
  wait(1s)
}

fn expect_everywhere(tabs: [BrowserTab], cards: Int, oldest_rows: [Text]) {
  for is_reloaded in [false, true] {
    for tab in tabs {
      if is_reloaded { tab.reload() }
      expect count_cards(tab) == cards
      open_oldest(tab)
      expect rows(tab) == oldest_rows
    }
  }
}

test "after Tear out and Undo with storage full, a try that another tab measures isn't replaced" {
  set_time_limit(5m)
  tab = open_paused()
  file_rough(tab, "20×")
  tab.set_storage_full(true)
  file_rough(tab, "40×")
  tear_out(tab)
  tab.click("Undo")
  wait(1s)
  tab.set_storage_full(false)

  other = open_paused()
  open_oldest(other)
  drag_between(other, (0, 0), (77, 0))
  sweep(tab, "20×", full_sweep)
  expect take_news(tab) == ["Mabel is in your notebook, 100% sharp."]
  expect_everywhere([tab, other], 3, ["A 77 µm"])
}

test "a portrait that's torn out with storage full comes back just if another tab measures it" {
  set_time_limit(5m)
  is_measured = each(true, false)
  tab = open_paused()
  file_rough(tab, "20×")
  tab.set_storage_full(true)
  for _ in 0..2 { file_rough(tab, "40×") }
  tear_out(tab)
  tab.set_storage_full(false)

  other = open_paused()
  open_oldest(other)
  if is_measured { drag_between(other, (0, 0), (77, 0)) }
  expect take_news(tab)
    == [if is_measured { is_back } else { "Mabel's portrait was torn out. Undo" }]
  file_rough(tab, "40×")
  if is_measured {
    expect_everywhere([tab, other], 4, ["A 77 µm"])
  } else {
    expect_everywhere([tab, other], 3, [])
  }
}
