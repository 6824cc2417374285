// A finished portrait replaces the unfinished ones of its creature and lens.
import sim { always }
import test_tabs { BrowserTab, css, wait }
import ../helpers/messages { finished_news, portrait_warning, take_news }
import ../helpers/microscope {
  focus_on, full_sweep, open_microscope, open_paused, pick_lens, rough_sweep, slide_to, sweep,
  text_of,
}
import ../helpers/notebook {
  cards, cards_after_reload, file_rough, keep_sweep, open_card, tear_out,
}
import ../helpers/portrait { drag_on_portrait, lay_line, rows }
import ../../rules/point { Point }

with test_tabs

const finished = "Mabel 20× · 11 frames · 100% sharp"
const rough = "Mabel 20× · 2 frames · 18% sharp"
const rough_hugo = "Hugo 20× · 2 frames · 18% sharp"

const replaces_one = "Mabel is in your notebook, 100% sharp. It replaces 1 unfinished portrait."
const replaces_two = "Mabel is in your notebook, 100% sharp. It replaces 2 unfinished portraits."

fn finish(tab: BrowserTab) -> List<Text> {
  sweep(tab, full_sweep)
  take_news(tab)
}

test "a finished portrait replaces a kept try and one that was cut short, for good" {
  set_time_limit(120s)
  tab = open_paused()
  file_rough(tab)
  sweep(tab, full_sweep[..6])
  pick_lens(tab, "10×")
  tab.click("20×")
  expect take_news(tab) == ["Mabel is in your notebook, 54% sharp."]
  expect cards(tab) == ["Mabel 20× · 6 frames · 54% sharp", rough]

  expect finish(tab) == [replaces_two] and cards(tab) == [finished]
  expect text_of(tab, ".totals") == "1 portrait, 1 of 9 species"
  expect cards_after_reload(tab) == [finished]
  tear_out(tab, 1)
  expect cards(tab) == [] and tab.has_text(css(".blank"), "The pages are blank")
  expect cards_after_reload(tab) == []
}

test "it replaces a try from an earlier visit, but not another creature's or another lens's" {
  set_time_limit(120s)
  tab = open_paused()
  file_rough(tab, lens: "10×")
  tab.click("20×")
  for name in ["Hugo", "Mabel"] {
    slide_to(tab, name)
    file_rough(tab)
  }

  others: List<Text> = [rough_hugo, "Mabel 10× · 2 frames · 28% sharp"]
  expect cards_after_reload(tab) == [rough] + others
  expect finish(tab) == [replaces_one] and cards(tab) == [finished] + others
}

test "finished portraits stay, and neither a reload nor undoing their Tear out replaces a try" {
  set_time_limit(120s)
  tab = open_paused()
  for _ in 0..2 { expect finish(tab) == [finished_news] }
  file_rough(tab)
  expect cards_after_reload(tab) == [rough, finished, finished]
  tear_out(tab, 2)
  expect cards(tab) == [rough, finished]
  tab.click("Undo")
  expect take_news(tab) == [] and cards(tab) == [rough, finished, finished]
}

test "a portrait that's 98% sharp replaces nothing, and is replaced" {
  set_time_limit(120s)
  tab = open_paused()
  file_rough(tab)
  keep_sweep(tab, full_sweep[..10] + [104])
  expect take_news(tab) == ["Mabel is in your notebook, 98% sharp."]
  expect cards(tab) == ["Mabel 20× · 11 frames · 98% sharp", rough]
  expect finish(tab) == [replaces_two] and cards(tab) == [finished]
}

test "a finished portrait that can't be saved replaces nothing, even when a later save keeps it" {
  set_time_limit(5m)
  makes_room = each(false, true)
  tab = open_paused()
  file_rough(tab)
  tab.set_storage_full(true)
  always(
    () => tab.has_text(css(".entries"), "18% sharp") and not tab.has_text(css("body"), "replace"),
    () => {
      expect finish(tab) == [portrait_warning] and cards(tab) == [finished, rough]
    },
  )

  if makes_room {
    tab.set_storage_full(false)
    slide_to(tab, "Hugo")
    file_rough(tab)
    expect cards(tab) == [rough_hugo, finished, rough]
  }

  expect cards_after_reload(tab) == if makes_room { [rough_hugo, finished, rough] } else { [rough] }
}

test "a try that's torn out isn't counted, and Undo brings it back" {
  set_time_limit(120s)
  tab = open_paused()
  file_rough(tab)
  sweep(tab, full_sweep[..10])
  tear_out(tab, 1)
  focus_on(tab, [105])
  expect cards(tab) == [finished]
  expect text_of(tab, ".toast[data-kind=success]") == "{finished_news} ×"
  tab.click("Undo")
  expect cards(tab) == [finished, rough] and cards_after_reload(tab) == [finished, rough]
}

test "a try that couldn't be saved is replaced too, and its warning goes" {
  set_time_limit(120s)
  tab = open_paused()
  tab.set_storage_full(true)
  keep_sweep(tab, rough_sweep)
  expect cards(tab) == [rough] and tab.is_visible(portrait_warning)
  tab.set_storage_full(false)
  expect finish(tab) == [replaces_one] and cards_after_reload(tab) == [finished]
}

fn measure_newest(tab: BrowserTab) {
  open_card(tab, 1)
  drag_on_portrait(tab, Point(0, 0), Point(30, 40))
  tab.click("Close")
}

test "a try that has a measurement stays and isn't counted, until the measurement is removed" {
  set_time_limit(120s)
  tab = open_paused()
  file_rough(tab)
  measure_newest(tab)
  file_rough(tab)
  expect finish(tab) == [replaces_one] and cards_after_reload(tab) == [finished, rough]
  open_card(tab, 2)
  expect rows(tab) == ["A 50 µm"]
  for control in ["Remove A", "Close"] { tab.click(control) }
  expect cards(tab) == [finished, rough]
  tab.press_in("20×", "enter")
  expect finish(tab) == [replaces_one] and cards(tab) == [finished, finished]
}

test "a measurement that's laid in another tab during the sweep isn't lost, saved or not" {
  set_time_limit(5m)
  is_saved = each(true, false)
  (tab, other) = (open_paused(), open_paused())
  file_rough(tab)
  sweep(tab, full_sweep[..10])
  other.set_storage_full(not is_saved)
  measure_newest(other)
  wait(1s)
  other.set_storage_full(false)

  // This tab can't know of a line that's only in the other, which keeps its own copy of the try.
  focus_on(tab, [105])
  expect take_news(tab) == [if is_saved { finished_news } else { replaces_one }]
  expect cards(other) == [finished, rough]
  expect other.has_text(css("body"), "measurements couldn't be saved") == not is_saved
  open_card(other, 2)
  lay_line(other, 10)
  expect cards(tab) == [finished, rough] and cards_after_reload(tab) == [finished, rough]
  open_card(tab, 2)
  expect rows(tab) == ["A 50 µm", "B 10 µm"]
}

test "two tabs that finish together keep both, and a third that has the try open lets it go" {
  set_time_limit(5m)
  (tabs, reader) = ([open_paused(), open_paused()], open_paused())
  file_rough(tabs[0])
  open_card(reader, 1)
  for tab in tabs { sweep(tab, full_sweep[..10]) }
  for tab in tabs { tab.type("Focus", "105") }
  for tab in [tabs[0], tabs[1], reader] { expect cards(tab) == [finished, finished] }
  expect reader.count(css("dialog")) == 0 and cards_after_reload(reader) == [finished, finished]
}

test "Help says what a finished portrait replaces" {
  set_time_limit(120s)
  tab = open_microscope()
  tab.click("Help")
  expect tab.has_text(css("dialog"), "replaces your unfinished ones of the same creature")
}
