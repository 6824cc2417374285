// A finished portrait replaces the unfinished ones of its creature and lens.
import sim { always }
import test_tabs { BrowserTab, css }
import ../helpers/messages {
  finished_news, portrait_warning, replaces_one, replaces_two, take_news,
}
import ../helpers/microscope {
  focus_on, full_sweep, open_paused, pick_lens, rough_sweep, slide_to, sweep, text_of,
}
import ../helpers/notebook {
  cards, cards_after_reload, file_rough, finished_card, keep_sweep, measure_newest, open_card,
  rough_card, tear_out,
}
import ../helpers/portrait { rows }

with test_tabs

const hugo_card = "Hugo 20× · 2 frames · 18% sharp"

fn finish(tab: BrowserTab) -> List<Text> {
  sweep(tab, full_sweep)
  take_news(tab)
}

test "a finished portrait replaces a kept try and one that was cut short, for good" {
  set_time_limit(120s)
  tab = open_paused()
  file_rough(tab)
  sweep(tab, full_sweep[..6])
  pick_lens(tab, "10×")
  tab.click("20×")
  expect take_news(tab) == ["Mabel is in your notebook, 54% sharp."]
  expect cards(tab) == ["Mabel 20× · 6 frames · 54% sharp", rough_card]

  expect finish(tab) == [replaces_two] and cards(tab) == [finished_card]
  expect text_of(tab, ".totals") == "1 portrait, 1 of 9 species"
  expect cards_after_reload(tab) == [finished_card]
  tear_out(tab, 1)
  expect cards(tab) == [] and tab.has_text(css(".blank"), "The pages are blank")
  expect cards_after_reload(tab) == []
}

test "it replaces a try from an earlier visit, but not another creature's or another lens's" {
  set_time_limit(120s)
  tab = open_paused()
  file_rough(tab, lens: "10×")
  tab.click("20×")
  for name in ["Hugo", "Mabel"] {
    slide_to(tab, name)
    file_rough(tab)
  }

  others: List<Text> = [hugo_card, "Mabel 10× · 2 frames · 28% sharp"]
  expect cards_after_reload(tab) == [rough_card] + others
  expect finish(tab) == [replaces_one] and cards(tab) == [finished_card] + others
}

test "finished portraits stay, and neither a reload nor undoing their Tear out replaces a try" {
  set_time_limit(120s)
  tab = open_paused()
  for _ in 0..2 { expect finish(tab) == [finished_news] }
  file_rough(tab)
  expect cards_after_reload(tab) == [rough_card, finished_card, finished_card]
  tear_out(tab, 2)
  expect cards(tab) == [rough_card, finished_card]
  tab.click("Undo")
  expect take_news(tab) == [] and cards(tab) == [rough_card, finished_card, finished_card]
}

test "a portrait that's 98% sharp replaces nothing, and is replaced" {
  set_time_limit(120s)
  tab = open_paused()
  file_rough(tab)
  keep_sweep(tab, full_sweep[..10] + [104])
  expect take_news(tab) == ["Mabel is in your notebook, 98% sharp."]
  expect cards(tab) == ["Mabel 20× · 11 frames · 98% sharp", rough_card]
  expect finish(tab) == [replaces_two] and cards(tab) == [finished_card]
}

test "a finished portrait that can't be saved replaces nothing, even when a later save keeps it" {
  set_time_limit(5m)
  makes_room = each(false, true)
  tab = open_paused()
  file_rough(tab)
  tab.set_storage_full(true)
  always(
    () => tab.has_text(css(".entries"), "18% sharp") and not tab.has_text(css("body"), "replace"),
    () => {
      expect finish(tab) == [portrait_warning] and cards(tab) == [finished_card, rough_card]
    },
  )

  if makes_room {
    tab.set_storage_full(false)
    slide_to(tab, "Hugo")
    file_rough(tab)
    expect cards(tab) == [hugo_card, finished_card, rough_card]
  }

  expect cards_after_reload(tab)
    == if makes_room { [hugo_card, finished_card, rough_card] } else { [rough_card] }
}

test "a try that's torn out isn't counted, and Undo brings it back" {
  set_time_limit(120s)
  tab = open_paused()
  file_rough(tab)
  sweep(tab, full_sweep[..10])
  tear_out(tab, 1)
  focus_on(tab, [105])
  expect cards(tab) == [finished_card]
  expect text_of(tab, ".toast[data-kind=success]") == "{finished_news} ×"
  tab.click("Undo")
  expect cards(tab) == [finished_card, rough_card]
    and cards_after_reload(tab) == [finished_card, rough_card]
}

test "a try that couldn't be saved is replaced too, and its warning goes" {
  set_time_limit(120s)
  tab = open_paused()
  tab.set_storage_full(true)
  keep_sweep(tab, rough_sweep)
  expect cards(tab) == [rough_card] and tab.is_visible(portrait_warning)
  tab.set_storage_full(false)
  expect finish(tab) == [replaces_one] and cards_after_reload(tab) == [finished_card]
}

test "a try that has a measurement stays and isn't counted, until the measurement is removed" {
  set_time_limit(120s)
  tab = open_paused()
  file_rough(tab)
  measure_newest(tab)
  file_rough(tab)
  expect finish(tab) == [replaces_one] and cards_after_reload(tab) == [finished_card, rough_card]
  open_card(tab, 2)
  expect rows(tab) == ["A 50 µm"]
  for control in ["Remove A", "Close"] { tab.click(control) }
  expect cards(tab) == [finished_card, rough_card]
  tab.press_in("20×", "enter")
  expect finish(tab) == [replaces_one] and cards(tab) == [finished_card, finished_card]
}
