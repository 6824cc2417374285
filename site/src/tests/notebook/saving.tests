// What the page says of a portrait has to agree with what's in the browser's storage.
import sim { always }
import test_tabs { css, wait }
import ../helpers/messages { finished_news, portrait_warning, take_news, warnings }
import ../helpers/microscope {
  focus_on, full_sweep, open_microscope, open_paused, pick_lens, rough_sweep,
}
import ../helpers/notebook {
  captions, cards, cards_after_reload, download, file_rough, keep_sweep, measure_newest, rough_card,
  rows_after_reload, tear_out,
}

with test_tabs

const card_at_40 = "Mabel 40× · 2 frames · 12% sharp"

test "with storage full, Mabel isn't said to be in the notebook, and can still be downloaded" {
  set_time_limit(120s)
  tab = open_microscope()
  tab.set_storage_full(true)
  always(
    () => not tab.has_text(css("body"), "is in your notebook"),
    () => {
      focus_on(tab, full_sweep)
      wait(1s)
      expect tab.is_visible(portrait_warning)
      tab.click(css(".entry"))
      _ = download(tab, "Download")
    },
  )

  expect tab.downloads().map(file => file.name) == ["Mabel at 20x.png"]
}

test "with room in storage, Mabel is said to be in the notebook" {
  set_time_limit(120s)
  tab = open_microscope()
  focus_on(tab, full_sweep)
  wait(1s)
  expect tab.texts(css(".toast")) == ["{finished_news} ×"]
}

test "the warning stays, and the notice about storage doesn't cover it in a window of any size" {
  set_time_limit(120s)
  tab = open_paused()
  tab.set_storage_full(true)
  keep_sweep(tab, [70])
  wait(15s)
  for (width, height) in [(340, 640), (390, 800), (844, 390), (1280, 800)] {
    tab.resize(width, height)
    toast = tab.bounding_box(css(".toast", showing: portrait_warning))
    notice = tab.bounding_box(css("#notices", showing: "Your changes couldn't be saved"))
    expect not toast.overlaps(notice) and toast.x >= 0.0 and toast.y >= 0.0
  }
}

test "a portrait that's put back by Undo is warned of too, if it couldn't be saved" {
  set_time_limit(120s)
  has_room = each(true, false)
  tab = open_microscope()
  keep_sweep(tab, [70])
  _ = take_news(tab)
  tear_out(tab, 1)
  wait(1s)
  tab.set_storage_full(not has_room)
  tab.click("Undo")
  expect take_news(tab) == if has_room { [] } else { [portrait_warning] }
  _ = captions(tab, 1)
}

test "a reload asks first, and then undoes a Tear out that couldn't be saved" {
  set_time_limit(120s)
  tab = open_paused()
  file_rough(tab)
  measure_newest(tab)
  tab.set_storage_full(true)
  file_rough(tab, lens: "40×")
  tear_out(tab, 2)
  expect cards(tab) == [card_at_40]
  expect rows_after_reload(tab) == ["A 50 µm"] and cards(tab) == [rough_card]
  expect tab.browser_messages() == ["Leave site?"]
}

test "each unsaved portrait has a warning, until it's torn out or a later save has kept it" {
  set_time_limit(120s)
  tab = open_paused()
  tab.set_storage_full(true)
  for lens in ["20×", "10×", "40×"] {
    pick_lens(tab, lens)
    keep_sweep(tab, rough_sweep)
  }

  expect warnings(tab) == [portrait_warning, portrait_warning, portrait_warning]
  tear_out(tab, 2)
  expect warnings(tab) == [portrait_warning, portrait_warning]
  tab.set_storage_full(false)
  pick_lens(tab, "20×")
  keep_sweep(tab, rough_sweep)
  expect warnings(tab) == [] and cards(tab) == [rough_card, card_at_40, rough_card]
  expect cards_after_reload(tab) == [rough_card, card_at_40, rough_card]
}
