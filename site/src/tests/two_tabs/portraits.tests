// Tabs share the portraits that they file, replace and tear out.
import test_tabs { BrowserTab, css }
import ../helpers/messages { portrait_warning, take_news }
import ../helpers/microscope { focus_on, full_sweep, open_microscope, open_paused, sweep }
import ../helpers/notebook {
  captions, cards, cards_after_reload, file_rough, finished_card, keep_sweep, open_card,
  open_fresh_mabel, rough_card,
}

with test_tabs

test "two tabs that file portraits together keep both" {
  set_time_limit(120s)
  tabs = [open_microscope(), open_microscope()]
  for tab in tabs { focus_on(tab, [70]) }
  for tab in tabs { tab.click("Keep as it is") }
  expect captions(tabs[0], 2) == captions(tabs[1], 2)
  for tab in tabs {
    expect tab.is_visible("Mabel is in your notebook, 9% sharp.")
  }
}

test "two tabs that finish together keep both, and a third that has the try open lets it go" {
  set_time_limit(5m)
  (tabs, reader) = ([open_paused(), open_paused()], open_paused())
  file_rough(tabs[0])
  open_card(reader, 1)
  for tab in tabs { sweep(tab, full_sweep[..10]) }
  for tab in tabs { tab.type("Focus", "105") }
  for tab in [tabs[0], tabs[1], reader] { expect cards(tab) == [finished_card, finished_card] }
  expect reader.count(css("dialog")) == 0
    and cards_after_reload(reader) == [finished_card, finished_card]
}

test "a Tear out closes the portrait in another tab, and Undo opens it again only there" {
  set_time_limit(120s)
  (tab, other) = (open_fresh_mabel(), open_paused())
  open_card(other, 1)
  tab.click("Tear out")
  expect cards(other) == [] and other.count(css("dialog")) == 0
  tab.click("Undo")
  expect cards(other) == [rough_card] and other.name_of(css("dialog")) == "Portrait of Mabel"
  expect cards(tab) == [rough_card] and tab.count(css("dialog")) == 0
}

// These are the three ways in which a sweep is filed, each with a percent of its own.
table Filing | percent: Int {
  kept       | 24
  complete   | 100
  cut_short  | 50
}

fn file(tab: BrowserTab, filing: Filing) {
  match filing {
    :kept => keep_sweep(tab, [70])
    :complete => focus_on(tab, [41, 60, 79, 98, 99])
    :cut_short => {
      focus_on(tab, [41, 60, 61])
      tab.click("10×")
    }
  }
}

test "as storage fills and empties, a portrait is said to be kept just when another tab has it" {
  set_time_limit(10m)
  (tab, witness) = (open_microscope(), open_microscope())
  for one in [tab, witness] { one.click("Pause") }
  tab.click("5×")
  var count = 0
  for index, filing in Filing.all {
    has_room = each(true, false)
    tab.set_storage_full(not has_room)
    if index > 0 { tab.click("Take another") }
    file(tab, filing)
    var success = "Mabel is in your notebook, {filing.percent}% sharp."
    if filing == :complete and has_room {
      success += " It replaces 1 unfinished portrait."
    } else {
      count += 1
    }

    expect take_news(tab) == [if has_room { success } else { portrait_warning }]
    expect witness.has_text(css(".entries"), " {filing.percent}% sharp") == has_room

    // Saved or not, it's there for this visit.
    expect captions(tab, count)[0].ends_with(" {filing.percent}% sharp")
  }
}
