// Tabs share the lines that they lay on a portrait, and warn before any are lost.
import test_tabs { BrowserTab, css, wait }
import ../helpers/messages {
  finished_news, measurements_warning, replaces_one, take_news, warnings,
}
import ../helpers/microscope { focus_on, full_sweep, open_paused, sweep }
import ../helpers/notebook {
  captions, cards, cards_after_reload, file_rough, finished_card, measure_newest, open_card,
  open_fresh_mabel, open_with_unsaved_lines, rough_card,
}
import ../helpers/portrait { lay_line, point_on_portrait, rows }
import ../../rules/point { Point }

with test_tabs

fn open_in_second_tab() -> BrowserTab {
  tab = open_paused()
  _ = captions(tab, 1)
  open_card(tab, 1)
  tab
}

test "two tabs that measure one portrait keep each other's lines and labels" {
  set_time_limit(120s)
  tabs = [open_fresh_mabel(), open_in_second_tab()]

  // Both drags are under way before either is let go.
  for index, tab in tabs {
    point_on_portrait(tab, Point(0, 0))
    tab.pointer_down()
    point_on_portrait(tab, Point(10.0 + F64(index), 0))
  }

  for tab in tabs { tab.pointer_up() }
  tabs[0].type("Label for A", "one")
  tabs[1].type("Label for A", "two")
  for tab in tabs {
    expect warnings(tab) == [] and rows(tab) == ["A 10 µm", "B 11 µm"]
    expect tab.value("Label for A") == "two"
  }
}

test "a tab with unsaved lines warns before it replaces those that another tab has laid since" {
  set_time_limit(120s)
  tab = open_with_unsaved_lines()
  tab.set_storage_full(false)
  other = open_in_second_tab()
  tab.store_file("portraits/another", "".bytes)
  expect warnings(tab) == [measurements_warning]
  lay_line(other, 77)
  clash = "Mabel was also measured in another tab. "
    + "Download those measurements there, before a save here replaces them."
  expect warnings(tab) == [clash, measurements_warning] and rows(other) == ["A 10 µm", "B 77 µm"]
  lay_line(tab, 40)
  expect warnings(tab) == [clash] and rows(other) == rows(tab)
}

test "another tab that removes the last saved line brings no clash, and unsaved lines outlast it" {
  set_time_limit(120s)
  tab = open_fresh_mabel()
  lay_line(tab, 10)
  expect warnings(tab) == []
  tab.set_storage_full(true)
  lay_line(tab, 20)
  expect warnings(tab) == [measurements_warning]
  tab.set_storage_full(false)

  other = open_in_second_tab()
  other.click("Remove A")
  expect warnings(tab) == [measurements_warning] and rows(tab) == ["A 10 µm", "B 20 µm"]
  expect rows(other) == [] and not tab.has_text(css("body"), "another tab")
  lay_line(tab, 40)
  expect warnings(tab) == []
  for one in [tab, other] { expect rows(one) == ["A 10 µm", "B 20 µm", "C 40 µm"] }
}

test "a measurement that's laid in another tab during the sweep isn't lost, saved or not" {
  set_time_limit(5m)
  is_saved = each(true, false)
  (tab, other) = (open_paused(), open_paused())
  file_rough(tab)
  sweep(tab, full_sweep[..10])
  other.set_storage_full(not is_saved)
  measure_newest(other)
  wait(1s)
  other.set_storage_full(false)

  // This tab can't know of a line that's only in the other, which keeps its own copy of the try.
  focus_on(tab, [105])
  expect take_news(tab) == [if is_saved { finished_news } else { replaces_one }]
  expect cards(other) == [finished_card, rough_card]
  expect other.has_text(css("body"), "measurements couldn't be saved") == not is_saved
  open_card(other, 2)
  lay_line(other, 10)
  expect cards(tab) == [finished_card, rough_card]
    and cards_after_reload(tab) == [finished_card, rough_card]
  open_card(tab, 2)
  expect rows(tab) == ["A 50 µm", "B 10 µm"]
}
