// A notebook of several portraits with measurements, and its table.
import test_tabs { BrowserTab, css, open_blank_tab, wait }
import ../helpers/microscope { slide_to, text_of }
import ../helpers/notebook { captions, download, file_and_open, open_card, open_fresh_mabel }
import ../helpers/portrait { drag_on_portrait, has_line_at, lay_line, measure_colony, rows }
import ../../rules/point { Point }

with test_tabs

// Files Mabel, Iris and Mabel again, and returns their times as the table should give them. The
// page shows minutes, so they're filed in different ones, and in a zone that's nine hours ahead.
fn file_three() -> (BrowserTab, List<Text>) {
  tab = open_blank_tab()
  tab.set_time_zone("Asia/Tokyo")
  tab.set_frame_rate(4)
  tab.visit("/")
  wait(4500ms)
  tab.click("Pause")
  var minutes = List<Text>()
  for index, name in ["Mabel", "Iris", "Mabel"] {
    slide_to(tab, name)
    file_and_open(tab)
    expect tab.has_text(css("dialog"), "Mar 1, 2027, 6:0{index}")
    minutes.push("2027-03-01T09:0{index}:")
    tab.click("Close")
    if index < 2 { wait(1m) }
  }

  (tab, minutes)
}

fn captions_after_reload(tab: BrowserTab) -> List<Text> {
  wait(1s)
  tab.reload()
  captions(tab, 3)
}

test "lines stay with their own portrait through a reload, Tear out and Undo, and make the table" {
  set_time_limit(5m)
  (tab, minutes) = file_three()
  before = captions(tab, 3)
  expect tab.is_disabled("Download measurements")
  open_card(tab, 3)
  facts = text_of(tab, ".notes > .facts")
  measure_colony(tab)
  after = before[..2] + ["{before[2]} 2 measurements"]
  expect captions_after_reload(tab) == after and not tab.is_disabled("Download measurements")

  open_card(tab, 3)
  expect has_line_at(tab, Point(-95, 0))
    and has_line_at(tab, Point(95, 0))
    and has_line_at(tab, Point(30, 40))
  expect not has_line_at(tab, Point(97, 0)) and text_of(tab, ".notes > .facts") == facts
  tab.click("Tear out")
  expect tab.is_disabled("Download measurements")
  tab.click("Undo")
  expect captions_after_reload(tab) == after
  open_card(tab, 3)
  expect rows(tab) == ["A 190 µm", "B 50 µm"] and tab.value("Label for A") == "whole colony"
  tab.click("Close")

  open_card(tab, 2)
  drag_on_portrait(tab, Point(-70, 0), Point(70, 0), width: 160.0)
  tab.type("Label for A", `rim, "outer"`)
  tab.click("Close")
  file = download(tab, "Download measurements")
  [mabel, iris] = [0, 1].map(index => {
    seconds = file.text().cut_text(minutes[index]).1 else panic("the table has that minute")
    "{minutes[index]}{(seconds[..2].to_int() else panic("they're digits")).zero_pad(2)}Z"
  }) else panic("there are two")

  expect file.name == "Pond measurements.csv"
  expect file.text().split_text("\r\n") == [
    "creature,species,lens,taken,letter,label,microns",
    "Iris,Rose window,20,{iris},A,\"rim, \"\"outer\"\"\",140",
    "Mabel,Lantern globe,20,{mabel},A,whole colony,190",
    "Mabel,Lantern globe,20,{mabel},B,,50",
    "",
  ]
}

test "the table goes by letter, and has lines that couldn't be saved" {
  set_time_limit(120s)
  tab = open_fresh_mabel()
  for microns in [10.0, 20.0] { lay_line(tab, microns) }
  wait(1s)
  tab.set_storage_full(true)
  lay_line(tab, 30)
  tab.click("Remove A")
  lay_line(tab, 40)
  tab.click("Close")
  lines = download(tab, "Download measurements").text().lines()[1..]
  expect lines.map(line => line.cut('Z').1 else "").join("") == ",A,,40,B,,20,C,,30"
}
