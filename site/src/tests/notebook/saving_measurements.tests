// No measurement is lost without a warning.
import sim { always }
import test_tabs { css, wait }
import ../helpers/messages { measurements_warning, portrait_warning, warnings }
import ../helpers/notebook {
  captions, download, file_and_open, open_fresh_mabel, open_with_unsaved_lines, rows_after_reload,
}
import ../helpers/portrait { lay_line }

with test_tabs

test "with storage full, lines stay for this visit with one warning, and what was saved stays saved" {
  set_time_limit(120s)
  tab = open_with_unsaved_lines()
  wait(15s)
  expect warnings(tab) == [measurements_warning]

  // Even on a phone the warning doesn't cover Download, whose key has three rows and a margin.
  tab.resize(390, 740)
  tab.scroll_by(css("dialog"), 0, 2000)
  expect not tab.bounding_box("Download").overlaps(tab.bounding_box(css(".toast")))
  expect download(tab, "Download").body.be32(20) == 820 + 4 * 32
  expect rows_after_reload(tab) == ["A 10 µm"]
}

test "once there's room, the next line saves them all, and the warning goes" {
  set_time_limit(120s)
  tab = open_with_unsaved_lines()
  tab.set_storage_full(false)
  expect warnings(tab) == [measurements_warning]
  lay_line(tab, 40)
  expect warnings(tab) == []
  expect rows_after_reload(tab) == ["A 10 µm", "B 20 µm", "C 30 µm", "D 40 µm"]
}

test "every kind of change is warned of, even after a warning has been dismissed" {
  set_time_limit(120s)
  tab = open_with_unsaved_lines()
  for change in ["label", "nudge", "remove"] {
    tab.click(css(".toast[data-kind=error] button", text: "×"))
    expect warnings(tab) == []
    match change {
      "label" => tab.type("Label for A", "speck")
      "nudge" => {
        tab.click("Adjust A")
        tab.press("left")
      }
      else => tab.click("Remove A")
    }

    expect warnings(tab) == [measurements_warning]
  }
}

test "each portrait has its own warnings, which all go when a later save has kept them" {
  set_time_limit(120s)
  tab = open_with_unsaved_lines()
  tab.click("Close")
  file_and_open(tab)
  expect warnings(tab) == [portrait_warning, measurements_warning]
  lay_line(tab, 50)
  expect warnings(tab) == [measurements_warning, portrait_warning, measurements_warning]

  // Neither of those portraits is the one that's saved now.
  tab.click("Close")
  tab.set_storage_full(false)
  tab.press_in("Take another", "enter")
  file_and_open(tab)
  expect warnings(tab) == []
  expect rows_after_reload(tab, position: 2) == ["A 50 µm"]
  expect captions(tab, 3)[2].ends_with("3 measurements")
}

test "the warning goes with a portrait that's torn out, and is back if Undo can't save its lines" {
  set_time_limit(120s)
  tab = open_with_unsaved_lines()
  tab.click("Tear out")
  expect warnings(tab) == []
  tab.click("Undo")
  expect warnings(tab).count(text => text == measurements_warning) == 1
  expect captions(tab, 1)[0].ends_with("3 measurements")
}

test "an Undo that can't be saved warns of the portrait, and then of its lines" {
  set_time_limit(120s)
  tab = open_fresh_mabel()
  lay_line(tab, 10)
  tab.click("Tear out")
  expect warnings(tab) == []
  tab.set_storage_full(true)
  tab.click("Undo")
  expect warnings(tab) == [measurements_warning, portrait_warning]
}

test "quick changes that are saved bring no warning, even just after a failure" {
  set_time_limit(120s)
  tab = open_with_unsaved_lines()
  tab.click(css(".toast[data-kind=error] button", text: "×"))
  tab.set_storage_full(false)
  always(
    () => tab.count(css(".toast[data-kind=error]")) == 0,
    () => {
      tab.type("Label for B", "pink speck")
      wait(1s)
    },
  )

  expect rows_after_reload(tab).size == 3 and tab.value("Label for B") == "pink speck"
}
