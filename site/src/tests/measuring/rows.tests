// A portrait's rows, and how they're kept.
import test_tabs { css, wait }
import ../helpers/microscope { open_paused }
import ../helpers/notebook { captions, file_rough, open_card, open_fresh_mabel, rows_after_reload }
import ../helpers/portrait { rows }

with test_tabs

test "a label is saved as it's typed, without its outer spaces, and the card counts the lines" {
  set_time_limit(120s)
  tab = open_fresh_mabel()
  card = captions(tab, 1)[0]
  tab.click("Add measurement")
  expect rows(tab) == ["A 50 µm"] and captions(tab, 1) == ["{card} 1 measurement"]
  tab.click("Add measurement")
  tab.type("Label for B", "  pink speck, near rim ")
  expect tab.value("Label for B") == "  pink speck, near rim "
  wait(1s)
  tab.reload()
  expect captions(tab, 1) == ["{card} 2 measurements"]
  open_card(tab, 1)
  expect tab.value("Label for A") == "" and tab.value("Label for B") == "pink speck, near rim"
  for letter in ["A", "B"] { tab.click("Remove {letter}") }
  expect rows(tab) == [] and captions(tab, 1) == [card]
}

test "a ninth line is refused, a removed line's letter is used again, and a label stops at 24" {
  set_time_limit(5m)
  tab = open_fresh_mabel()
  for _ in 0..8 { tab.click("Add measurement") }
  all_eight = "A B C D E F G H".words().list().map(letter => "{letter} 50 µm")
  expect rows(tab) == all_eight and not tab.is_visible("Eight is the most. Remove one first.")
  tab.click("Add measurement")
  expect rows(tab) == all_eight and tab.is_visible("Eight is the most. Remove one first.")

  tab.type("Label for C", "W".repeat(25))
  expect tab.value("Label for C") == "W".repeat(24)
  tab.click("Remove C")
  expect rows(tab) == all_eight[..2] + all_eight[3..]
  tab.click("Add measurement")
  expect rows(tab) == all_eight and tab.value("Label for C") == ""
}

test "a card and a handle have names, Ctrl and Alt move no end, and a full label drops its end" {
  set_time_limit(120s)
  tab = open_paused()
  file_rough(tab)
  card = "Open Mabel, 20× · 2 frames · 18% sharp"
  expect tab.name_of(css(".entry")) == card
  open_card(tab, 1)
  tab.click("Add measurement")
  for key in ["ctrl+left", "alt+down"] { tab.press(key) }
  expect rows(tab) == ["A 50 µm"]
  tab.press("left")
  expect rows(tab) == ["A 51 µm"] and tab.name_of(css(".handle:focus")) == "A's first end, 51 µm"

  tab.type("Label for A", "daughter colony, upper 2")
  for key in ["home", "b", "i", "g", "space"] { tab.press(key) }
  expect tab.value("Label for A") == "big daughter colony, upp"
  wait(1s)
  expect rows_after_reload(tab) == ["A 51 µm"]
  expect tab.value("Label for A") == "big daughter colony, upp"
  tab.click("Close")
  expect tab.name_of(css(".entry")) == "{card}, 1 measurement"
}

test "rows come and go without moving the picture, and fit a window of any size" {
  set_time_limit(5m)
  tab = open_fresh_mabel()
  (width, height) = each((340, 640), (640, 1400), (844, 390), (1280, 800))
  wait(6s)
  tab.resize(width, height)
  before = tab.bounding_box(css("#plate"))
  for _ in 0..8 { tab.click("Add measurement") }
  tab.focus("Close")
  tab.scroll_by("Close", 0, -2000)
  expect tab.bounding_box(css("#plate")) == before
  expect not tab.overflows_horizontally(css("dialog, .notes"))
}

test "a portrait that was saved before there were measurements opens, and can be measured" {
  set_time_limit(120s)
  tab = open_fresh_mabel()
  photo = tab.attribute(css(".entry img"), "src")?.strip_prefix("data:image/png;base64,")
    else panic("it has a PNG")
  saved = `{"name":"Iris","species":"window","length":140,"width":160,"lens":"low","frames":1,`
    + `"percent_sharp":14,"top":32,"bottom":108,"taken":"2027-01-01T00:00:00.250Z",`
    + "\"photo\":\"{photo}\",\"depth_map\":\"{photo}\"}"
  tab.store_file("portraits/old", saved.bytes)
  tab.reload()
  expect captions(tab, 2)[1] == "20 µm Iris Rose window, 140 µm 10× · 1 frame · 14% sharp"
  open_card(tab, 2)
  tab.click("Add measurement")
  wait(1s)

  // Its pixels, its date and all the rest are as they were, and Mabel still has no lines.
  expect tab.stored_file("portraits/old")?.text().starts_with(saved[..saved.size - 1]) == true
  expect captions(tab, 2).map(card => card.ends_with("1 measurement")) == [false, true]
}
