// What goes into the notebook, and what its cards and notices say.
import test_tabs { css, wait }
import ../helpers/microscope { focus_on, frame, full_sweep, open_microscope, pick_lens, text_of }
import ../helpers/notebook { captions, keep_sweep, tear_out }

with test_tabs

test "a full sweep goes into the notebook once, and is still there after a reload" {
  set_time_limit(120s)
  tab = open_microscope()
  expect tab.has_text(css(".blank"), "The pages are blank")
  focus_on(tab, full_sweep)
  focus_on(tab, [100, 90])
  expected = "20 µm Mabel Lantern globe, 190 µm 20× · 11 frames · 100% sharp"
  expect captions(tab, 1) == [expected] and tab.is_disabled("Keep as it is")
  tab.click("Next creature")
  wait(1s)
  tab.reload()
  expect captions(tab, 1) == [expected] and tab.count(css(".blank")) == 0
}

test "every lens gives the same length and the same scale bar, and the newest comes first" {
  set_time_limit(120s)
  tab = open_microscope()
  for index, lens in ["5×", "10×", "20×", "40×"] {
    tab.click(lens)
    keep_sweep(tab, [70 + index])
    expect captions(tab, index + 1)[0]
      .starts_with("20 µm Mabel Lantern globe, 190 µm {lens} · 1 frame ·")
  }

  // Each picture is 224 microns across.
  pictures = tab.bounding_boxes(css(".entry img"))
  for index, bar in tab.bounding_boxes(css(".entry .bar")) {
    expect (bar.width / pictures[index].width * 224.0).is_near(20.0, 0.1)
  }

  expect text_of(tab, ".totals, .found") == "4 portraits, 1 of 9 species | Lantern globe , found"
}

test "a sweep that's cut short is kept only if it's half done" {
  set_time_limit(120s)
  tab = open_microscope()
  focus_on(tab, full_sweep[..5])
  pick_lens(tab, "10×")
  expect text_of(tab, ".tally") == "No frames yet"
  focus_on(tab, [37, 48, 59, 65])
  tab.click("Next creature")
  expect captions(tab, 1) == ["20 µm Mabel Lantern globe, 190 µm 10× · 4 frames · 50% sharp"]
  expect text_of(tab, ".easel h2, .tally") == "Iris | No frames yet"
}

test "a creature that wakes ends its portrait, and its next rest starts a new one" {
  set_time_limit(120s)
  tab = open_microscope()
  focus_on(tab, [35, 42])
  wait(17s)
  expect tab.is_visible("Mabel moved before the portrait was half done.")
  wait(7s)
  focus_on(tab, [60, 67, 74, 81, 88, 95])
  wait(15s)
  expect captions(tab, 1) == ["20 µm Mabel Lantern globe, 190 µm 20× · 6 frames · 54% sharp"]
}

test "the checklist slides to the nearest of a species" {
  set_time_limit(120s)
  tab = open_microscope()
  tab.point_at(css("#map"), 600, 200)
  tab.pointer_down()
  tab.pointer_up()
  tab.click("Frost star")
  expect text_of(tab, ".easel h2") == "Caspar"
}

test "a portrait that's been torn out isn't said to be in the notebook" {
  set_time_limit(120s)
  tab = open_microscope()
  focus_on(tab, full_sweep)
  tear_out(tab, 1)
  expect text_of(tab, ".totals") == "0 portraits, 0 of 9 species"
  expect not tab.has_text(css(".easel"), "notebook")
}

test "a notebook whose portrait can't be read isn't called blank" {
  set_time_limit(120s)
  tab = open_microscope()
  tab.store_file("portraits/old", "\{}".bytes)
  tab.reload()
  wait(1s)
  expect tab.count(css(".blank")) == 0
}

test "the advice for a filed portrait holds however it then leaves the notebook, or fails to stay" {
  set_time_limit(5m)
  fate = each("kept", "torn out here", "torn out in another tab", "no room")
  tab = open_microscope()
  tab.set_storage_full(fate == "no room")
  focus_on(tab, full_sweep)
  wait(1s)
  if fate.starts_with("torn") {
    tearer = if fate == "torn out here" { tab } else { open_microscope() }
    tear_out(tearer, 1)
    wait(1s)
  }

  says_it_is_kept = tab.has_text(css(".advice"), "notebook")
  expect tab.is_visible("Your changes couldn't be saved on this device.") == (fate == "no room")
  tab.reload()
  wait(1s)
  is_kept = tab.count(css(".entry")) == 1
  expect is_kept == (fate == "kept") and (is_kept or not says_it_is_kept)
}

test "every saved portrait is either shown or owned up to, and a bad one is left as it was" {
  set_time_limit(5m)
  good = `{"name":"Mabel","species":"lantern","length":190,"width":224,"lens":"low","frames":1,`
    + `"percent_sharp":14,"top":32,"bottom":108,"taken":"2027-01-01T00:00:00Z",`
    + `"photo":"","depth_map":""}`
  bad = each("", good.first_bytes(40), good.replace("lantern", "kraken"), good.replace("224", "0"))
  (good_count, bad_count) = each((0, 1), (1, 2))
  tab = open_microscope()
  for index in 0..good_count { tab.store_file("portraits/good-{index}", good.bytes) }
  for index in 0..bad_count { tab.store_file("portraits/bad-{index}", bad.bytes) }
  tab.reload()
  wait(1s)
  expect tab.count(css(".entry")) == good_count and tab.count(css(".blank")) == 0
  expect text_of(tab, ".notebook .alert")
    == "{["1 saved portrait", "2 saved portraits"][bad_count - 1]} couldn't be read."

  keep_sweep(tab, [70])
  _ = captions(tab, good_count + 1)
  expect tab.stored_file("portraits/bad-0")?.text() == bad
}
