// Creatures keep their identities when they cross, or are out of view or out of focus.
import test_tabs { BrowserTab, css, wait }
import ../helpers/microscope {
  choose, focus_on, frame, open_microscope, place_on_map, text_of, wait_for_a_rest_in_clear_water,
}
import ../helpers/notebook { captions }
import ../../rules/creature { Creature }
import ../../rules/drop { creature_named, creatures }
import ../../rules/point { Point }

with test_tabs

fn place_of(name: Str, time: Size) -> Point {
  center = (creature_named(name) else panic("it's in the drop")).pose(time).center
  Point(center.x.round(), center.y.round())
}

// Otto swims over Caspar's middle at 35.25 seconds. This runs the drop until 34.
fn just_before_crossing(name: Str) -> BrowserTab {
  tab = open_microscope()
  choose(tab, name)
  wait(33.5s)
  tab
}

test "the stage and the name stay with whoever is followed, as one crosses the other" {
  set_time_limit(5m)
  name = each("Otto", "Caspar")
  tab = just_before_crossing(name)
  for step in 1..=12 {
    focus_on(tab, [10 * step])
    place = place_of(name, 34_000 + 250 * step)
    expect text_of(tab, ".name text, .easel h2") == "{name} | {name}"
    expect place_on_map(tab, ".field") == place and place_on_map(tab, ".chosen") == place
  }

  expect place_of("Otto", 35_250) == Point(497, 81) and place_of("Caspar", 35_250) == Point(507, 79)
}

test "a swimmer who takes the middle of the field doesn't take over a sweep" {
  set_time_limit(5m)
  tab = open_microscope()
  choose(tab, "Caspar")
  wait(30s)
  focus_on(tab, [21])
  wait(3.25s)

  // This lets go of Caspar, and puts the stage in Otto's way.
  tab.press("s")
  focus_on(tab, List.filled_by(19, step => 7 + 7 * step))
  expect text_of(tab, ".easel h2, .tally") == "Caspar | 4% sharp, from 1 frame"
  wait(2 * frame)
  focus_on(tab, List.filled_by(10, step => 28 + 7 * step))
  expect captions(tab, 1) == ["50 µm Caspar Frost star, 220 µm 20× · 11 frames · 100% sharp"]
}

test "a swimmer who leaves the view and the focus is the same one when it's found" {
  set_time_limit(5m)
  tab = open_microscope()
  choose(tab, "Otto")
  wait(1.5s)
  tab.click("Follow")
  focus_on(tab, [0])
  wait(20s)
  expect tab.count(css(".arrow")) == 1 and text_of(tab, ".name text") == "Otto"
  expect place_on_map(tab, ".field") == place_of("Otto", 0)
  tab.click("Follow")
  wait(2s)
  expect text_of(tab, ".easel h2, .kind") == "Otto | Velvet slipper, 205 µm"
  expect place_on_map(tab, ".field") == place_of("Otto", 24_000) and tab.count(css(".arrow")) == 0
}

test "all 27 are filed under their own names, and each portrait leads back after a reload" {
  set_time_limit(10m)
  tab = open_microscope()
  tab.click("5×")
  var sitters = List<Creature>()
  for count in 1..=27 {
    sitter = creature_named(text_of(tab, ".easel h2")) else panic("it's in the drop")
    wait_for_a_rest_in_clear_water(tab)
    tab.click("Pause")
    focus_on(tab, [15, 34, 53, 72, 91, 110, 129])
    tab.click("Pause")
    caption = captions(tab, count)[0]
    expect caption.contains(" µm {sitter.name} {sitter.species.title}, {sitter.length} µm 5×")
    expect caption.ends_with(" 100% sharp")
    sitters.push(sitter)
    tab.click("Next creature")
    wait(frame)
  }

  expect creatures.all(creature => sitters.has(creature))
  wait(1s)
  tab.reload()
  _ = captions(tab, 27)
  expect text_of(tab, ".totals") == "27 portraits, 9 of 9 species"
  for index, sitter in sitters {
    tab.click(css(".entries li:nth-last-child({index + 1}) .entry"))
    tab.click("Find {sitter.name}")
    expect text_of(tab, ".easel h2, .kind")
      == "{sitter.name} | {sitter.species.title}, {sitter.length} µm"
  }
}
