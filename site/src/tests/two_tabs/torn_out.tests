// A Tear out that couldn't be saved must not cost another tab its lines. A removal takes no room,
// so it only fails if it's saved along with something that does.
import random
import test_tabs { BrowserTab, css, role, wait }
import ../helpers/messages { finished_news, take_news }
import ../helpers/microscope { full_sweep, open_paused, pick_lens, slide_to, sweep }
import ../helpers/notebook { cards, file_rough, open_card, tear_out }
import ../helpers/portrait { drag_on_portrait, lay_line, rows }
import ../../rules/point { Point }

with test_tabs

const is_back = "Mabel's portrait is back, since it was measured in another tab."

// The oldest portrait is the one that these tests tear out.
fn open_oldest(tab: BrowserTab) {
  if tab.count(css("dialog")) == 0 { open_card(tab, cards(tab).size) }
}

fn expect_everywhere(tabs: [BrowserTab], card_count: Int, oldest_rows: [Text]) {
  for is_reloaded in [false, true] {
    for tab in tabs {
      if is_reloaded { tab.reload() }
      expect cards(tab).size == card_count
      open_oldest(tab)
      expect rows(tab) == oldest_rows
    }
  }
}

test "after Tear out and Undo with storage full, a try that another tab measures isn't replaced" {
  set_time_limit(5m)
  tab = open_paused()
  file_rough(tab)
  tab.set_storage_full(true)
  file_rough(tab, lens: "40×")
  tear_out(tab, 2)
  wait(1s)
  tab.click("Undo")
  wait(1s)
  tab.set_storage_full(false)

  other = open_paused()
  open_oldest(other)
  lay_line(other, 77)
  pick_lens(tab, "20×")
  sweep(tab, full_sweep)
  expect take_news(tab) == [finished_news]
  expect_everywhere([tab, other], 3, ["A 77 µm"])
}

test "a portrait that's torn out with storage full comes back just if another tab measures it" {
  set_time_limit(5m)
  is_measured = each(true, false)
  tab = open_paused()
  file_rough(tab)
  tab.set_storage_full(true)
  for _ in 0..2 { file_rough(tab, lens: "40×") }
  tear_out(tab, 3)
  wait(1s)
  tab.set_storage_full(false)

  other = open_paused()
  open_oldest(other)
  if is_measured { lay_line(other, 77) }
  expect take_news(tab)
    == [if is_measured { is_back } else { "Mabel's portrait was torn out. Undo" }]
  file_rough(tab, lens: "40×")
  if is_measured {
    expect_everywhere([tab, other], 4, ["A 77 µm"])
  } else {
    expect_everywhere([tab, other], 3, [])
  }
}

test "an Undo is withdrawn once another tab's own unsaved line has brought the portrait back" {
  set_time_limit(5m)
  tab = open_paused()
  file_rough(tab)
  other = open_paused()
  open_oldest(other)
  other.set_storage_full(true)
  lay_line(other, 10)
  other.set_storage_full(false)
  tear_out(tab, 1)
  expect cards(tab).size == 0 and tab.count(role(:button, "Undo")) == 1
  lay_line(other, 77)
  expect cards(tab).size == 1 and tab.count(role(:button, "Undo")) == 0
  expect_everywhere([tab, other], 1, ["A 10 µm", "B 77 µm"])
}

test "a torn-out portrait comes back for a new label, but not for a line that's removed" {
  set_time_limit(5m)
  tab = open_paused()
  file_rough(tab)
  other = open_paused()
  open_oldest(other)
  for microns in [10.0, 20.0] { lay_line(other, microns) }
  tab.set_storage_full(true)
  file_rough(tab, lens: "40×")
  tear_out(tab, 2)
  wait(1s)
  tab.set_storage_full(false)
  other.click("Remove B")
  expect cards(tab).size == 1
  other.type("Label for A", "x")

  // The message waits for whoever was in the other tab.
  wait(30s)
  expect take_news(tab) == [is_back]
  expect_everywhere([tab, other], 2, ["A 10 µm"])
  expect tab.value("Label for A") == "x"
}

// What's done to one portrait, here while storage is full, or there while it has room.
type Step = tear_out_or_undo | lay_here | remove_here | lay_there | label_there | remove_there

// Toasts may cover a button, so these use the keyboard.
fn press_if_there(tab: BrowserTab, button: Str) {
  if tab.count(role(:button, button)) == 1 { tab.press_in(button, "enter") }
}

fn lines_in(tab: BrowserTab) -> List<Text> {
  rows(tab).map(row => "{row} {tab.value("Label for {row[..1]}")}")
}

// `number` makes a line or a label unlike any before it.
fn take_step(here: BrowserTab, there: BrowserTab, step: Step, number: Int) {
  is_here = step is :tear_out_or_undo | :lay_here | :remove_here
  is_torn_out = here.count(css(".entry")) == 1
  here.set_storage_full(is_here)
  if step == :tear_out_or_undo and not is_torn_out { begin_a_save(here) }
  if is_here and not is_torn_out { open_oldest(here) }
  match step {
    :tear_out_or_undo => press_if_there(here, if is_torn_out { "Undo" } else { "Tear out" })
    :lay_here => if not is_torn_out { drag_on_portrait(here, Point(-50, 0), Point(F64(number), 0)) }
    :remove_here => press_if_there(here, "Remove {rows(here).last()?.first_bytes(1) else "A"}")
    :lay_there => drag_on_portrait(there, Point(-50, 0), Point(F64(number), 0))
    :label_there => if not rows(there).is_empty() {
      there.type("Label for {rows(there)[0][..1]}", "{number}")
    }
    :remove_there => press_if_there(there, "Remove A")
  }

  wait(500ms)
}

// Any change to Hugo's portrait begins a save of all that's unsaved.
fn begin_a_save(tab: BrowserTab) {
  press_if_there(tab, "Close")
  tab.press_in(css(".entries li:first-child .entry"), "enter")
  tab.press_in(if rows(tab).is_empty() { "Add measurement" } else { "Remove A" }, "enter")
  tab.press_in("Close", "enter")
  wait(500ms)
}

test "whatever a tab couldn't save, it keeps what another then measures, or has lines and warns" {
  set_time_limit(10m)
  var rng = random.new(each(1, 2))
  here = open_paused()
  file_rough(here, lens: "5×")
  slide_to(here, "Hugo")
  file_rough(here)
  there = open_paused()
  open_oldest(there)

  for round in 0..12 {
    steps = List.filled_by(1 + rng.below(4), _ => Step.all[max(0, rng.below(8) - 2)])
      + [if rng.below(3) == 0 { Step.label_there } else { :lay_there }]
    var has_unsaved_lines = false
    for index, step in steps {
      if index == steps.size - 1 and rows(there).is_empty() {
        take_step(here, there, :lay_there, 90)
      }

      take_step(here, there, step, 5 * round + index)
      if here.has_text(css("body"), "Mabel's measurements couldn't") { has_unsaved_lines = true }
    }

    measured = lines_in(there)
    is_warned = has_unsaved_lines and here.has_text(css("body"), "also measured in another tab")
    press_if_there(here, "Undo")
    begin_a_save(here)
    kept = lines_in(there)
    if not is_warned { expect (steps, kept) == (steps, measured) }
    open_oldest(here)
    expect lines_in(here) == kept

    // The next round starts with at most one line.
    for row in rows(there) {
      if not row.starts_with("A") { there.click("Remove {row[..1]}") }
    }

    _ = take_news(here)
  }
}
