// The keyboard, and the list of its keys for Help.
import browser
import widgets/shortcuts { Command }
import ../rules/point { Point }
import ../state/microscope
import ../state/notebook
import ../state/ruler
import ../state/studio
import ./eyepiece
import ./help

type Deed =
  | focus(microns: F64)
  | slide(Point)
  | change_lens(steps: Int)
  | next
  | follow
  | keep
  | measure
  | mark
  | pause
  | help

const commands: List<Command<Deed>> = [
  Command { id: :focus(-2), label: "Focus shallower", keys: "up" },
  Command { id: :focus(2), label: "Focus deeper", keys: "down" },
  Command { id: :change_lens(-1), label: "Weaker lens", keys: "q" },
  Command { id: :change_lens(1), label: "Stronger lens", keys: "e" },
  Command { id: :slide(Point(0, 30)), label: "Look up", keys: "w" },
  Command { id: :slide(Point(30, 0)), label: "Look left", keys: "a" },
  Command { id: :slide(Point(0, -30)), label: "Look down", keys: "s" },
  Command { id: :slide(Point(-30, 0)), label: "Look right", keys: "d" },
  Command { id: :slide(Point(0, 1)), label: "A hair up", keys: "shift+w" },
  Command { id: :slide(Point(1, 0)), label: "A hair left", keys: "shift+a" },
  Command { id: :slide(Point(0, -1)), label: "A hair down", keys: "shift+s" },
  Command { id: :slide(Point(-1, 0)), label: "A hair right", keys: "shift+d" },
  Command { id: :next, label: "Next creature", keys: "n" },
  Command { id: :follow, label: "Follow", keys: "f" },
  Command { id: :keep, label: "Keep as it is", keys: "k" },
  Command { id: :measure, label: "Ruler", keys: "r" },
  Command { id: :mark, label: "Mark a ruler's end", keys: "m" },
  Command { id: :pause, label: "Pause", keys: "p" },
  Command { id: :help, label: "Help", keys: "?" },
]

var listener = shortcuts.Listener()

// The arrows that have scrolled the page since they last went down.
var scrolling = Set<Text>()

// While someone is far down the notebook, no key works the microscope. An open portrait keeps its
// own keys, but they come here if nothing in it has the focus.
pub fn press(event: KeyEvent) {
  remember_if_scrolling(event)
  if is_for_scrolling(event) or notebook.is_open or not eyepiece.is_any_part_in_window { return }
  match @listener.press(event, commands) else return {
    :focus(microns) => microscope.turn_focus(microns)
    :slide(pixels) => microscope.step_by(pixels)
    :change_lens(steps) => microscope.step_lens(steps)
    :next => microscope.follow_next()
    :follow => microscope.toggle_following()
    :keep => studio.keep()
    :measure => ruler.toggle()
    :mark => ruler.mark()
    :pause => microscope.toggle_pause()
    :help => help.open()
  }
}

// An arrow that turned the focus with the eyepiece's middle out of sight could finish a portrait
// unseen. So could one that's still held from scrolling.
fn remember_if_scrolling(event: KeyEvent) {
  if event.key is not ("ArrowUp" | "ArrowDown") { return }
  if not event.repeat { _ = @scrolling.swap_remove(event.key) }
  if not is_in_slider() and not eyepiece.is_middle_in_window() { @scrolling.add(event.key) }
}

fn is_for_scrolling(event: KeyEvent) -> Bool { @scrolling.has(event.key) and not is_in_slider() }

// The Focus slider's own arrows are never for scrolling.
fn is_in_slider() -> Bool { document.active_element?.id == "focus" }

pub view KeyList() { <shortcuts.Sheet commands={commands}/> }
