// The keyboard, and the help sheet that lists it.
import browser
import widgets/dialog
import widgets/shortcuts { Command }
import ../rules/point { Point }
import ../state/microscope
import ../state/notebook
import ../state/ruler
import ../state/studio
import ./eyepiece

type Deed =
  | focus(microns: F64)
  | slide(Point)
  | change_lens(steps: Int)
  | next
  | follow
  | keep
  | measure
  | mark
  | pause
  | help

const commands: List<Command<Deed>> = [
  Command { id: :focus(-2), label: "Focus shallower", keys: "up" },
  Command { id: :focus(2), label: "Focus deeper", keys: "down" },
  Command { id: :change_lens(-1), label: "Weaker lens", keys: "q" },
  Command { id: :change_lens(1), label: "Stronger lens", keys: "e" },
  Command { id: :slide(Point(0, 30)), label: "Look up", keys: "w" },
  Command { id: :slide(Point(30, 0)), label: "Look left", keys: "a" },
  Command { id: :slide(Point(0, -30)), label: "Look down", keys: "s" },
  Command { id: :slide(Point(-30, 0)), label: "Look right", keys: "d" },
  Command { id: :slide(Point(0, 1)), label: "A hair up", keys: "shift+w" },
  Command { id: :slide(Point(1, 0)), label: "A hair left", keys: "shift+a" },
  Command { id: :slide(Point(0, -1)), label: "A hair down", keys: "shift+s" },
  Command { id: :slide(Point(-1, 0)), label: "A hair right", keys: "shift+d" },
  Command { id: :next, label: "Next creature", keys: "n" },
  Command { id: :follow, label: "Follow", keys: "f" },
  Command { id: :keep, label: "Keep as it is", keys: "k" },
  Command { id: :measure, label: "Ruler", keys: "r" },
  Command { id: :mark, label: "Mark a ruler's end", keys: "m" },
  Command { id: :pause, label: "Pause", keys: "p" },
  Command { id: :help, label: "Help", keys: "?" },
]

var listener = shortcuts.Listener()
var shows_help = false

// The arrows that have scrolled the page since they last went down.
var scrolling = Set<Text>()

// While someone is far down the notebook, no key works the microscope. An open portrait keeps its
// own keys, but they come here if nothing in it has the focus.
pub fn press(event: KeyEvent) {
  if is_left_to_scroll(event) or notebook.is_open or not eyepiece.is_on_screen { return }
  match @listener.press(event, commands) else return {
    :focus(microns) => microscope.turn_focus(microns)
    :slide(pixels) => microscope.step_by(pixels)
    :change_lens(steps) => microscope.step_lens(steps)
    :next => microscope.follow_next()
    :follow => microscope.toggle_following()
    :keep => studio.finish()
    :measure => ruler.toggle()
    :mark => ruler.mark()
    :pause => microscope.toggle_pause()
    :help => show_help()
  }
}

// An arrow that turned the focus with the eyepiece's middle out of sight could finish a portrait
// unseen. So could one that's still held from scrolling.
fn is_left_to_scroll(event: KeyEvent) -> Bool {
  if event.key is not ("ArrowUp" | "ArrowDown") { return false }
  if not event.repeat { _ = @scrolling.swap_remove(event.key) }

  // The Focus slider's own arrows are never for scrolling.
  if document.active_element?.id == "focus" { return false }
  if not eyepiece.is_middle_in_window() { @scrolling.add(event.key) }
  @scrolling.has(event.key)
}

pub fn show_help() { @shows_help = true }

pub view Help() {
  if @shows_help {
    <dialog.Dialog class="help light" aria-label="Help" on.close={@shows_help = false}>
      <div class="columns">
        <div class="stack wide">
          <h2>"Making a portrait"</h2>
          <ol>
            <li>
              "Drag the water to slide the stage. Click a creature, and the stage follows it."
            </li>
            <li>"Pick a lens. A stronger one shows finer detail, but a thinner slice of it."</li>
            <li>
              "When the creature rests, sweep the focus through its band on the slider. Only what the eyepiece shows is captured, so a hurried sweep leaves gaps to go back for. While a swimmer is passing, capturing waits for clear water."
            </li>
            <li>
              "When the band is all gold, the portrait goes into your notebook. One that's cut short goes in too, if it's at least half done. A finished portrait, which is 100% sharp, replaces your unfinished ones of the same creature under the same lens, except any that have measurements."
            </li>
          </ol>
          <p>"If they won't sit for long enough, Pause holds the whole drop still."</p>
          <h2>"Measuring a portrait"</h2>
          <p>
            "Open one in the notebook, and drag across it to lay a line, or press Add measurement. Escape cancels a drag. A portrait holds eight lines, and each can have a label."
          </p>
          <p>
            "Adjust gives a line two handles. Drag one, or Tab to it and use the arrows: 1 µm, or 10 with Shift. Download has the lines and a key, and Download measurements gives a table of them all."
          </p>
          <button class="primary" on.click={@shows_help = false}>"Back to the drop"</button>
        </div>
        <shortcuts.Sheet commands={commands}/>
      </div>
    </dialog.Dialog>
  }
}
