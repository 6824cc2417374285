// Laying lines on an open portrait, and their rows beside it.
import widgets/toasts
import ../rules/entry { Entry }
import ../rules/measurements { Laying, Letter, Line, cut_to_fit, label_from }
import ../rules/point { Point }
import ../state/notebook

// Returns the letter that the line got, if it was kept.
pub fn lay(id: Str, line: Line) -> Letter? {
  var laying: Laying? = none
  notebook.measure(id, measurements => laying = measurements.lay(line))
  if laying == :too_many { toasts.show("Eight is the most. Remove one first.") }
  if laying is some(:laid(letter)) { letter } else { none }
}

pub fn add_level_line(id: Str) -> Letter? {
  lay(id, Line { first: Point(-25, 0), second: Point(25, 0) })
}

// `on.adjust` says which line should have the handles, if any.
pub view Rows(id: Str, entry: Entry, adjusted: Letter?, can_adjust: Bool, on.adjust: Letter?) {
  fn remove(letter: Letter) {
    notebook.measure(id, measurements => measurements.remove(letter))
    if letter == adjusted { on.adjust(none) }
  }

  // The list takes the focus from a row that's removed.
  <ul tabindex="-1">
    for (letter, line) in entry.measurements.by_letter() key letter {
      <li class="measurement">
        <span class="reading"><strong>{letter.capital}</strong>" {line.microns()} µm"</span>
        <LabelField id={id} letter={letter} label={line.label}/>
        <button
          class="small ghost"
          aria-label="Adjust {letter.capital}"
          aria-pressed={can_adjust and letter == adjusted}
          disabled={not can_adjust}
          on.click={on.adjust(if letter == adjusted { none } else { letter })}
        >
          "Adjust"
        </button>
        <button class="small ghost" aria-label="Remove {letter.capital}" on.click={remove(letter)}>
          "Remove"
        </button>
      </li>
    }
  </ul>
}

view LabelField(id: Str, letter: Letter, label: Str) {
  // The label has lost its outer spaces, but the field needs them while it's being typed in.
  var typed = ""

  <input
    aria-label="Label for {letter.capital}"
    placeholder="Label"
    autocomplete="off"
    value={if label_from(@typed) == label { @typed } else { label }}
    on.input={
      @typed = cut_to_fit(value)
      notebook.measure(id, measurements => measurements.relabel(letter, value))
    }
    on.blur={@typed = ""}
  />
}
