// Decides what a tab does when another saves a portrait that it has an unsaved change to.
import ./measurements { Measurements }

// Unless the other tab's portrait is taken in or brought back, the next save here replaces it.
pub type Response = ignore | take_in | bring_back | warn

// `theirs` are the lines on disk now, and `known` those that were there at the last look. `own` are
// this tab's, or none if it has removed the portrait.
pub fn response_to(theirs: Measurements, known: Measurements, own: Measurements?) -> Response {
  // A line that the other tab has laid or changed is never passed over, unless this one has it too.
  claim if result == :ignore {
    own == some(theirs)
      or every letter, line in theirs.lines { known.lines.get(letter) == some(line) }
  }

  // Nor are lines that are only in this tab given up for it, and only those call for a warning.
  claim if result == :take_in { own == some(known) }
  claim if result == :warn { own is some(lines) and lines != known }

  // A portrait comes back just if it has a new or changed line.
  claim (result == :bring_back)
    == (own is none and any letter, line in theirs.lines { known.lines.get(letter) != some(line) })

  is_measured = theirs.lines.any((letter, line) => known.lines.get(letter) != some(line))
  lines = own else return if is_measured { :bring_back } else { :ignore }
  if theirs == known or theirs == lines { return :ignore }
  if lines == known { return :take_in }
  if theirs.lines.is_empty() { :ignore } else { :warn }
}
