// While a change to a portrait is unsaved, the records don't take in what another tab saves of it,
// and the next save here would replace that. So this watches its file in the meantime.
import widgets/toasts
import ../rules/entry { Entry }
import ../rules/measurements { Measurements }
import ../rules/sharing { response_to }
import ./records

// `started_from` are the lines that were on disk when the save failed.
internal action watch_while_unsaved(id: Text, started_from: Measurements) {
  skip if running for id

  var known = started_from
  while not records.is_all_saved {
    seen = records.saves_elsewhere
    if await records.entry_on_disk(id) is some(theirs) {
      match response_to(theirs.measurements, known, records.entries.get(id)?.measurements) {
        :ignore => {}
        :take_in => records.put(id, theirs)
        :bring_back => bring_back(id, theirs)
        :warn => return warn_of_clash(theirs.name)
      }

      known = theirs.measurements
    }

    await until records.saves_elsewhere != seen or records.is_all_saved
  }
}

// Both of these messages stay, since whoever should read them is in the other tab.
fn bring_back(id: Str, theirs: Entry) {
  records.put(id, theirs)
  toasts.show(
    "{theirs.name}'s portrait is back, since it was measured in another tab.",
    duration: 0s,
  )
}

fn warn_of_clash(name: Str) {
  toasts.show(
    "{name} was also measured in another tab. Download those measurements there, before a save here replaces them.",
    kind: :error,
    duration: 0s,
  )
}
