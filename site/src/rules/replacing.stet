// Decides which of the notebook's portraits a newly filed one replaces.
import ./entry { Entry }

// `entries` is the notebook as it is now, and `earlier` has the ids that were in it when `filed`
// came. A try that has been measured stays, since its lines would go with it and there's no Undo.
pub fn replaced_by(filed: Entry, earlier: [Text], entries: Map<Text, Entry>) -> List<Text> {
  // Nothing goes that someone would miss.
  claim every id in result {
    entries.get(id) is some(gone)
      and gone.percent_sharp != 100
      and gone.name == filed.name
      and gone.lens == filed.lens
      and gone.measurements.lines.size == 0
  }

  claim result.is_empty() or filed.percent_sharp == 100
  claim every id in result { earlier.has(id) }

  // Every other try does go.
  claim every id in earlier {
    if entries.get(id) is some(entry)
        and filed.percent_sharp == 100
        and entry.percent_sharp < 100
        and entry.name == filed.name
        and entry.lens == filed.lens
        and entry.measurements.lines.size == 0 {
      result.has(id)
    }
  }

  earlier.filter(id => entries.get(id) is some(entry) and replaces(filed, entry))
}

fn replaces(filed: Entry, other: Entry) -> Bool {
  is_finished(filed)
    and not is_finished(other)
    and other.name == filed.name
    and other.lens == filed.lens
    and other.measurements.lines.is_empty()
}

fn is_finished(entry: Entry) -> Bool { entry.percent_sharp == 100 }
