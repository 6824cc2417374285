// Makes each change to the notebook, and follows it until it's saved or warned of. There are two
// things to find out: whether a whole portrait has reached the disk (`confirm_portrait`), and what
// a failed save has put at risk (`follow_change`).
import widgets/toasts
import ../rules/entry { Entry }
import ../rules/measurements { Measurements }
import ./other_tabs
import ./records
import ./warnings

// Its caller confirms the portrait, since it has more to do once that's saved.
internal fn put_new(id: Str, take entry: Entry) {
  records.put(id, entry)
  follow_change(id)
}

internal fn put_back(id: Str, take entry: Entry) {
  records.put(id, entry)
  confirm_quietly(id)
  follow_change(id)
}

internal fn put_lines(id: Str, lines: Measurements) {
  records.put_lines(id, lines)
  follow_change(id)
}

internal fn remove(id: Str) {
  records.remove(id)
  follow_change(id)
  warnings.dismiss(:portrait(id))
  warnings.dismiss(:measurements(id))
}

// Says whether a portrait has reached the disk, and warns if it's in the notebook but hasn't.
internal fn confirm_portrait(id: Str) -> Bool {
  if await records.reaches_disk(id) { return true }
  if records.entries.get(id) is some(entry) { warnings.raise(:portrait(id), entry.name) }
  false
}

action confirm_quietly(id: Text) {
  overlap if running

  // A portrait that's put back brings no good news, and replaces nothing.
  claim toasts.show never called and records.remove never called

  await records.wait_until_loaded()
  _ = await confirm_portrait(id)
}

// If the save fails, this warns of any lines that are only in this tab. Even a change that leaves
// none, such as a removal, could then cost another tab its lines.
action follow_change(id: Text) {
  restart if running for id

  on_disk = await records.lines_after_failed_save(id) else return
  if records.entries.get(id) is some(entry) and entry.measurements != on_disk {
    warnings.raise(:measurements(id), entry.name)
  }

  other_tabs.watch_while_unsaved(id, on_disk)
}
