// What the notebook shows, and what a viewer can do with it. Each change goes on to saving.stet.
import page
import widgets/toasts
import ../canvas { to_png }
import ../rules/entry { Entry }
import ../rules/measurements { Measurements }
import ../rules/sitting { Sitting }
import ./records
import ./replacing
import ./saving

// The id of the entry that's shown at full size.
pub var opened: Text? = none

pub live is_open = @opened is some(id) and records.entries.has(id)

pub live newest_first =
  records.entries.keys().sorted_by(id => (-records.entries[id].taken.ms(), id))

pub live species_found = Set.of(records.entries.map((_, entry) => entry.species))

pub live has_measurements =
  records.entries.any((_, entry) => not entry.measurements.lines.is_empty())

pub fn open(id: Str) { @opened = id }
pub fn close() { @opened = none }

pub fn add(sitting: Sitting) {
  entry = Entry(sitting, Clock.now(), to_png(sitting.portrait()), to_png(sitting.depth_map()))
  id = page.uuid()
  saving.put_new(id, entry)
  replacing.announce_and_replace(id)
}

// Changes a portrait's measurements, and saves them with it. `change` can reach nothing else of it.
pub fn measure(id: Str, change: fn(edit Measurements)) {
  before = copy (records.entries.get(id) else return).measurements
  var measurements = copy before
  change(edit measurements)
  if measurements != before { saving.put_lines(id, measurements) }
}

pub action tear_out(id: Text) {
  overlap if running

  entry = copy (records.entries.get(id) else return)
  close()
  saving.remove(id)
  offer_undo(id, entry)

  // If another tab brings it back, Undo would put the old lines in place of that tab's.
  await until records.entries.has(id) or not offer_undo.running_for(id)
  offer_undo.stop_for(id)
}

action offer_undo(id: Text, entry: Entry) {
  restart if running for id

  if await toasts.show_with_button("{entry.name}'s portrait was torn out.", "Undo") {
    saving.put_back(id, entry)
  }
}
