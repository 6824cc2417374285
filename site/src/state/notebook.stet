import page
import storage
import widgets/toasts
import ../canvas { to_png }
import ../rules/entry { Entry }
import ../rules/sitting { Sitting }

live saved = storage.records<Entry>("portraits")

// The id of the entry that's shown at full size.
pub var opened: Text? = none

pub live entries = @saved.all
pub live is_open = @opened is some(id) and @entries.has(id)
pub live is_loading = @saved.is_loading
pub live is_unavailable = @saved.is_unavailable
pub live unreadable_count = @saved.unreadable.size
pub live newest_first = @entries.keys().sorted_by(id => (-@entries[id].taken.ms(), id))
pub live species_found = Set.of(@entries.map((_, entry) => entry.species))

pub fn add(sitting: Sitting) {
  entry = Entry(sitting, Clock.now(), to_png(sitting.portrait()), to_png(sitting.depth_map()))
  toasts.show("{entry.name} is in your notebook, {entry.percent_sharp}% sharp.", kind: :success)
  save(page.uuid(), entry)
}

// From here until the entry is on disk, the browser asks before the page is left.
fn save(id: Str, take entry: Entry) { @saved.set(id, entry) }

pub fn open(id: Str) { @opened = id }
pub fn close() { @opened = none }

pub action tear_out(id: Text) {
  overlap if running

  entry = copy (@entries.get(id) else return)
  close()
  @saved.remove(id)
  if await toasts.show_with_button("{entry.name}'s portrait was torn out.", "Undo") {
    save(id, entry)
  }
}
