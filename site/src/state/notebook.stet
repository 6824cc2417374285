import page
import storage
import widgets/toasts
import ../canvas { to_png }
import ../rules/entry { Entry }
import ../rules/measurements { Measurements }
import ../rules/sitting { Sitting }

const folder = "portraits"

live saved = storage.records<Entry>(folder)

// The id of the entry that's shown at full size.
pub var opened: Text? = none

pub live entries = @saved.all
pub live is_open = @opened is some(id) and @entries.has(id)
pub live is_loading = @saved.is_loading
pub live is_unavailable = @saved.is_unavailable
pub live unreadable_count = @saved.unreadable.size
pub live newest_first = @entries.keys().sorted_by(id => (-@entries[id].taken.ms(), id))
pub live species_found = Set.of(@entries.map((_, entry) => entry.species))

pub fn add(sitting: Sitting) {
  entry = Entry(sitting, Clock.now(), to_png(sitting.portrait()), to_png(sitting.depth_map()))
  save(page.uuid(), entry, is_new: true)
}

// Changes a portrait's measurements, and saves them with it. `change` can reach nothing else of it.
pub fn measure(id: Str, change: fn(edit Measurements)) {
  before = copy (@entries.get(id) else return).measurements
  var measurements = copy before
  change(edit measurements)
  if measurements == before { return }
  @saved.change(id, entry => entry.measurements = copy measurements)
}

// From here until the entry is on disk, the browser asks before the page is left.
fn save(id: Str, take entry: Entry, is_new: Bool = false) {
  @saved.set(id, entry)
  report_on_saving(id, is_new)
}

action report_on_saving(id: Text, is_new: Bool) {
  overlap if running

  // There's no good news of a portrait until the browser has found it in storage.
  claim before toasts.show(_, kind) {
    kind == :error or Storage.get_file(key: "{folder}/{id}") returned :found(_)
  }

  is_on_disk = await reaches_disk(id)
  entry = @entries.get(id) else return
  if not is_on_disk {
    warning = "{entry.name}'s portrait couldn't be saved. Download it before you leave."
    toasts.show(warning, kind: :error, duration: 0s)
  } else if is_new {
    toasts.show("{entry.name} is in your notebook, {entry.percent_sharp}% sharp.", kind: :success)
  }
}

// The records' flags are about all of them together, so this looks for the entry's own file.
fn reaches_disk(id: Str) -> Bool {
  await until @saved.is_saved or @saved.has_failed

  // `has_failed` may be left from an earlier save, with this one yet to begin. Storage answers in
  // order, so it has begun by the end of one look, and is over by the end of the next.
  for _ in 0..2 {
    if await Storage.get_file("{folder}/{id}") is :found(_) { return true }
  }

  false
}

pub fn open(id: Str) { @opened = id }
pub fn close() { @opened = none }

pub action tear_out(id: Text) {
  overlap if running

  entry = copy (@entries.get(id) else return)
  close()
  @saved.remove(id)
  if await toasts.show_with_button("{entry.name}'s portrait was torn out.", "Undo") {
    save(id, entry)
  }
}
