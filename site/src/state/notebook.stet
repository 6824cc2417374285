import json
import page
import storage
import widgets/toasts
import ../canvas { to_png }
import ../rules/entry { Entry }
import ../rules/measurements { Measurements }
import ../rules/replacing { replaced_by }
import ../rules/sitting { Sitting }

const folder = "portraits"

// What a warning is about, by its entry's id.
pub type Unsaved = portrait(Text) | measurements(Text)

live saved = storage.records<Entry>(folder)
live other_tabs = storage.watch("{folder}/", on.outside_change: @outside_saves += 1)
var outside_saves = 0

pub var warnings = Map<Unsaved, Text>()

// The id of the entry that's shown at full size.
pub var opened: Text? = none

pub live entries = @saved.all
pub live is_open = @opened is some(id) and @entries.has(id)
pub live is_loading = @saved.is_loading
pub live is_unavailable = @saved.is_unavailable
pub live unreadable_count = @saved.unreadable.size
pub live newest_first = @entries.keys().sorted_by(id => (-@entries[id].taken.ms(), id))
pub live species_found = Set.of(@entries.map((_, entry) => entry.species))
pub live has_measurements = @entries.any((_, entry) => not entry.measurements.lines.is_empty())

pub fn add(sitting: Sitting) {
  entry = Entry(sitting, Clock.now(), to_png(sitting.portrait()), to_png(sitting.depth_map()))
  save(page.uuid(), entry, is_new: true)
}

// Changes a portrait's measurements, and saves them with it. `change` can reach nothing else of it.
pub fn measure(id: Str, change: fn(edit Measurements)) {
  before = copy (@entries.get(id) else return).measurements
  var measurements = copy before
  change(edit measurements)
  if measurements == before { return }
  @saved.change(id, entry => entry.measurements = copy measurements)
  report_on_measurements(id)
}

// From here until the entry is on disk, the browser asks before the page is left.
fn save(id: Str, take entry: Entry, is_new: Bool = false) {
  @saved.set(id, entry)
  report_on_saving(id, is_new)
  report_on_measurements(id)
}

action report_on_saving(id: Text, is_new: Bool) {
  overlap if running

  // There's no good news of a portrait until the browser has found it in storage.
  claim before toasts.show(_, kind) {
    kind == :error or Storage.get_file(key: "{folder}/{id}") returned :found(_)
  }

  // Nor does it replace any until then, and those that go are the ones that the rule gave for it.
  claim before remove(gone) {
    is_new
      and Storage.get_file(key: "{folder}/{id}") returned :found(_)
      and any replaced_by(filed, _, notebook) returned replaced {
        identical(notebook.get(id), some(filed)) and replaced.has(gone)
      }
  }

  // What's filed or put back while this one is being saved isn't its to replace.
  await until not @saved.is_loading or @saved.is_unavailable
  earlier = @entries.keys()

  is_on_disk = await reaches_disk(id)
  entry = @entries.get(id) else return
  if not is_on_disk {
    warn(:portrait(id), "{entry.name}'s portrait couldn't be saved. Download it before you leave.")
  } else if is_new {
    replaced = replaced_by(entry, earlier, @entries)
    toasts.show(good_news(entry, replaced.size), kind: :success)
    for old_id in replaced { remove(old_id) }
  }
}

fn good_news(entry: Entry, replaced_count: Int) -> Text {
  news = "{entry.name} is in your notebook, {entry.percent_sharp}% sharp."
  if replaced_count == 0 { return news }
  "{news} It replaces {replaced_count.with_noun("unfinished portrait", "unfinished portraits")}."
}

// The records' flags are about all of them together, so this looks for the entry's own file.
fn reaches_disk(id: Str) -> Bool {
  await until @saved.is_saved or @saved.has_failed

  // `has_failed` may be left from an earlier save, with this one yet to begin. Storage answers in
  // order, so it has begun by the end of one look, and is over by the end of the next.
  for _ in 0..2 {
    if await Storage.get_file("{folder}/{id}") is :found(_) { return true }
  }

  false
}

action report_on_measurements(id: Text) {
  restart if running for id

  await until @saved.is_saved or @saved.has_failed

  // It takes two looks, as in `reaches_disk`.
  var on_disk = Measurements()
  for _ in 0..2 {
    if @saved.is_saved { return }
    on_disk = await measurements_on_disk(id)
    if on_disk == (@entries.get(id) else return).measurements { return }
  }

  name = (@entries.get(id) else return).name
  warn(
    :measurements(id),
    "{name}'s measurements couldn't be saved. Download them before you leave.",
  )
  watch_other_tabs(id, name, on_disk)
}

// While this tab has lines that it couldn't save, it doesn't take in another tab's for the same
// portrait, and its next save will replace them. `known` are the ones that it started from.
action watch_other_tabs(id: Text, name: Text, known: Measurements) {
  skip if running for id

  loop {
    seen = @outside_saves
    await until @outside_saves != seen or @saved.is_saved
    if @saved.is_saved { return }
    on_disk = await measurements_on_disk(id)
    if not @saved.is_saved and on_disk != known and not on_disk.lines.is_empty() { break }
  }

  toasts.show(
    "{name} was also measured in another tab. Download those measurements there, before a save here replaces them.",
    kind: :error,
    duration: 0s,
  )
}

// The ones that a reload would show. A portrait that can't be read would show none.
fn measurements_on_disk(id: Str) -> Measurements {
  :found(file) = await Storage.get_file("{folder}/{id}") else return Measurements()
  text = await Files.read_text(file) else return Measurements()
  json.try_decode<Entry>(text)?.measurements else Measurements()
}

fn warn(unsaved: Unsaved, warning: Str) { @warnings[unsaved] = warning }
pub fn dismiss(unsaved: Unsaved) { _ = @warnings.swap_remove(unsaved) }

// A save includes every earlier change that failed, whichever portrait it's for.
task withdraw_warnings {
  run while @saved.is_saved and not @warnings.is_empty()

  @warnings.clear()
}

pub fn open(id: Str) { @opened = id }
pub fn close() { @opened = none }

pub action tear_out(id: Text) {
  overlap if running

  entry = copy (@entries.get(id) else return)
  close()
  remove(id)
  if await toasts.show_with_button("{entry.name}'s portrait was torn out.", "Undo") {
    save(id, entry)
  }
}

fn remove(id: Str) {
  @saved.remove(id)
  dismiss(:portrait(id))
  dismiss(:measurements(id))
}
