import json
import page
import storage
import widgets/toasts
import ../canvas { to_png }
import ../rules/entry { Entry }
import ../rules/measurements { Measurements }
import ../rules/replacing { replaced_by }
import ../rules/sharing { response_to }
import ../rules/sitting { Sitting }

const folder = "portraits"

// What a warning is about, by its entry's id.
pub type Unsaved = portrait(Text) | measurements(Text)

live saved = storage.records<Entry>(folder)
live other_tabs = storage.watch("{folder}/", on.outside_change: @outside_saves += 1)
var outside_saves = 0

pub var warnings = Map<Unsaved, Text>()

// The id of the entry that's shown at full size.
pub var opened: Text? = none

pub live entries = @saved.all
pub live is_open = @opened is some(id) and @entries.has(id)
pub live is_loading = @saved.is_loading
pub live is_unavailable = @saved.is_unavailable
pub live unreadable_count = @saved.unreadable.size
pub live newest_first = @entries.keys().sorted_by(id => (-@entries[id].taken.ms(), id))
pub live species_found = Set.of(@entries.map((_, entry) => entry.species))
pub live has_measurements = @entries.any((_, entry) => not entry.measurements.lines.is_empty())

pub fn add(sitting: Sitting) {
  entry = Entry(sitting, Clock.now(), to_png(sitting.portrait()), to_png(sitting.depth_map()))
  save(page.uuid(), entry, is_new: true)
}

// Changes a portrait's measurements, and saves them with it. `change` can reach nothing else of it.
pub fn measure(id: Str, change: fn(edit Measurements)) {
  before = copy (@entries.get(id) else return).measurements
  var measurements = copy before
  change(edit measurements)
  if measurements == before { return }
  @saved.change(id, entry => entry.measurements = copy measurements)
  report_on_measurements(id)
}

// From here until the entry is on disk, the browser asks before the page is left.
fn save(id: Str, take entry: Entry, is_new: Bool = false) {
  @saved.set(id, entry)
  report_on_saving(id, is_new)
  report_on_measurements(id)
}

action report_on_saving(id: Text, is_new: Bool) {
  overlap if running

  // There's no good news of a portrait until the browser has found it in storage.
  claim before toasts.show(_, kind) {
    kind == :error or Storage.get_file(key: "{folder}/{id}") returned :found(_)
  }

  // Nor does it replace any until then, and those that go are the ones that the rule gave for it.
  claim before remove(gone) {
    is_new
      and Storage.get_file(key: "{folder}/{id}") returned :found(_)
      and any replaced_by(filed, _, notebook) returned replaced {
        identical(notebook.get(id), some(filed)) and replaced.has(gone)
      }
  }

  // What's filed or put back while this one is being saved isn't its to replace.
  await until not @saved.is_loading or @saved.is_unavailable
  earlier = @entries.keys()

  is_on_disk = await reaches_disk(id)
  entry = @entries.get(id) else return
  if not is_on_disk {
    warn(:portrait(id), "{entry.name}'s portrait couldn't be saved. Download it before you leave.")
  } else if is_new {
    replaced = replaced_by(entry, earlier, @entries)
    toasts.show(good_news(entry, replaced.size), kind: :success)
    for old_id in replaced { remove(old_id) }
  }
}

fn good_news(entry: Entry, replaced_count: Int) -> Text {
  news = "{entry.name} is in your notebook, {entry.percent_sharp}% sharp."
  if replaced_count == 0 { return news }
  "{news} It replaces {replaced_count.with_noun("unfinished portrait", "unfinished portraits")}."
}

// The records' flags are about all of them together, so this looks for the entry's own file.
fn reaches_disk(id: Str) -> Bool {
  await until @saved.is_saved or @saved.has_failed

  // `has_failed` may be left from an earlier save, with this one yet to begin. Storage answers in
  // order, so it has begun by the end of one look, and is over by the end of the next.
  for _ in 0..2 {
    if await Storage.get_file("{folder}/{id}") is :found(_) { return true }
  }

  false
}

// Every change to a portrait comes here, since any that isn't saved could cost another tab's lines.
action report_on_measurements(id: Text) {
  restart if running for id

  await until @saved.is_saved or @saved.has_failed

  // It takes two looks, as in `reaches_disk`.
  var on_disk = Measurements()
  for _ in 0..2 {
    if @saved.is_saved { return }
    on_disk = (await entry_on_disk(id))?.measurements else Measurements()
  }

  if @saved.is_saved { return }
  if @entries.get(id) is some(entry) and entry.measurements != on_disk {
    warn(
      :measurements(id),
      "{entry.name}'s measurements couldn't be saved. Download them before you leave.",
    )
  }

  watch_other_tabs(id, on_disk)
}

// While a change to a portrait is unsaved, the records don't take in what another tab saves of it,
// and the next save here would replace that. `started_from` are the lines that were on disk.
action watch_other_tabs(id: Text, started_from: Measurements) {
  skip if running for id

  var known = started_from
  while not @saved.is_saved {
    seen = @outside_saves
    if await entry_on_disk(id) is some(theirs) {
      match response_to(theirs.measurements, known, @entries.get(id)?.measurements) {
        :ignore => {}
        :take_in => @saved.set(id, theirs)
        :bring_back => {
          @saved.set(id, theirs)

          // It stays, since whoever should read it is in the other tab.
          toasts.show(
            "{theirs.name}'s portrait is back, since it was measured in another tab.",
            duration: 0s,
          )
        }
        :warn => return toasts.show(
          "{theirs.name} was also measured in another tab. Download those measurements there, before a save here replaces them.",
          kind: :error,
          duration: 0s,
        )
      }

      known = theirs.measurements
    }

    await until @outside_saves != seen or @saved.is_saved
  }
}

// The one that a reload would show.
fn entry_on_disk(id: Str) -> Entry? {
  :found(file) = await Storage.get_file("{folder}/{id}") else return none
  json.try_decode<Entry>(try await Files.read_text(file))
}

fn warn(unsaved: Unsaved, warning: Str) { @warnings[unsaved] = warning }
pub fn dismiss(unsaved: Unsaved) { _ = @warnings.swap_remove(unsaved) }

// A save includes every earlier change that failed, whichever portrait it's for.
task withdraw_warnings {
  run while @saved.is_saved and not @warnings.is_empty()

  @warnings.clear()
}

pub fn open(id: Str) { @opened = id }
pub fn close() { @opened = none }

pub action tear_out(id: Text) {
  overlap if running

  entry = copy (@entries.get(id) else return)
  close()
  remove(id)
  offer_undo(id, entry)

  // If another tab brings it back, Undo would put the old lines in place of that tab's.
  await until @entries.has(id) or not offer_undo.running_for(id)
  offer_undo.stop_for(id)
}

action offer_undo(id: Text, entry: Entry) {
  restart if running for id

  if await toasts.show_with_button("{entry.name}'s portrait was torn out.", "Undo") {
    save(id, entry)
  }
}

fn remove(id: Str) {
  @saved.remove(id)
  report_on_measurements(id)
  dismiss(:portrait(id))
  dismiss(:measurements(id))
}
