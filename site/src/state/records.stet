// The notebook's entries, by id, and their files. Nothing else touches the browser's storage.
//
// A change shows in `entries` at once, and is on disk a moment later. Until then, the browser asks
// before the page is left. If the save fails, the change stays and goes along with the next one.
import json
import storage
import ../rules/entry { Entry }
import ../rules/measurements { Measurements }

const folder = "portraits"

live stored = storage.records<Entry>(folder)
live watcher = storage.watch("{folder}/", on.outside_change: @saves_elsewhere += 1)

// This goes up whenever another tab may have saved something.
internal var saves_elsewhere = 0

pub live entries = @stored.all
pub live is_loading = @stored.is_loading
pub live is_unavailable = @stored.is_unavailable
pub live unreadable_count = @stored.unreadable.size

internal live is_all_saved = @stored.is_saved

internal fn put(id: Str, take entry: Entry) { @stored.set(id, entry) }

internal fn put_lines(id: Str, lines: Measurements) {
  @stored.change(id, entry => entry.measurements = copy lines)
}

internal fn remove(id: Str) { @stored.remove(id) }

internal fn wait_until_loaded() { await until not @is_loading or @is_unavailable }

// Waits for the latest save to end, and says whether the entry then has a file. The records' flags
// can't tell, since they're about all of the entries together.
internal fn reaches_disk(id: Str) -> Bool {
  await look_after_save(() => await Storage.get_file(file_key(id)) is :found(_))
}

// Waits in the same way. If the save failed, this gives the lines that a reload would show.
internal fn lines_after_failed_save(id: Str) -> Measurements? {
  var on_disk = Measurements()
  is_saved = await look_after_save(() => {
    if @is_all_saved { return true }
    on_disk = (await entry_on_disk(id))?.measurements else Measurements()
    @is_all_saved
  })

  if is_saved { none } else { on_disk }
}

// `look` asks storage whether the latest save has worked, and this gives its last answer.
fn look_after_save(look: fn() -> Bool) -> Bool {
  await until @stored.is_saved or @stored.has_failed

  // `has_failed` may be left from an earlier save, with this one yet to begin. Storage answers in
  // order, so it has begun by the end of one look, and is over by the end of the next.
  await look() or await look()
}

// The one that a reload would show.
internal fn entry_on_disk(id: Str) -> Entry? {
  :found(file) = await Storage.get_file(file_key(id)) else return none
  json.try_decode<Entry>(try await Files.read_text(file))
}

fn file_key(id: Str) -> Text { "{folder}/{id}" }
