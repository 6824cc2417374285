import page
import storage
import widgets/toasts
import ../canvas { to_png }
import ../rules/entry { Entry }
import ../rules/sitting { Sitting }

live saved = storage.records<Entry>("portraits")

pub live entries = @saved.all
pub live is_loading = @saved.is_loading
pub live newest_first = @entries.keys().sorted_by(id => (-@entries[id].taken.ms(), id))
pub live species_found = Set.of(@entries.map((_, entry) => entry.species))

pub action add(sitting: Sitting) {
  queue if running

  photo = await to_png(sitting.portrait())
  depth_map = await to_png(sitting.depth_map())
  entry = Entry(sitting, Clock.now(), photo, depth_map)
  toasts.show("{entry.name} is in your notebook, {entry.percent_sharp}% sharp.", kind: :success)
  @saved.set(page.uuid(), entry)
}
