import browser
import codec
import icons { Icon }
import widgets/toasts
import ../rules/drop { creature_named, nearest_of }
import ../rules/creature { Creature }
import ./entry_page { EntryPage }
import ../rules/entry { Entry }
import ../rules/optics { scale_bar }
import ../rules/species { Species }
import ../rules/spreadsheet { table_of }
import ../state/microscope
import ../state/notebook
import ../state/records
import ../state/warnings

pub view Notebook() {
  <section class="notebook light" id="notebook" tabindex="-1" aria-label="Notebook">
    <header>
      <h2><a href="#notebook">"Notebook"</a></h2>
      <p class="totals">
        "{records.entries.size.with_noun("portrait", "portraits")}, "
        "{notebook.species_found.size} of {Species.all.size} species"
      </p>
      <button class="small" disabled={not notebook.has_measurements} on.click={download_table()}>
        <Icon name={icons.download}/>"Download measurements"
      </button>
    </header>
    <Checklist/>
    if records.is_unavailable {
      <p class="alert warning">"This browser wouldn't open your saved portraits."</p>
    } else if records.unreadable_count > 0 {
      <p class="alert warning">
        "{records.unreadable_count.with_noun("saved portrait", "saved portraits")} couldn't be read."
      </p>
    } else if records.entries.size == 0 and not records.is_loading {
      <p class="blank">
        "The pages are blank. Sweep the focus all the way through a resting creature, and its portrait comes here."
      </p>
    }
    <ul class="entries">
      for id in notebook.newest_first {
        entry = records.entries.get(id) else continue
        <li><Card entry={entry} on.open={notebook.open(id)}/></li>
      }
    </ul>
    if notebook.opened is some(id) and records.entries.get(id) is some(entry) {
      <EntryPage id={id} entry={entry} on.find={find(creature_named(entry.name) else return)}/>
    }
    for unsaved, text in warnings.showing key unsaved {
      <Warning text={text} on.dismiss={warnings.dismiss(unsaved)}/>
    }
  </section>
}

// A toast that shows for as long as this is drawn. Only one with a button goes with its task, so it
// has a blank one, which style.css hides.
view Warning(text: Str, on.dismiss) {
  task show {
    _ = await toasts.show_with_button(text, "", kind: :error, duration: 0s)
    await on.dismiss()
  }
}

fn download_table() {
  text = table_of(notebook.newest_first.map(id => records.entries[id]))
  Files.download(File([text], "Pond measurements.csv", type: "text/csv"))
}

view Checklist() {
  <div class="checklist" role="group" aria-label="Species to find">
    for species in Species.all {
      is_found = notebook.species_found.has(species)
      <button
        class="plain"
        class.found={is_found}
        data-tip="Slide to the nearest one"
        on.click={find(nearest_of(species, microscope.stage, microscope.time))}
      >
        <Icon name={if is_found { icons.check } else { icons.search }}/>
        {species.title}
        if is_found { <span class="sr-only">", found"</span> }
      </button>
    }
  </div>
}

action find(creature: Creature) {
  restart if running

  microscope.follow(creature)
  notebook.close()

  // A dialog that closes scrolls back to its button, so let it go first.
  await next_draw()
  Window.scroll_to("bench")
}

view Card(entry: Entry, on.open) {
  live bar = scale_bar(entry.width)
  live count = entry.measurements.lines.size
  live measured = @count.with_noun("measurement", "measurements")

  // The entry changes with each key of a label, and its picture needn't be encoded again.
  live photo = entry.photo
  live address = Url.picture("data:image/png;base64,{codec.base64(@photo)}")

  <button
    class="plain entry"
    aria-label="Open {entry.name}, {entry.summary()}{if @count > 0 { ", {@measured}" } else { "" }}"
    on.click={on.open()}
  >
    <img src={@address} alt=""/>
    <span class="bar" style.width="{100.0 * F64(@bar) / F64(entry.width)}%"></span>
    <small>"{@bar} µm"</small>
    <strong>{entry.name}</strong>
    <em>"{entry.species.title}, {entry.length} µm"</em>
    <small>{entry.summary()}</small>
    if @count > 0 { <small>{@measured}</small> }
  </button>
}
