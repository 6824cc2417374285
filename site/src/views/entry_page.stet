import browser
import icons { Icon }
import locale
import widgets/dialog
import widgets/toasts
import ../canvas { from_png }
import ../rules/entry { Entry }
import ../rules/species { field_note }
import ../state/notebook
import ./plate { draw_plate, plate_height, plate_width }

// One portrait at full size.
pub view EntryPage(id: Str, entry: Entry, on.find) {
  <dialog.Dialog class="page light" aria-label="Portrait of {entry.name}" on.close={notebook.close()}>
    <div class="spread">
      <canvas id="plate" width={plate_width} height={plate_height} role="img" aria-label="{entry.name}, with a scale bar" on.mount={await paint(element, entry)}></canvas>
      <div class="notes">
        <button class="icon ghost close" aria-label="Close" on.click={notebook.close()}><Icon name={icons.x}/></button>
        <hgroup><h2>{entry.species.title}</h2><p>{entry.species.habit.label}</p></hgroup>
        <p class="field-note">{field_note(entry.species)}</p>
        <p class="facts">{entry.summary()}<br/>{locale.date_time(entry.taken)}</p>
        <div class="row">
          <button on.click={await download(entry)}><Icon name={icons.download}/>"Download"</button>
          <button on.click={on.find()}><Icon name={icons.search}/>"Find {entry.name}"</button>
          <button on.click={notebook.tear_out(id)}><Icon name={icons.trash_2}/>"Tear out"</button>
        </div>
      </div>
    </div>
  </dialog.Dialog>
}

fn paint(canvas: HTMLCanvasElement, entry: Entry) {
  pen = canvas.get_context("2d") else return
  draw_plate(pen, entry, await from_png(entry.photo))
}

fn download(entry: Entry) {
  png = await document.element("canvas#plate").blob("image/png")
    else return toasts.show("This browser couldn't make the picture.", kind: :error)
  Files.download(File([png], "{entry.name} at {entry.lens.power}x.png", type: "image/png"))
}
