import browser
import icons { Icon }
import locale
import widgets/dialog
import widgets/tabs
import widgets/toasts
import ../canvas { from_png }
import ../rules/entry { Entry }
import ../rules/measurements { Letter }
import ../rules/plate_layout { plate_height, plate_width }
import ../rules/species { field_note }
import ../state/notebook
import ../state/warnings
import ../scene/relief { tilted, tinted_by_depth }
import ./lines { draw_lines }
import ./measuring
import ./overlay { Overlay }
import ./plate { draw_key, draw_plate, draw_plate_without_bar, key_height }

// A portrait knows only one depth for each pixel, so it tears if it's rocked much further.
const steepest_tilt = 0.26

table Look | label: Str {
  portrait | "Portrait"
  depth    | "Depth"
  relief   | "3D"
}

// One portrait at full size.
pub view EntryPage(id: Str, entry: Entry, on.find) {
  var look = Look.portrait
  var shows_lines = true
  var adjusted: Letter? = none
  live can_measure = @shows_lines and @look != :relief

  fn adjust(letter: Letter?) {
    @adjusted = letter
    if letter is not none { Window.focus("handle-first") }
  }

  <dialog.Dialog
    class="page light"
    aria-label="Portrait of {entry.name}"
    on.close={notebook.close()}
  >
    <div class="spread">
      <div class="sheet">
        <canvas
          id="plate"
          width={plate_width}
          height={plate_height}
          role="img"
          aria-label="{entry.name}, {if @look == :relief { "in 3D" } else { "with a scale bar" }}"
          on.mount={await paint(element, entry, @look)}
          key={@look}
        ></canvas>
        if @can_measure { <Overlay id={id} entry={entry} adjusted={@adjusted}/> }
      </div>
      <div class="notes" class.warned={not warnings.showing.is_empty()}>
        <button class="icon ghost close" aria-label="Close" on.click={notebook.close()}>
          <Icon name={icons.x}/>
        </button>
        <hgroup><h2>{entry.species.title}</h2><p>{entry.species.habit.label}</p></hgroup>
        <p class="field-note">{field_note(entry.species)}</p>
        <tabs.Tabs
          id="looks"
          aria-label="Ways to see it"
          items={Look.all}
          selected={@look}
          on.select={@look = value}
        >
          view label(choice) { {choice.label} }
        </tabs.Tabs>
        <tabs.Panel id="looks" class="explanation">
          <Explanation entry={entry} look={@look}/>
        </tabs.Panel>
        <section class="measurements" aria-label="Measurements">
          <div class="row">
            <button
              class="small"
              disabled={not @can_measure}
              on.click={adjust(some(measuring.add_level_line(id) else return))}
            >
              <Icon name={icons.ruler}/>"Add measurement"
            </button>
            <label class="end">
              <input type="checkbox" checked={edit @shows_lines}/>"Show measurements"
            </label>
          </div>
          <measuring.Rows
            id={id}
            entry={entry}
            adjusted={@adjusted}
            can_adjust={@can_measure}
            on.adjust={adjust(value)}
          />
          if @can_measure and entry.measurements.lines.is_empty() {
            <p class="facts">"Drag across any part of the picture to measure it."</p>
          }
        </section>
        <p class="facts">{entry.summary()}<br/>{locale.date_time(entry.taken)}</p>
        <div class="row">
          <button on.click={await download(entry, @look, @shows_lines)}>
            <Icon name={icons.download}/>"Download"
          </button>
          <button on.click={on.find()}><Icon name={icons.search}/>"Find {entry.name}"</button>
          <button on.click={notebook.tear_out(id)}><Icon name={icons.trash_2}/>"Tear out"</button>
        </div>
      </div>
    </div>
  </dialog.Dialog>
}

view Explanation(entry: Entry, look: Look) {
  match look {
    :portrait => <p>"Each pixel is from the sharpest frame that you captured."</p>
    :depth => {
      <p>"The color is the focus that each part came from."</p>
      <p class="legend"><span>"{entry.top} µm"</span><span>"{entry.bottom} µm"</span></p>
    }
    :relief => <p>
      "Your sweep found how deep each part lies, so the portrait can be rocked. This view isn't to scale."
    </p>
  }
}

fn paint(canvas: HTMLCanvasElement, entry: Entry, look: Look) {
  // A scale bar only goes beside the entry's own photo, as it is or with new colors.
  claim before draw_plate(_, labeled, picture) {
    any from_png(png) returned decoded {
      png == labeled.photo
        and (picture == decoded or tinted_by_depth(photo: decoded) returned picture)
    }
  }

  pen = canvas.get_context("2d") else panic("a canvas has a 2D context")
  photo = await from_png(entry.photo)
  depth_map = await from_png(entry.depth_map)
  match look {
    :portrait => draw_plate(pen, entry, photo)
    :depth => draw_plate(pen, entry, tinted_by_depth(photo, depth_map, entry.top, entry.bottom))
    :relief => loop {
      now = await Window.next_frame()
      shift = entry.lens.pixels(steepest_tilt * (now / 700.0).sin())
      rocked = tilted(photo, depth_map, (entry.top + entry.bottom) / 2, shift)
      draw_plate_without_bar(pen, entry, rocked)
    }
  }
}

// A rocked picture can't be measured, so 3D gives the plain portrait.
fn download(entry: Entry, look: Look, shows_lines: Bool) {
  lines = if shows_lines { entry.measurements.by_letter() } else { [] }
  canvas = document.create_element("canvas")
  canvas.width = plate_width
  canvas.height = plate_height + key_height(lines.size)
  await paint(canvas, entry, if look == :relief { :portrait } else { look })
  pen = canvas.get_context("2d") else panic("a canvas has a 2D context")
  draw_lines(pen, entry, lines)
  draw_key(pen, lines)
  png = await canvas.blob("image/png")
    else return toasts.show("This browser couldn't make the picture.", kind: :error)
  Files.download(File([png], "{entry.name} at {entry.lens.power}x.png", type: "image/png"))
}
