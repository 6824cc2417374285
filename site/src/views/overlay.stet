// What lies over an open portrait: its lines, and the round picture's surface to drag on. None of
// it is on the plate's canvas, so the portrait's own pixels are left alone.
import browser
import ../rules/entry { Entry }
import ../rules/measurements { End, Letter, Line }
import ../rules/plate_layout { diameter, margin, plate_height, plate_width }
import ../rules/point { Point }
import ../state/notebook
import ./lines { draw_lines }
import ./measuring

// `line` is as it would be if the pointer let go of its `end` now, and a new one has no `letter`.
// `grip` leads from the pointer to that end, so that a handle doesn't jump when it's pressed.
data Drag { pointer: Int, letter: Letter?, line: Line, end: End, grip: Point = Point(0, 0) }

table arrow_step(key: Str) -> Point? {
  "ArrowLeft"  => Point(-1, 0)
  "ArrowRight" => Point(1, 0)
  "ArrowUp"    => Point(0, -1)
  "ArrowDown"  => Point(0, 1)
  else         => none
}

// `adjusted` is the line that has handles.
pub view Overlay(id: Str, entry: Entry, adjusted: Letter?) {
  var drag: Drag? = none

  live shown = entry.measurements.by_letter().map(((letter, line)) => {
    (letter, if @drag is some(drag) and drag.letter == letter { drag.line } else { line })
  })

  live with_handles = @shown.first_where(((letter, _)) => letter == adjusted)

  fn press(event: PointerEvent) {
    if event.button != 0 or @drag is not none { return }
    place = entry.place_at(Point(event.x, event.y), event.width)
    if not event.target_is_self and @with_handles is some((letter, line)) {
      // A short line's handles overlap, so it doesn't matter which of them was pressed.
      end = line.end_nearest(place)
      @drag = Drag { pointer: event.id, letter, line, end, grip: line.end(end) - place }
    } else if place.length() <= entry.radius() {
      line = Line { first: place, second: place }
      @drag = Drag { pointer: event.id, letter: none, line, end: :second }
    }
  }

  fn move(event: PointerEvent) {
    if edit @drag is some(drag) and drag.pointer == event.id {
      place = entry.place_at(Point(event.x, event.y), event.width) + drag.grip
      drag.line = drag.line.with_end(drag.end, place, entry.radius())
    }
  }

  fn lift(event: PointerEvent) {
    move(event)
    if @drag is some(drag) and drag.pointer == event.id {
      match drag.letter {
        some(letter) => move_end(letter, drag.end, drag.line.end(drag.end))
        none => _ = measuring.lay(id, drag.line)
      }

      @drag = none
    }
  }

  fn nudge(event: KeyEvent, letter: Letter, end: End) {
    if event.ctrl or event.alt or event.meta { return }
    step = (arrow_step(event.key) else return) * if event.shift { 10.0 } else { 1.0 }
    event.prevent_default()
    line = entry.measurements.lines.get(letter) else return
    move_end(letter, end, line.end(end) + step)
  }

  fn move_end(letter: Letter, end: End, place: Point) {
    notebook.measure(id, measurements => measurements.move_end(letter, end, place, entry.radius()))
  }

  // This takes the key before the dialog can, which would close.
  task cancel_on_escape {
    run while @drag is not none

    await Window.wait_for_key("Escape")
    @drag = none
  }

  task repaint {
    restart on @shown, @drag

    await next_draw()
    pen = document.element("canvas#lines").get_context("2d") else panic("a canvas has a 2D context")
    pen.clear_rect(0, 0, plate_width, plate_height)
    draw_lines(
      pen,
      entry,
      @shown,
      unlettered: if @drag?.letter is none { @drag?.line } else { none },
    )
  }

  <canvas id="lines" width={plate_width} height={plate_height} aria-hidden="true"></canvas>
  <div
    id="picture"
    style.margin="{100.0 * F64(margin) / F64(plate_width)}%"
    style.width="{100.0 * F64(diameter) / F64(plate_width)}%"
    on.pointerdown={press(event)}
    on.pointermove={move(event)}
    on.pointerup={lift(event)}
    on.pointercancel={if @drag?.pointer == event.id { @drag = none }}
  >
    if @with_handles is some((letter, line)) {
      for end in End.all {
        share = entry.share_at(line.end(end))
        <button
          id="handle-{end.name}"
          class="plain handle"
          aria-label="{letter.capital}'s {end.name} end, {line.microns()} µm"
          style.left="{100.0 * share.x}%"
          style.top="{100.0 * share.y}%"
          on.keydown={nudge(event, letter, end)}
        ></button>
      }
    }
    if @drag is some(drag) {
      share = entry.share_at(drag.line.end(drag.end))
      <span class="length" style.--x="{100.0 * share.x}%" style.--y="{100.0 * share.y}%">
        "{drag.line.microns()} µm"
      </span>
    }
  </div>
}
