// What lies over an open portrait: its lines, and the round picture's surface to drag on. None of
// it is on the plate's canvas, so the portrait's own pixels are left alone.
import browser
import ../rules/entry { Entry }
import ../rules/measurements { End, Line }
import ../rules/point { Point }
import ./lines { draw_lines }
import ./measuring
import ./plate { diameter, margin, plate_height, plate_width }

// `line` is as it would be if the pointer let go of its `end` now.
data Drag { pointer: Int, line: Line, end: End }

pub view Overlay(id: Str, entry: Entry) {
  var drag: Drag? = none

  fn press(event: PointerEvent) {
    place = entry.place_at(Point(event.x, event.y), event.width)
    if event.button != 0 or @drag is not none or place.length() > entry.radius() { return }
    @drag = Drag { pointer: event.id, line: Line { first: place, second: place }, end: :second }
  }

  fn move(event: PointerEvent) {
    if edit @drag is some(drag) and drag.pointer == event.id {
      place = entry.place_at(Point(event.x, event.y), event.width)
      drag.line = drag.line.with_end(drag.end, place, entry.radius())
    }
  }

  fn lift(event: PointerEvent) {
    move(event)
    if @drag is some(drag) and drag.pointer == event.id {
      _ = measuring.lay(id, drag.line)
      @drag = none
    }
  }

  // This takes the key before the dialog can, which would close.
  task cancel_on_escape {
    run while @drag is not none

    await Window.wait_for_key("Escape")
    @drag = none
  }

  task repaint {
    restart on entry.measurements, @drag

    await next_draw()
    pen = document.element("canvas#lines").get_context("2d") else panic("a canvas has a 2D context")
    pen.clear_rect(0, 0, plate_width, plate_height)
    draw_lines(pen, entry, entry.measurements.by_letter(), unlettered: @drag?.line)
  }

  <canvas id="lines" width={plate_width} height={plate_height} aria-hidden="true"></canvas>
  <div
    id="picture"
    style.margin="{100.0 * F64(margin) / F64(plate_width)}%"
    style.width="{100.0 * F64(diameter) / F64(plate_width)}%"
    on.pointerdown={press(event)}
    on.pointermove={move(event)}
    on.pointerup={lift(event)}
    on.pointercancel={if @drag?.pointer == event.id { @drag = none }}
  >
    if @drag is some(drag) {
      share = entry.share_at(drag.line.end(drag.end))
      <span class="length" style.--x="{100.0 * share.x}%" style.--y="{100.0 * share.y}%">
        "{drag.line.microns()} µm"
      </span>
    }
  </div>
}
