import browser
import extra/gestures
import ../rules/drop { creature_at }
import ../rules/optics { Scope, field_pixels }
import ../rules/point { Point }
import ../scene/scene { render }
import ../state/microscope
import ../rules/sitting { Sight }
import ../rules/sweep { Sweep }
import ../state/notebook
import ../state/ruler
import ../state/studio
import ../canvas { show }
import ./reticle { Reticle }

// In milliseconds. A frame is a lot of work, so a very fast screen doesn't get all of them.
const shortest_frame = 12.0

// A hidden tab gets no frames, and the drop shouldn't leap ahead when it comes back.
const longest_frame = 250

// A mouse's notch of 100 or 120 stays within the sharp depth of the strongest lens.
const microns_per_wheel_pixel = 0.04

const pinch_per_lens = 1.6

var pointers = gestures.Pointers.new()
var pinched = 1.0

// While none of it shows, nothing is rendered or captured, and no key works the microscope.
pub var is_any_part_in_window = true

pub view Eyepiece() {
  <div class="eyepiece">
    <canvas
      id="eyepiece"
      class.measuring={ruler.is_out}
      role="img"
      aria-label="The drop at {microscope.lens.power}×, focused {microscope.focus} microns deep"
      on.mount={await keep_showing(element)}
      on.pointerdown={press(event)}
      on.pointermove={move(event)}
      on.pointerup={lift(event)}
      on.pointercancel={cancel(event)}
      on.wheel.prevent={turn_wheel(event)}
    ></canvas>
    // A new key replays the shadow of the lens swinging into place.
    <div class="shutter" key={microscope.lens}></div>
    <Reticle/>
  </div>
}

// The arrows ask for more than an edge, since they're also for scrolling. They turn the focus only
// while the middle shows, where the creature is.
pub fn is_middle_in_window() -> Bool {
  box = document.element("canvas#eyepiece").get_bounding_client_rect()
  (width, height) = Window.size()
  0.0 <= box.x + box.width / 2.0 <= F64(width) and 0.0 <= box.y + box.height / 2.0 <= F64(height)
}

fn keep_showing(canvas: HTMLCanvasElement) {
  // A sweep is given the picture that's on the canvas, with the settings that it was rendered for.
  claim before Sweep.see(_, _, sight, _) {
    last show(canvas, picture) returned _ and identical(picture, sight.picture)
  }

  claim before Sweep.see(_, _, sight, _) {
    last render(scope, time) returned picture and identical(sight, Sight { picture, scope, time })
  }

  // As time passes, only `Sweep.sitter` can have another creature chosen.
  claim microscope.follow never called
  claim before microscope.choose(creature) {
    last Sweep.sitter returned sitter and identical(sitter, creature)
  }

  IntersectionObserver(changes => {
    for change in changes { @is_any_part_in_window = change.is_intersecting }
  }).observe(canvas)

  var last_frame = await Window.next_frame()
  var shown: (Scope, Size)? = none
  loop {
    now = await Window.next_frame()
    if now - last_frame < shortest_frame { continue }
    microscope.advance((now.floor() - last_frame.floor()).to_int_clamped(0, longest_frame))
    studio.end_if_interrupted()
    last_frame = now

    (scope, time) = (microscope.scope, microscope.time)
    if not @is_any_part_in_window or notebook.is_open or shown == (scope, time) { continue }
    sight = Sight { picture: render(scope, time), scope, time }
    show(canvas, sight.picture)
    studio.see(sight)
    shown = (scope, time)
  }
}

fn press(event: PointerEvent) {
  if event.button != 0 { return }
  if ruler.is_out { return ruler.start(event.id, point_under(event)) }
  @pointers.press(event)
  @pinched = 1.0
}

fn move(event: PointerEvent) {
  ruler.stretch(event.id, point_under(event))
  motion = @pointers.move(event) else return
  microscope.slide_by(Point(motion.dx, motion.dy) * (F64(field_pixels) / event.width))
  pinch(motion.scale)
}

fn lift(event: PointerEvent) {
  ruler.release(event.id)
  was_tap = @pointers.lift(event)
  if was_tap and creature_at(point_under(event), microscope.time) is some(creature) {
    microscope.follow(creature)
  }
}

fn cancel(event: PointerEvent) {
  ruler.release(event.id)
  @pointers.cancel(event)
}

fn point_under(event: PointerEvent) -> Point {
  microscope.scope.to_slide(Point(event.x, event.y) * (F64(field_pixels) / event.width))
}

// A pinch on a trackpad arrives as a wheel with Ctrl held.
fn turn_wheel(event: PointerEvent) {
  if event.ctrl {
    pinch(gestures.wheel(event).scale)
  } else {
    microscope.turn_focus(event.dy * microns_per_wheel_pixel)
  }
}

fn pinch(scale: F64) {
  @pinched *= scale
  if 1.0 / pinch_per_lens < @pinched < pinch_per_lens { return }
  microscope.step_lens(if @pinched > 1.0 { 1 } else { -1 })
  @pinched = 1.0
}
