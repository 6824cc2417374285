import browser
import site
import ./rules/optics { Scope, field_pixels }
import ./rules/point { Point }
import ./scene/scene { render }
import ./views/canvas { show }

const config = site.Config { base: "./", wasm: ["site/src/scene/scene"] }

fn animate(canvas: HTMLCanvasElement) {
  loop {
    time = (await Window.next_frame()).to_int_clamped(0, 1_000_000_000)
    show(canvas, render(Scope { stage: Point(0, 0), lens: :medium, focus: 94 }, time))
  }
}

view Page() {
  <canvas
    width={field_pixels}
    height={field_pixels}
    role="img"
    aria-label="Eyepiece"
    on.mount={await animate(element)}
  ></canvas>
}
