// This module runs as Wasm, which app.stet asks for.
import ../rules/optics { Scope }
import ../rules/picture { Picture }
import ./brush { Brush }
import ./film { Film }
import ./water { paint_water, water_glow }

// What the eyepiece shows at a time.
export fn render(scope: Scope, time: Size) -> Picture {
  var film = Film()
  film.add_wash(pixel => water_glow(scope.to_slide(pixel)))
  var brush = Brush(film, scope)
  paint_water(edit brush, time)
  brush.finish()
}
