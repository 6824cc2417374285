// Draws in three dimensions. Every dot and line is blurred by its own distance from the focus.
import math { pi, tau }
import ../rules/optics { Scope }
import ../rules/picture { Picture }
import ../rules/point { Point }
import ./film { Film }
import ./light { Light }

// The radius in pixels of a point that's in perfect focus.
const finest_spot = 1.4

// A place on the thing that's being drawn. x runs along it, y across it and z down into the water.
pub data Place { x: F64, y: F64, z: F64 }
pub Place is vector

pub fn Place.new(x: F64, y: F64, z: F64) -> Place { Place { x, y, z } }

// A place on a circle round the x axis.
pub fn around(x: F64, radius: F64, angle: F64) -> Place {
  Place(x, radius * angle.cos(), radius * angle.sin())
}

// `origin` and `forward` are in pixels, and `scale` is the pixels in one unit. `slope` is the
// microns of depth that one unit along each axis adds.
pub type Brush {
  film: Film,
  pub readonly scope: Scope,
  origin: Point = Point(0, 0),
  forward: Point = Point(1, 0),
  scale: F64 = 1.0,
  depth: F64 = 0.0,
  slope: Place = Place(0, 0, 1),
}

// At first its places are microns on the slide.
pub fn Brush.new(take film: Film, scope: Scope) -> Brush {
  var brush = Brush { film, scope }
  brush.move_to(Point(0, 0), 0, 1)
  brush
}

pub fn Brush.move_to(edit self, center: Point, heading: F64, microns_per_unit: F64) {
  @origin = @scope.to_eyepiece(center)
  @scale = @scope.lens.pixels(microns_per_unit)
  @forward = Point.toward(heading) * @scale
}

pub fn Brush.sink_to(edit self, depth: F64, slope: Place) {
  @depth = depth
  @slope = slope
}

pub fn Brush.finish(take self) -> Picture { (take @film).develop() }

pub fn Brush.dot(edit self, at: Place, radius: F64, light: Light) {
  pixels = radius * @scale
  @film.add_spot(@pixel_of(at), spread(pixels, @blur_of(at)), light * F32(pi * pixels * pixels))
}

// A line is a row of spots, which can be farther apart where it's more blurred.
pub fn Brush.line(edit self, from: Place, to: Place, width: F64, light: Light) {
  (start, end) = (@pixel_of(from), @pixel_of(to))
  (start_blur, end_blur) = (@blur_of(from), @blur_of(to))
  radius = width * @scale / 2.0
  length = start.distance_to(end)
  var done = 0.0
  while done < 1.0 {
    spot = spread(radius, start_blur + (end_blur - start_blur) * done)
    next = min(1.0, done + 0.65 * spot / length)
    area = 2.0 * radius * length * (next - done)
    @film.add_spot(start + (end - start) * ((done + next) / 2.0), spot, light * F32(area))
    done = next
  }
}

// Follows `path` from 0 to 1. It takes about `steps` lines under the strongest lens, and fewer when
// it's drawn smaller.
pub fn Brush.curve(edit self, steps: Int, width: F64, light: Light, path: fn(F64) -> Place) {
  count = (F64(steps) * (0.2 + 0.32 * @scale)).ceil().to_int_clamped(1, steps)
  var from = path(0.0)
  for step in 1..=count {
    to = path(F64(step) / F64(count))
    @line(from, to, width, light)
    from = to
  }
}

// Draws both edges of a round body. `skin` takes how far along the body it is, and an angle round
// it.
pub fn Brush.outline(edit self, width: F64, light: Light, skin: fn(F64, F64) -> Place) {
  for angle in [0.0, pi] { @curve(40, width, light, t => skin(t, angle)) }
}

// A ring that's too small or too blurred to show its hole is just a dot with the same light.
pub fn Brush.ring(edit self, at: Place, radius: F64, width: F64, light: Light) {
  if radius * @scale < 0.6 * spread(0, @blur_of(at)) {
    return @dot(at, radius, light * F32(2.0 * width / radius))
  }

  steps = (12.0 * radius.sqrt()).to_int_clamped(12, 400)
  @curve(steps, width, light, t => at + Place((t * tau).cos(), (t * tau).sin(), 0) * radius)
}

// A clear ball, which shows as a bright rim, a faint fill and a glint.
pub fn Brush.bead(edit self, at: Place, radius: F64, light: Light) {
  @ring(at, radius, 0.55, light)
  @dot(at, radius * 0.85, light * 0.2)
  @dot(at + Place(-0.35, -0.35, 0) * radius, min(0.2 * radius, 0.9), light * 1.5 + 0.4)
}

fn Brush.pixel_of(self, place: Place) -> Point {
  @origin + @forward * place.x + Point(-@forward.y, @forward.x) * place.y
}

// In pixels. It's negative above the focus.
fn Brush.blur_of(self, place: Place) -> F64 {
  depth = @depth + place.x * @slope.x + place.y * @slope.y + place.z * @slope.z
  (depth - F64(@scope.focus)) * @scope.lens.blur
}

// The radius of the spot that something of this radius makes.
fn spread(radius: F64, blur: F64) -> F64 {
  (finest_spot * finest_spot + 2.0 * radius * radius + blur * blur).sqrt()
}
