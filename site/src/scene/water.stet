// The drop itself, and the things in it that don't sit for portraits.
import math { tau }
import random
import ../rules/drop { Weed, drop_radius, weed_radius, weeds }
import ../rules/optics { water_depth }
import ../rules/point { Point }
import ./brush { Brush, Place, around }
import ./light { Light, glass, gold, ice, leaf, lime, pearl }

const mote_count = 2600
const weed_cell_length = 84.0

// Something that's this many microns out of view can still glow into it.
const widest_blur = 90.0

// The lamplight that the water scatters at a point of the slide.
pub fn water_glow(point: Point) -> Light {
  wetness = ((drop_radius + 10.0 - point.length()) / 50.0).clamp(0.04, 1.0)
  murk = F32(0.5 + 0.5 * (point.x / 310.0 + 2.0 * (point.y / 420.0).sin()).sin())
  (Light(0.0005, 0.0044, 0.0125) * murk + Light(0.0004, 0.0062, 0.0085) * (1.0 - murk))
    * F32(wetness)
}

pub fn paint_water(edit brush: Brush, time: Size) {
  paint_rim(edit brush)
  paint_motes(edit brush, F64(time) / 1000.0)
  for weed in weeds { paint_weed(edit brush, weed) }
}

// The drop's edge curves in between the cover slip and the slide.
fn paint_rim(edit brush: Brush) {
  nearest = Point.toward(brush.scope.stage.angle()) * drop_radius
  if not brush.scope.shows_any(nearest, widest_blur) { return }
  for layer in 0..=4 {
    part = F64(layer) / 4.0
    radius = drop_radius + 36.0 * (part - 0.3).powi(2)
    light = if layer % 2 == 0 { ice } else { pearl }
    brush.ring(Place(0, 0, part * F64(water_depth)), radius, 1.4, light)
  }
}

fn paint_motes(edit brush: Brush, seconds: F64) {
  var rng = random.new(1)
  for index in 0..mote_count {
    home = (Point(rng.float(), rng.float()) * 2.0 - 1.0) * drop_radius
    (depth, size) = (rng.float() * F64(water_depth), rng.float())
    if home.length() > drop_radius - 20.0 or not brush.scope.shows_any(home, widest_blur) {
      continue
    }

    at = home + Point.toward(F64(index) + seconds * 0.3 * (size - 0.5)) * 12.0
    light = if index % 4 == 0 { gold } else { glass }
    brush.dot(Place(at.x, at.y, depth), 0.4 + 1.2 * size.powi(5), light * 2.2)
  }
}

// A weed is a chain of cells that slopes down through the water.
fn paint_weed(edit brush: Brush, weed: Weed) {
  count = (weed.start.distance_to(weed.end) / weed_cell_length).to_int_clamped(1, 100)
  for cell in 0..count {
    start = weed.point(F64(cell) / F64(count))
    end = weed.point(F64(cell + 1) / F64(count))
    if not brush.scope.shows_any((start + end) / 2.0, weed_cell_length / 2.0 + widest_blur) {
      continue
    }

    length = start.distance_to(end)
    brush.move_to(start, (end - start).angle(), 1)
    brush.sink_to(
      weed_depth(cell),
      Place((weed_depth(cell + 1) - weed_depth(cell)) / length, 0, 0.7),
    )
    paint_weed_cell(edit brush, length)
  }
}

fn weed_depth(cell: Int) -> F64 { 82.0 + 6.0 * (F64(cell) * 0.8).sin() }

// Two green ribbons wind round the inside of a glassy tube.
fn paint_weed_cell(edit brush: Brush, length: F64) {
  for side in [-weed_radius, weed_radius] {
    brush.line(Place(0, side, 0), Place(length, side, 0), 0.7, glass * 0.55)
  }

  for x in [0.8, length - 0.8] {
    brush.line(Place(x, -weed_radius, 0), Place(x, weed_radius, 0), 0.5, glass * 0.5)
  }

  for grain in 0..96 {
    part = F64(grain) / 96.0
    at = around(
      3.0 + part * (length - 6.0),
      weed_radius - 3.0,
      tau * (1.5 * part + F64(grain % 2) / 2.0),
    )
    brush.dot(at, 2.0, leaf * 0.22)
    if grain % 7 == 0 { brush.dot(at, 1.0, lime * 1.6) }
  }
}
