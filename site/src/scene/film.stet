// Gathers spots of light into a picture. A wide spot goes on a coarse copy of the film, so a
// blurred thing costs no more to draw than a sharp one.
import math { pi }
import ../rules/optics { field_pixels }
import ../rules/picture { Picture }
import ../rules/point { Point }
import ./light { Light }

const grid_count = 5

// In a grid's own cells. A spot that's any wider moves to the next grid.
const widest_spot = 4.4

// Enlarging a grid blurs it a little, which adds this much to the square of a spot's radius.
const blur_from_enlarging = 2.0

type Grid { width: Int, cells: List<Light> }

// Each grid is half as wide as the one before it.
pub type Film { grids: List<Grid> }

pub fn Film.new() -> Film {
  Film { grids: List.filled_by(grid_count, level => dark_grid(field_pixels >> level)) }
}

fn dark_grid(width: Int) -> Grid { Grid { width, cells: List.filled(width * width, Light {}) } }

// Spreads `total` over a circle, so a spot gets fainter as it gets wider.
pub fn Film.add_spot(edit self, center: Point, radius: F64, total: Light) {
  var level = 0, scale = 1.0
  while radius * scale > widest_spot and level < grid_count - 1 {
    level += 1
    scale *= 0.5
  }

  squared = radius * radius * scale * scale - if level > 0 { blur_from_enlarging } else { 0.0 }
  @grids[level].add_spot(center * scale - 0.5, squared.sqrt(), total * F32(scale * scale))
}

// Adds light that changes slowly from place to place.
pub fn Film.add_wash(edit self, light_at: fn(Point) -> Light) {
  edit grid = @grids[grid_count - 1]
  width = grid.width
  cell_size = F64(field_pixels / width)
  for at, edit cell in grid.cells {
    cell += light_at((Point(F64(at % width), F64(at / width)) + 0.5) * cell_size)
  }
}

pub fn Film.develop(take self) -> Picture {
  var sum = @grids.pop() else panic("a film has grids")
  while @grids.pop() is some(finer) { sum = finer.plus_enlarged(sum) }
  Picture { width: field_pixels, pixels: sum.cells.map(light => light.pixel()) }
}

fn Grid.add_spot(edit self, center: Point, radius: F64, total: Light) {
  (left, right) = @cells_within(center.x, radius)
  (top, bottom) = @cells_within(center.y, radius)
  steepness = 1.0 / (radius * radius)
  peak = total * F32(3.0 / pi * steepness)
  for row in top..bottom {
    down = F64(row) - center.y
    var across = F64(left) - center.x
    for edit cell in @cells[row * @width + left..row * @width + right] {
      height = 1.0 - (across * across + down * down) * steepness
      if height > 0.0 { cell += peak * F32(height * height) }
      across += 1.0
    }
  }
}

fn Grid.cells_within(self, middle: F64, radius: F64) -> (Int, Int) {
  first = (middle - radius).ceil().to_int_clamped(0, @width)
  (first, (middle + radius).ceil().to_int_clamped(first, @width))
}

// Each cell takes most of its light from the coarse cell that it's in, and the rest from the three
// that are next nearest.
fn Grid.plus_enlarged(take self, coarse: Grid) -> Grid {
  last = coarse.width - 1
  for row in 0..@width {
    near = coarse.row(row / 2)
    far = coarse.row((row / 2 + row % 2 * 2 - 1).clamp(0, last))
    edit cells = @cells[row * @width..(row + 1) * @width]
    var here = blend(near[0], far[0]), before = here
    for column in 0..=last {
      next = min(column + 1, last)
      after = blend(near[next], far[next])
      cells[2 * column] += blend(here, before)
      cells[2 * column + 1] += blend(here, after)
      before = here
      here = after
    }
  }

  self
}

fn Grid.row(self, row: Int) -> [Light] { @cells[row * @width..(row + 1) * @width] }

fn blend(near: Light, far: Light) -> Light { near * 0.75 + far * 0.25 }
