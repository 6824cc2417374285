// Gathers spots of light into a picture. A wide spot goes on a coarse copy of the film, so a
// blurred thing costs no more to draw than a sharp one.
import math { pi }
import ../rules/optics { field_pixels }
import ../rules/picture { Picture }
import ../rules/point { Point }
import ./light { Light }

const grid_count = 5

// In a grid's own cells. A spot that's any wider moves to the next grid.
const widest_spot = 4.4

// Enlarging a grid blurs it a little, which adds this much to the square of a spot's radius.
const blur_from_enlarging = 2.0

// Enough of the fourth channel to expose it fully.
const opaque: F32 = 1e6

// A cell has four numbers, as a pixel has four bytes. That's also one vector in Wasm.
type Cell = [F32; 4]
type Grid { width: Int, channels: List<F32> }

// Each grid is half as wide as the one before it.
pub type Film { grids: List<Grid> }

pub fn Film.new() -> Film {
  Film { grids: List.filled_by(grid_count, level => dark_grid(field_pixels >> level)) }
}

fn dark_grid(width: Int) -> Grid {
  Grid { width, channels: List.filled(4 * width * width, F32(0)) }
}

// Spreads `total` over a circle, so a spot gets fainter as it gets wider.
pub fn Film.add_spot(edit self, center: Point, radius: F64, total: Light) {
  var level = 0, scale = 1.0
  while radius * scale > widest_spot and level < grid_count - 1 {
    level += 1
    scale *= 0.5
  }

  squared = radius * radius * scale * scale - if level > 0 { blur_from_enlarging } else { 0.0 }
  @grids[level].add_spot(center * scale - 0.5, squared.sqrt(), total * F32(scale * scale))
}

// Adds light that changes slowly from place to place, and makes the picture opaque.
pub fn Film.add_wash(edit self, light_at: fn(Point) -> Light) {
  edit grid = @grids[grid_count - 1]
  width = grid.width
  cell_size = F64(field_pixels / width)
  for at in 0..width * width {
    light = light_at((Point(F64(at % width), F64(at / width)) + 0.5) * cell_size)
    add_cell(edit grid.channels, at, [light.red, light.green, light.blue, opaque])
  }
}

pub fn Film.develop(take self) -> Picture {
  var sum = @grids.pop() else panic("a film has grids")
  while @grids.pop() is some(finer) { sum = finer.plus_enlarged(sum) }
  Picture { width: field_pixels, bytes: sum.channels.map(exposed) }
}

// Bright light fades gently toward white, and the square root stands in for a screen's gamma.
fn exposed(amount: F32) -> u8 {
  u8((256.0 * (amount / (amount + 0.8)).sqrt()).to_int_clamped(0, 255))
}

simd fn Grid.add_spot(edit self, center: Point, radius: F64, total: Light) {
  (left, right) = @cells_within(center.x, radius)
  (top, bottom) = @cells_within(center.y, radius)
  steepness = F32(1.0 / (radius * radius))
  light = total * (F32(3.0 / pi) * steepness)
  peak: Cell = [light.red, light.green, light.blue, 0]
  first_across = F32(F64(left) - center.x)
  var down = F32(F64(top) - center.y)
  for row in top..bottom {
    ridge = 1.0 - down * down * steepness
    var across = first_across
    edit cells = @channels[4 * (row * @width + left)..4 * (row * @width + right)]
    for at in 0..cells.size / 4 {
      // This is the height or 0, whichever is more. A branch here would often be mispredicted.
      signed = ridge - across * across * steepness
      height = 0.5 * (signed + signed.abs())
      add_cell(edit cells, at, scaled(peak, height * height))
      across += 1.0
    }

    down += 1.0
  }
}

fn Grid.cells_within(self, middle: F64, radius: F64) -> (Int, Int) {
  first = (middle - radius).ceil().to_int_clamped(0, @width)
  (first, (middle + radius).ceil().to_int_clamped(first, @width))
}

// Each cell takes most of its light from the coarse cell that it's in, and the rest from the three
// that are next nearest.
simd fn Grid.plus_enlarged(take self, coarse: Grid) -> Grid {
  last = coarse.width - 1
  for row in 0..@width {
    near = row / 2 * coarse.width
    far = (row / 2 + row % 2 * 2 - 1).clamp(0, last) * coarse.width
    var here = blend(coarse.cell(near), coarse.cell(far)), before = here
    for column in 0..=last {
      next = min(column + 1, last)
      after = blend(coarse.cell(near + next), coarse.cell(far + next))
      add_cell(edit @channels, row * @width + 2 * column, blend(here, before))
      add_cell(edit @channels, row * @width + 2 * column + 1, blend(here, after))
      before = here
      here = after
    }
  }

  self
}

inline fn Grid.cell(self, at: Int) -> Cell {
  stored = @channels[4 * at..4 * at + 4]
  [stored[0], stored[1], stored[2], stored[3]]
}

inline fn add_cell(edit channels: [F32], at: Int, cell: Cell) {
  edit stored = channels[4 * at..4 * at + 4]
  for lane in 0..4 { stored[lane] += cell[lane] }
}

inline fn scaled(take cell: Cell, factor: F32) -> Cell {
  for lane in 0..4 { cell[lane] *= factor }
  cell
}

inline fn blend(take near: Cell, far: Cell) -> Cell {
  for lane in 0..4 { near[lane] = near[lane] * 0.75 + far[lane] * 0.25 }
  near
}
