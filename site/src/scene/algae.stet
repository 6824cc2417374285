import math { tau }
import ./body { Body, on_ball }
import ./brush { Brush, Place }
import ./light { Light, amber, glass, gold, ice, leaf, lime, pearl, rainbow, rose, teal }

pub fn paint_lantern(edit brush: Brush, edit body: Body) {
  body.lean(edit brush)
  turn = body.phase(0.06) + body.between(0, tau)
  brush.ring(Place(0, 0, 0), 99.7, 0.6, glass * 0.7)
  brush.dot(Place(0, 0, 0), 70, leaf * 0.008)

  cells = List.filled_by(340, index => on_ball(index, 340, turn) * 95.0)
  paint_lattice(edit brush, cells, 22, 0.35, teal * 0.4)
  for cell in cells {
    brush.dot(cell, 1.9, leaf * 0.9)
    brush.dot(cell, 0.6, lime * 2.5)
  }

  for daughter in 0..5 {
    center = on_ball(daughter, 5, turn) * 52.0
    radius = body.between(13, 23)
    brush.ring(center, radius + 1.5, 0.6, gold * 1.2)
    brush.dot(center, radius * 0.9, gold * 0.12)
    for cell in 0..90 {
      brush.dot(center + on_ball(cell, 90, turn) * radius, 0.9, lime * 1.6)
    }
  }
}

// Joins the neighbors among places from `on_ball`, whose indexes differ by Fibonacci numbers.
fn paint_lattice(edit brush: Brush, knots: [Place], longest: F64, width: F64, light: Light) {
  for index, knot in knots {
    for step in [1, 2, 3, 5, 8, 13, 21, 34] {
      other = knots.get(index + step) else break
      gap = other - knot
      if gap.x * gap.x + gap.y * gap.y + gap.z * gap.z < longest * longest {
        brush.line(knot, other, width, light)
      }
    }
  }
}

pub fn paint_window(edit brush: Brush, edit body: Body) {
  body.lean(edit brush, along: 0.3, across: 0.2, extent: 37)
  panes = 10 + 2 * body.markings.below(3)
  hue = body.between(0, 1) + 0.3 * body.pose.travel
  for radius in [99.5, 96.0, 88.0, 22.0, 18.0] {
    brush.curve(110, 0.8, glass * 1.1, t => on_dome(radius, t * tau))
  }

  for notch in 0..120 {
    angle = F64(notch) / 120.0 * tau
    brush.line(on_dome(89, angle), on_dome(95, angle), 0.6, pearl * 0.8)
  }

  for pane in 0..panes {
    paint_pane(edit brush, F64(pane) / F64(panes) * tau, tau / F64(panes), hue)
  }

  for petal in 0..6 {
    brush.bead(on_dome(10.5, F64(petal) / 6.0 * tau), 4.6, gold * 1.3)
  }

  brush.bead(on_dome(0, 0), 4.6, rose * 1.6)
}

// A rib, and the rows of pores between it and the next rib.
fn paint_pane(edit brush: Brush, start: F64, span: F64, hue: F64) {
  brush.line(on_dome(22, start), on_dome(55, start), 0.9, pearl)
  brush.line(on_dome(55, start), on_dome(88, start), 0.9, pearl)
  for row in 0..9 {
    radius = 27.5 + 7.0 * F64(row)
    pores = (radius * span / 7.4).to_int_clamped(1, 20)
    light = rainbow(hue + radius / 85.0 + 0.1 * start.cos())
    for pore in 0..pores {
      at = on_dome(radius, start + span * (F64(pore) + 0.6) / (F64(pores) + 0.2))
      brush.ring(at, 2.4, 0.55, light * 1.7)
      brush.dot(at, 2.2, light * 0.25)
    }
  }
}

fn on_dome(radius: F64, angle: F64) -> Place {
  Place(radius * angle.cos(), radius * angle.sin(), radius * radius / 700.0 - 14.0)
}

pub fn paint_star(edit brush: Brush, edit body: Body) {
  body.lean(edit brush, along: 0.15, extent: 98)
  turn = body.phase(0.05) + body.between(0, tau)
  shell = List.filled_by(120, index => on_ball(index, 120, turn) * 38.0)
  paint_lattice(edit brush, shell, 15.5, 0.5, ice * 1.1)
  for knot in shell { brush.dot(knot, 0.9, glass * 2.0) }
  brush.bead(Place(0, 0, 0), 15, rose * 1.3)
  body.speckle(edit brush, Place(0, 0, 0), Place(13, 13, 13), 40, 1.1, amber * 1.6)

  for end in [-1.0, 1.0] { paint_needle(edit brush, Place(end, 0, 0), 99) }
  for needle in 0..28 {
    paint_needle(edit brush, on_ball(needle, 28, turn), body.between(84, 96))
  }
}

fn paint_needle(edit brush: Brush, direction: Place, length: F64) {
  brush.line(direction * 38.0, direction * 62.0, 1.3, glass * 1.1)
  brush.line(direction * 62.0, direction * length, 0.7, glass * 1.5)
  brush.dot(direction * length, 1.0, pearl * 3.0)

  sideways = Place(-direction.y, direction.x, 0) / max(0.3, direction.x.hypot(direction.y))
  for barb in 1..=4 {
    root = direction * (length - 8.0 * F64(barb))
    size = 1.5 + 1.4 * F64(barb)
    for side in [-size, size] {
      brush.line(root, root + direction * size + sideways * side, 0.45, glass)
    }
  }
}
