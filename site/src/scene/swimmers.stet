import math { pi, tau }
import ./body { Body }
import ./brush { Brush, Place, around }
import ./light { amber, glass, gold, ice, leaf, lime, pearl, rose, ruby, teal, violet }

pub fn paint_slipper(edit brush: Brush, edit body: Body) {
  body.lean(edit brush, along: 0.3, extent: 54)
  roll = body.phase(0.4)
  brush.outline(0.8, rose * 0.6 + 0.3, slipper_skin)
  for row in 0..20 {
    paint_hair_row(edit brush, body, roll + F64(row) / 20.0 * tau)
  }

  body.speckle(edit brush, Place(0, 0, 0), Place(80, 24, 24), 130, 0.8, violet * 2.0)
  brush.dot(Place(2, 0, 0), 15, violet * 0.3)
  body.speckle(edit brush, Place(2, 0, 0), Place(19, 11, 11), 90, 0.7, glass * 1.5)
  for meal in 0..9 {
    at = around(F64(meal) * 15.0 - 58.0, body.between(10, 19), roll + 2.4 * F64(meal))
    light = [gold, lime, amber][meal % 3]
    brush.bead(at, body.between(3.5, 7), light * 1.8)
    body.speckle(edit brush, at, Place(3, 3, 3), 5, 0.8, light * 2.0)
  }

  paint_pump(edit brush, around(52, 21, roll + 1.3))
  paint_pump(edit brush, around(-48, 19, roll + 4.5))
}

// The skin at `t` of the way from tail to nose, and at an angle round the body.
fn slipper_skin(t: F64, angle: F64) -> Place {
  x = -(t * pi).cos()
  around(91.0 * x, (t * pi).sin() * (35.0 + 5.0 * x + 13.0 * x * x), angle)
}

fn paint_hair_row(edit brush: Brush, body: Body, angle: F64) {
  brush.curve(24, 0.4, violet * 0.5, t => slipper_skin(t, angle + 1.6 * t))
  for hair in 1..40 {
    t = (F64(hair) + 0.4 * (7.0 * (angle - body.phase(0.4))).sin()) / 40.0
    root = slipper_skin(t, angle + 1.6 * t)
    slant = t * pi + (t * pi).sin() * (0.7 * body.beat(5, t * 26.0) - 0.4)
    brush.line(
      root,
      root + around(-slant.cos(), slant.sin(), angle + 1.6 * t) * 9.0,
      0.3,
      glass * 0.6,
    )
    brush.dot(root, 0.6, rose * 2.0)
  }
}

// The star-shaped bladder that bails it out.
fn paint_pump(edit brush: Brush, at: Place) {
  brush.bead(at, 4.5, teal * 2.0)
  for ray in 0..8 {
    outward = Place((F64(ray) * pi / 4.0).cos(), (F64(ray) * pi / 4.0).sin(), 0)
    brush.line(at + outward * 6.0, at + outward * 13.0, 1.0, teal * 1.4)
  }
}

pub fn paint_corkscrew(edit brush: Brush, edit body: Body) {
  body.lean(edit brush, along: -0.25, extent: 42)
  roll = body.phase(0.8)
  brush.outline(0.7, teal, corkscrew_skin)
  brush.line(Place(-100, 0, 0), Place(-78, 0, 0), 1.0, glass * 1.4)
  for stripe in 0..12 {
    brush.curve(
      40,
      0.4,
      teal * 0.5,
      t => corkscrew_skin(t, roll + F64(stripe) / 12.0 * tau + 7.0 * t),
    )
  }

  for _ in 0..46 {
    skin = corkscrew_skin(body.between(0.25, 0.85), roll + body.between(0, tau))
    at = Place(skin.x, 0.75 * skin.y, 0.75 * skin.z)
    brush.dot(at, 3.4, leaf * 0.4)
    brush.ring(at, 3.4, 0.5, lime * 0.9)
  }

  paint_fin(edit brush, roll)
  eye = around(44, 5, roll)
  brush.dot(eye, 4.6, ruby * 5.0)
  brush.bead(eye, 5.2, ruby * 4.0)
  brush.curve(
    50,
    0.9,
    pearl * 1.5,
    t => around(58.0 + 42.0 * t, 15.0 * (t * 2.6).sin(), 13.0 * t - body.phase(3)),
  )
}

fn corkscrew_skin(t: F64, angle: F64) -> Place {
  around(
    -80.0 + 138.0 * (t * pi / 2.0).sin(),
    25.0 * (t * pi).sin() * min(1.0, 0.1 + 2.4 * t),
    angle,
  )
}

fn paint_fin(edit brush: Brush, roll: F64) {
  brush.curve(130, 0.8, gold * 1.5, t => fin_edge(t, roll))
  for rib in 1..120 {
    t = F64(rib) / 120.0
    brush.line(corkscrew_skin(0.7 * t, roll + 19.0 * t), fin_edge(t, roll), 0.35, gold * 0.8)
  }
}

fn fin_edge(t: F64, roll: F64) -> Place {
  corkscrew_skin(0.7 * t, roll + 19.0 * t)
    + around(0, 13.0 * (t * pi).sin().abs().sqrt(), roll + 19.0 * t)
}

pub fn paint_galley(edit brush: Brush, edit body: Body) {
  body.lean(edit brush, along: 0.1, across: 0.7, extent: 50)
  for segment in 0..9 {
    center = keel(body, -58.0 + 13.0 * F64(segment))
    radius = 9.0 + 11.0 * (F64(segment) * 0.29).sin()
    paint_hull(edit brush, center, radius)
    body.speckle(edit brush, center, Place(8, 5, 8), 12, 1.0, gold * 2.0)
    for side in [-1.0, 1.0] {
      sweep = 2.15 - 0.11 * F64(segment) + 0.45 * body.beat(3, 0.7 * F64(segment))
      paint_oar(edit brush, center + Place(0, side * radius, 0), side * sweep, 12.0 + 1.6 * radius)
    }
  }

  brush.curve(30, 5, amber * 0.5, t => keel(body, -66.0 + 120.0 * t))
  for side in [-1.0, 0.0, 1.0] { paint_oar(edit brush, keel(body, -65), pi + 0.5 * side, 35) }
  paint_prow(edit brush, body)
}

// The line down its middle, which ripples as it rows.
fn keel(body: Body, x: F64) -> Place { Place(x, (60.0 - x) * 0.04 * body.beat(1.5, -x / 30.0), 0) }

fn paint_hull(edit brush: Brush, center: Place, radius: F64) {
  for plank in 0..12 {
    angle = F64(plank) / 12.0 * tau
    light = if plank % 6 == 0 { gold * 1.8 } else { gold * 0.4 }
    brush.curve(
      5,
      0.6,
      light,
      t => center + around(13.0 * t - 6.5, radius * (0.8 + 0.2 * (t * pi).sin()), angle),
    )
  }

  brush.curve(
    20,
    0.6,
    pearl * 0.6,
    t => center + around(-6.5 - 3.0 * (t * tau).sin().abs(), radius * 0.8, t * tau),
  )
}

fn paint_oar(edit brush: Brush, root: Place, angle: F64, length: F64) {
  shaft = Place(angle.cos(), angle.sin(), 0)
  brush.dot(root, 1.5, amber * 3.0)
  brush.line(root, root + shaft * length, 0.8, pearl * 1.1)
  for bristle in 0..7 {
    at = root + shaft * (length - 4.0 - 2.4 * F64(bristle))
    spread = Place(-shaft.y, shaft.x, 0) * (4.6 * (0.5 + 0.33 * F64(bristle)).sin())
    for side in [-1.0, 1.0] {
      brush.line(at, at + shaft * 4.0 + spread * side, 0.4, teal * 1.3)
    }
  }
}

fn paint_prow(edit brush: Brush, body: Body) {
  brush.bead(Place(64, 0, 0), 13.5, gold * 1.3)
  for side in [-1.0, 1.0] {
    brush.bead(Place(68, 6.0 * side, -9), 3.6, ice * 3.0)
    brush.dot(Place(68, 6.0 * side, -9), 2.4, ice * 4.0)
    curl = 34.0 + 5.0 * body.beat(1, side)
    brush.curve(
      20,
      0.8,
      pearl * 1.2,
      t => Place(76.0 + 24.0 * (t * 2.2).sin(), side * (4.0 + curl * t * t), 0),
    )
  }
}
