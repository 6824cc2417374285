import math { pi, tau }
import ./body { Body }
import ./brush { Brush, Place, around }
import ./light { amber, glass, gold, ice, lime, pearl, rose, ruby, teal, violet }

const foot = Place(-96, 0, 0)

pub fn paint_bell(edit brush: Brush, edit body: Body) {
  body.lean(edit brush, along: -0.12, extent: 62)
  shrunk = flinch(body)
  base = Place(8.0 - 70.0 * shrunk, 0, 0)
  brush.bead(foot, 4, glass * 1.5)
  for (width, light) in [(3.2, ice * 0.4), (0.7, pearl * 1.4)] {
    brush.curve(90, width, light, t => {
      coil = (5.0 + 8.0 * shrunk) * (t * pi).sin()
      foot + (base - foot) * t + around(0.6 * coil * (t * 28.0).sin(), coil, t * 28.0)
    })
  }

  size = 1.0 - 0.35 * shrunk
  brush.outline(0.9, glass * 1.3, (t, angle) => base + bell_skin(t, angle) * size)
  for hoop in 1..=20 {
    light = if hoop == 20 { pearl * 3.0 } else { ice * 0.8 }
    brush.curve(36, 0.4, light, t => base + bell_skin(F64(hoop) / 20.0, t * tau) * size)
  }

  for hair in 0..110 {
    angle = F64(hair) / 110.0 * tau
    root = base + bell_skin(1, angle) * size
    tip = around(14, 9.0 + 5.0 * body.beat(4, 9.0 * angle), angle + 0.6) * (1.0 - shrunk)
    brush.line(root, root + tip, 0.4, pearl * 1.1)
  }

  brush.curve(24, 4.5, rose * 0.8, t => base + around(26.0 + 24.0 * t, 15, 5.0 * t) * size)
  for meal in 0..11 {
    at = base + (Place(38, 0, 0) + body.somewhere() * 23.0) * size
    brush.bead(at, body.between(2.5, 5), [gold, lime][meal % 2] * 1.8)
  }

  paint_current(edit brush, body, base.x + 76.0 * size)
}

// Its mouth is tipped a little toward the lens.
fn bell_skin(t: F64, angle: F64) -> Place {
  radius = 2.0 + 29.0 * (min(t * 2.9, pi / 2.0)).sin() + 13.0 * t.powi(7)
  around(68.0 * t + 0.23 * radius * angle.sin(), radius, angle)
}

pub fn paint_crown(edit brush: Brush, edit body: Body) {
  body.lean(edit brush, along: -0.05, extent: 60)
  brush.bead(foot, 4, glass * 1.5)
  for hoop in 0..11 {
    radius = 21.0 + 0.8 * F64(hoop) + body.between(0, 2)
    brush.curve(
      32,
      0.45,
      teal * 0.6,
      t => around(-90.0 + 7.0 * F64(hoop) + 4.0 * (t * tau).sin(), radius, t * tau),
    )
  }

  brush.outline(0.9, rose * 1.4, crown_skin)
  for stripe in 0..14 {
    brush.curve(20, 0.4, violet, t => crown_skin(t, F64(stripe) / 14.0 * tau + 0.2))
  }

  body.speckle(edit brush, Place(-22, 0, 0), Place(18, 10, 10), 50, 1.1, amber * 2.0)
  for egg in 0..3 {
    brush.bead(around(-78.0 + 11.0 * F64(egg), 14, body.between(0, tau)), 6, gold * 1.4)
  }

  turn = body.between(0, tau)
  for arm in 0..5 {
    openness = 1.0 - 0.75 * flinch(body) + 0.06 * body.beat(0.8, F64(arm))
    paint_arm(edit brush, body, turn + F64(arm) / 5.0 * tau, openness)
  }

  paint_current(edit brush, body, 55)
}

fn crown_skin(t: F64, angle: F64) -> Place {
  around(-92.0 + 98.0 * t, 2.0 + 13.0 * (t * 2.2).sin().powi(6) + 17.0 * t.powi(7), angle)
}

fn paint_arm(edit brush: Brush, body: Body, angle: F64, openness: F64) {
  brush.curve(30, 1.5, rose * 1.3, t => along_arm(t, angle, openness))
  brush.dot(along_arm(1, angle, openness), 1.6, gold * 3.0)
  for barb in 2..29 {
    t = F64(barb) / 32.0
    root = along_arm(t, angle, openness)
    length = 4.0 + 17.0 * (t * pi).sin()
    sweep = 0.55 + 0.25 * body.beat(3, 12.0 * t)
    light = violet * F32(1.8 - 1.5 * t) + glass * F32(t)
    for side in [-1.2, 1.2] {
      brush.curve(
        4,
        0.4,
        light,
        out => root + around(sweep * out, 1, angle + side) * (length * out),
      )
    }
  }
}

fn along_arm(t: F64, angle: F64, openness: F64) -> Place {
  around(6.0 + 91.0 * t, 22.0 + openness * 34.0 * (t * 2.7).sin() - 14.0 * t * t, angle)
}

pub fn paint_candelabra(edit brush: Brush, edit body: Body) {
  body.lean(edit brush, extent: 56)
  brush.bead(foot, 4, glass * 1.5)
  brush.line(foot, Place(48, 0, 0), 1.4, pearl * 0.8)
  paint_cup(edit brush, body, Place(48, 0, 0))
  for tier in 0..3 {
    fork = Place(-72.0 + 36.0 * F64(tier), 0, 0)
    twist = [0.55, -0.7, 0.6][tier] + body.between(-0.08, 0.08)
    for side in [0.0, pi] {
      span = 84.0 - 24.0 * F64(tier) + 3.0 * body.beat(0.6, F64(tier) + side)
      tip = around(body.between(36, 46) - 6.0 * F64(tier), span, twist + side)
      brush.curve(24, 1.1, pearl * 0.8, t => {
        out = (t * pi / 2.0).sin()
        fork + Place(tip.x * (1.0 - (t * pi / 2.0).cos()), tip.y * out, tip.z * out)
      })

      paint_cup(edit brush, body, fork + tip)
    }

    brush.bead(fork, 3.2, teal * 2.0)
  }
}

// A glass cup, whose golden cell waves a whip like a candle's flame.
fn paint_cup(edit brush: Brush, body: Body, base: Place) {
  brush.outline(0.7, glass * 1.3, (t, angle) => base + cup_skin(t, angle))
  for hoop in [0.7, 0.85, 1.0] {
    brush.curve(18, 0.45, glass, t => base + cup_skin(hoop, t * tau))
  }

  brush.dot(base + Place(10, 0, 0), 3.6, amber * 1.0)
  brush.dot(base + Place(17, 0, 0), 5, gold * 0.9)
  brush.bead(base + Place(16, 0, 0), 6, gold * 2.0)
  brush.dot(base + Place(21, 2, 0), 1.4, ruby * 6.0)
  lag = base.y - body.phase(3)
  brush.curve(16, 0.8, gold * 2.2, t => base + around(22.0 + 30.0 * t, 3.5 * t, 9.0 * t + lag))
}

fn cup_skin(t: F64, angle: F64) -> Place {
  radius = 0.6 + 8.0 * (t * 2.7).sin() + 7.0 * t.powi(6)
  around(33.0 * t + 0.25 * radius * angle.sin(), radius, angle)
}

// Once in each bout a feeder snaps shut, which is 1, and then slowly opens again.
fn flinch(body: Body) -> F64 {
  since = body.pose.travel.floor_mod(1.0) - 0.5
  (since / 0.04).clamp(0.0, 1.0) * (1.0 - since / 0.48).clamp(0.0, 1.0)
}

// Specks of food whirl in two eddies beside the mouth, while it feeds.
fn paint_current(edit brush: Brush, body: Body, mouth: F64) {
  for speck in 0..30 {
    side = F64(speck % 2 * 2 - 1)
    radius = 8.0 + 0.7 * F64(speck)
    angle = 2.4 * F64(speck) + body.phase(16.0 / radius)
    at = Place(
      mouth - radius * angle.cos(),
      side * (34.0 + radius * angle.sin()),
      2.0 * F64(speck - 15),
    )
    brush.dot(at, 0.8, lime * F32(2.5 * body.pose.vigor))
  }
}
