// This module runs as Wasm, which app.stet asks for.
import ../rules/creature { Creature, Pose }
import ../rules/drop { creatures }
import ./algae { paint_lantern, paint_star, paint_window }
import ./body { Body }
import ../rules/optics { Scope }
import ../rules/picture { Picture }
import ./brush { Brush }
import ./film { Film }
import ./swimmers { paint_corkscrew, paint_galley, paint_slipper }
import ./feeders { paint_bell, paint_candelabra, paint_crown }
import ./water { paint_water, water_glow }

// What the eyepiece shows at a time.
export fn render(scope: Scope, time: Size) -> Picture {
  // Every picture has the same cast at the same time, wherever the microscope points.
  claim paint_creature.calls.size == creatures.size
  claim before paint_creature(_, creature, at) {
    identical(creatures.get(paint_creature.calls.size), some(creature)) and at == time
  }

  var film = Film()
  film.add_wash(pixel => water_glow(scope.to_slide(pixel)))
  var brush = Brush(film, scope)
  paint_water(edit brush, time)
  for creature in creatures { paint_creature(edit brush, creature, time) }
  brush.finish()
}

fn paint_creature(edit brush: Brush, creature: Creature, time: Size) {
  // Its body, its pose and its size in microns owe nothing to the stage, the lens or the focus.
  claim before Body.new(owner, at) {
    identical(owner, creature) and identical(at, creature.pose(time))
  }

  claim before Brush.move_to(_, center, heading, microns_per_unit) {
    identical(center, creature.pose(time).center)
      and identical(heading, creature.pose(time).heading)
      and microns_per_unit == F64(creature.length) / 200.0
  }

  pose = creature.pose(time)
  if not brush.scope.shows_any(pose.center, glow_radius(creature, pose, brush.scope)) { return }
  brush.move_to(pose.center, pose.heading, F64(creature.length) / 200.0)
  var body = Body(creature, pose)
  match creature.species {
    :slipper => paint_slipper(edit brush, edit body)
    :corkscrew => paint_corkscrew(edit brush, edit body)
    :galley => paint_galley(edit brush, edit body)
    :bell => paint_bell(edit brush, edit body)
    :crown => paint_crown(edit brush, edit body)
    :candelabra => paint_candelabra(edit brush, edit body)
    :lantern => paint_lantern(edit brush, edit body)
    :window => paint_window(edit brush, edit body)
    :star => paint_star(edit brush, edit body)
  }
}

// A creature that's out of focus glows beyond its own edge.
fn glow_radius(creature: Creature, pose: Pose, scope: Scope) -> F64 {
  farthest = (pose.depth - F64(scope.focus)).abs() + F64(creature.species.thickness) / 2.0
  F64(creature.reach()) + scope.lens.microns(farthest * scope.lens.blur)
}
