import ../rules/drop { creatures, drop_radius, weeds }
import ../rules/optics { field_radius }
import ../rules/point { Point }
import ../state/microscope

// In microns, from the middle of the map to its edge.
const extent = 1200.0

// The whole drop, with a circle round the part that's in the eyepiece.
pub view DropMap() {
  <svg
    id="map"
    viewBox="{-extent} {-extent} {2.0 * extent} {2.0 * extent}"
    role="presentation"
    on.click={go_to(event)}
  >
    <circle class="water" r={drop_radius}/>
    for index, weed in weeds key index {
      <path d="M {weed.start.x} {weed.start.y} Q {weed.bend.x} {weed.bend.y} {weed.end.x} {weed.end.y}"/>
    }
    for creature in creatures {
      center = creature.pose(microscope.time).center
      <circle
        class="habit-{creature.species.habit.name}"
        class.chosen={creature.name == microscope.chosen.name}
        cx={center.x.round()}
        cy={center.y.round()}
        r="36"
      />
    }
    // The ring ends at the drop's rim, and the part of the rim that's in view closes it.
    (x, y) = (microscope.stage.x.round(), microscope.stage.y.round())
    radius = microscope.lens.microns(field_radius)
    <clipPath id="in-drop"><circle r={drop_radius}/></clipPath>
    <clipPath id="in-field"><circle cx={x} cy={y} r={radius}/></clipPath>
    <circle class="field" cx={x} cy={y} r={radius} clip-path="url(#in-drop)"/>
    <circle class="rim" r={drop_radius} clip-path="url(#in-field)"/>
  </svg>
}

fn go_to(event: PointerEvent) {
  microscope.slide_to(Point(event.x, event.y) * (2.0 * extent / event.width) - extent)
}
