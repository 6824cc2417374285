// The marks that lie over the eyepiece. They aren't on the canvas, so no portrait has them.
import ../rules/optics { field_pixels, field_radius, scale_bar }
import ../rules/point { Point }
import ../state/microscope
import ../state/ruler

pub view Reticle() {
  <svg viewBox="0 0 {field_pixels} {field_pixels}"><NameTag/><ScaleBar/><Ruler/></svg>
}

view ScaleBar() {
  live microns = scale_bar(microscope.lens.microns(F64(field_pixels)).to_int_clamped())
  live width = microscope.lens.pixels(F64(@microns))

  <g class="scale" transform="translate(360 655)">
    <rect x={-@width / 2.0} width={@width} height="3"/>
    <text dy="1.4em">"{@microns} µm"</text>
  </g>
}

// Rings the chosen creature, or points to it from the edge if it's out of view.
view NameTag() {
  live center = microscope.scope.to_eyepiece(microscope.chosen.pose(microscope.time).center)
  live radius = microscope.lens.pixels(F64(microscope.chosen.reach()))
  live offset = @center - field_radius

  <g class="name" transform="translate({field_radius} {field_radius})">
    if @offset.length() < field_radius {
      label = (@offset - Point(0, @radius + 10.0)).limited_to(field_radius - 34.0)
      <circle cx={@offset.x} cy={@offset.y} r={@radius}/>
      <text x={label.x} y={label.y}>{microscope.chosen.name}</text>
    } else {
      label = @offset.limited_to(field_radius - 80.0)
      <path
        class="arrow"
        d="M 346 0 l -18 -9 v 18 z"
        transform="rotate({@offset.angle().to_degrees().round()})"
      />
      <text x={label.x} y={label.y} dy="0.35em">{microscope.chosen.name}</text>
    }
  </g>
}

view Ruler() {
  <g class="ruler">
    if ruler.is_out { <path d="M 348 360 h 24 M 360 348 v 24"/> }
    if ruler.ends is some((from, to)) and ruler.microns is some(microns) {
      (start, end) = (microscope.scope.to_eyepiece(from), microscope.scope.to_eyepiece(to))
      middle = (start + end) / 2.0
      <line x1={start.x} y1={start.y} x2={end.x} y2={end.y}/>
      <circle cx={start.x} cy={start.y} r="4"/>
      <circle cx={end.x} cy={end.y} r="4"/>
      <text x={middle.x} y={middle.y} dy="-0.6em">"{microns.to_fixed(0)} µm"</text>
    } else if ruler.is_out {
      <text x={field_radius} y="596">"Drag across something to measure it"</text>
      <text x={field_radius} y="622" class="wide-only">"or slide to each end and press M"</text>
    }
  </g>
}
