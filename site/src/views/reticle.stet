// The marks that lie over the eyepiece. They aren't on the canvas, so no portrait has them.
import ../rules/optics { field_pixels, scale_bar }
import ../state/microscope

pub view Reticle() {
  <svg viewBox="0 0 {field_pixels} {field_pixels}"><ScaleBar/></svg>
}

view ScaleBar() {
  live microns = scale_bar(microscope.lens.microns(F64(field_pixels)).to_int_clamped())
  live width = microscope.lens.pixels(F64(@microns))

  <g class="scale" transform="translate(360 655)">
    <rect x={-@width / 2.0} width={@width} height="3"/>
    <text dy="1.4em">"{@microns} µm"</text>
  </g>
}
