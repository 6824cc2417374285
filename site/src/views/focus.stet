import ../rules/optics { water_depth }
import ../rules/sitting { Layer, layer_of }
import ../state/microscope
import ../state/studio

// The focus slider, which is drawn as a cross section of the water.
pub view FocusGauge() {
  <div class="focus">
    <label for="focus">"Focus"</label>
    <div class="gauge">
      <div class="water" aria-hidden="true"><Band/></div>
      <input
        id="focus"
        type="range"
        min="0"
        max={water_depth}
        aria-valuetext="{microscope.focus} microns deep"
        value={microscope.focus}
        on.input={microscope.set_focus(value)}
      />
    </div>
    <span class="reading">"{microscope.focus} µm"</span>
  </div>
}

// The depths that the chosen creature takes up. Those that its portrait has seen are gold.
view Band() {
  live layer = layer_of(microscope.chosen, microscope.time)

  <Stripe class="band" layer={@layer}/>
  if studio.is_current and studio.sitting is some(sitting) {
    for seen in sitting.seen_layers() key seen.top { <Stripe class="seen" layer={seen}/> }
  }
}

view Stripe(layer: Layer, ...div) {
  percent_per_micron = 100.0 / F64(water_depth)
  <div
    style.inset-inline-start="{(F64(layer.top) - 0.5) * percent_per_micron}%"
    style.inline-size="{F64(layer.bottom - layer.top + 1) * percent_per_micron}%"
    ...
  ></div>
}
