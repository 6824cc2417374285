import ../rules/optics { water_depth }
import ../state/microscope

// The focus slider, which is drawn as a cross section of the water.
pub view FocusGauge() {
  <div class="focus">
    <label for="focus">"Focus"</label>
    <div class="gauge">
      <div class="water" aria-hidden="true"></div>
      <input
        id="focus"
        type="range"
        min="0"
        max={water_depth}
        aria-valuetext="{microscope.focus} microns deep"
        value={microscope.focus}
        on.input={microscope.set_focus(value)}
      />
    </div>
    <span class="reading">"{microscope.focus} µm"</span>
  </div>
}
