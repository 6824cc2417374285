import icons { Icon }
import ../rules/optics { Lens }
import ../state/microscope
import ../state/ruler
import ./help

pub view Lenses() {
  <div class="lenses" role="group" aria-label="Lenses">
    for lens in Lens.all {
      <button
        class="plain lens lens-{lens.name}"
        aria-pressed={lens == microscope.lens}
        on.click={microscope.set_lens(lens)}
      >
        "{lens.power}×"
      </button>
    }
  </div>
}

pub view Tools() {
  <div class="tools">
    <button class="ghost small" aria-pressed={ruler.is_out} on.click={ruler.toggle()}>
      <Icon name={icons.ruler}/>"Ruler"
    </button>
    <button
      class="ghost small"
      aria-pressed={microscope.is_paused}
      on.click={microscope.toggle_pause()}
    >
      <Icon name={icons.pause}/>"Pause"
    </button>
    <button class="ghost small" on.click={help.open()}><Icon name={icons.info}/>"Help"</button>
  </div>
}
