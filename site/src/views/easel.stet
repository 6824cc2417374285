import browser
import icons { Icon }
import ../state/studio
import ./advice
import ../canvas { show }
import ../state/microscope

// The card for the chosen creature, where its portrait builds up.
pub view Easel() {
  <section class="easel light" aria-label="Chosen creature">
    <Identity/>
    <Portrait/>
    <p class="advice" role="status">{advice.next_step}</p>
    <Actions/>
    <footer>
      <button
        class="small"
        aria-pressed={microscope.is_following}
        on.click={microscope.toggle_following()}
      >
        <Icon name={icons.locate_fixed}/>
        "Follow"
      </button>
      <button class="small" on.click={microscope.follow_next()}>
        "Next creature"<Icon name={icons.arrow_right}/>
      </button>
    </footer>
  </section>
}

view Identity() {
  live creature = microscope.chosen
  live is_resting = @creature.progress(microscope.time).is_resting()
  live seconds = @creature.seconds_until_change(microscope.time)

  <header>
    <h2>{@creature.name}</h2>
    <span class="activity" class.resting={@is_resting}>
      if @is_resting {
        "resting {@seconds} s"
      } else {
        "{@creature.species.habit.doing} {@seconds} s"
      }
    </span>
    <p class="kind">"{@creature.species.title}, {@creature.length} µm"</p>
  </header>
}

view Portrait() {
  live percent = studio.sitting?.percent_sharp() else 0
  live frames = studio.sitting?.stack.depths.size else 0

  task repaint {
    restart on studio.sitting

    sitting = studio.sitting else return
    show(document.element("canvas#portrait"), sitting.portrait())
  }

  <figure>
    <div class="plate" style.--done="{@percent}%">
      <canvas
        id="portrait"
        role="img"
        aria-label="The portrait so far"
        hidden={@frames == 0}
      ></canvas>
      if @frames == 0 { <span>"Sharp parts gather here"</span> }
    </div>
    <figcaption class="tally">
      if @frames == 0 {
        "No frames yet"
      } else {
        "{@percent}% sharp, from {@frames.with_noun("frame", "frames")}"
      }
    </figcaption>
  </figure>
}

view Actions() {
  <div class="actions">
    <button class="small" disabled={studio.sitting is none} on.click={studio.start_over()}>
      if studio.is_filed { "Take another" } else { "Start over" }
    </button>
    <button class="small" disabled={not studio.is_gathering} on.click={studio.keep()}>
      "Keep as it is"
    </button>
  </div>
}
