import site
import widgets/toasts
import widgets/tooltips
import ./rules/sitting { Sitting }
import ./rules/sweep { Sweep }
import ./state/notebook as notebook_state
import ./state/records
import ./state/replacing
import ./state/saving
import ./views/notebook { Notebook }
import ./views/controls { Lenses, Tools }
import ./views/easel { Easel }
import ./views/help { Help }
import ./views/keys
import ./views/map { DropMap }
import ./views/entry_page
import ./views/plate
import ./views/eyepiece { Eyepiece }
import ./views/focus { FocusGauge }

const config = site.Config {
  base: "./",
  wasm: ["site/src/scene/scene", "site/src/scene/relief", "site/src/rules/sharpness"],
}

// Frames reach a portrait only by way of the eyepiece, whose claims say that it showed them.
claim never uses Sweep.see except [eyepiece.keep_showing]
claim never uses Sitting.begin except [Sweep.see]
claim never uses Sitting.capture except [Sweep.see]

// A plate gets its scale bar only by way of `paint`, whose claim says that the picture is to scale.
claim never uses plate.draw_scale_bar except [plate.draw_plate]
claim never uses plate.draw_plate except [entry_page.paint]

// A portrait goes only if it's torn out, or by way of the action whose claims say what's replaced.
claim never uses records.remove except [saving.remove]
claim never uses saving.remove except [notebook_state.tear_out, replacing.announce_and_replace]

// Only a new portrait replaces any, and only a Tear out's Undo puts one back.
claim never uses replacing.announce_and_replace except [notebook_state.add]
claim never uses saving.put_back except [notebook_state.tear_out]

view Page() {
  <main class="dark" on.keydown={keys.press(event)}>
    <div class="bench" id="bench">
      <div class="left">
        <header>
          <h1>"One Drop " <em>"of Pond"</em></h1>
          <p>
            "Only one thin depth is ever sharp. Sweep the focus through a resting creature to see all of it at once."
          </p>
        </header>
        <Lenses/>
        <DropMap/>
        <Tools/>
        <p class="hint">"Drag the water to look around."<br/>"Click a creature to follow it."</p>
      </div>
      <Eyepiece/>
      <FocusGauge/>
      <Easel/>
    </div>
    <Notebook/>
    <Help><keys.KeyList/></Help>
    <toasts.ToastList/>
    <tooltips.Tooltips/>
  </main>
}
