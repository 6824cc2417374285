import widgets/dialog

var is_open = false

pub fn open() { @is_open = true }

// Its `children` are the list of keys, which goes beside the prose.
pub view Help(children: view()) {
  if @is_open {
    <dialog.Dialog class="help light" aria-label="Help" on.close={@is_open = false}>
      <div class="columns">
        <div class="stack wide">
          <h2>"Making a portrait"</h2>
          <ol>
            <li>
              "Drag the water to slide the stage. Click a creature, and the stage follows it."
            </li>
            <li>"Pick a lens. A stronger one shows finer detail, but a thinner slice of it."</li>
            <li>
              "When the creature rests, sweep the focus through its band on the slider. Only what the eyepiece shows is captured, so a hurried sweep leaves gaps to go back for. While a swimmer is passing, capturing waits for clear water."
            </li>
            <li>
              "When the band is all gold, the portrait goes into your notebook. One that's cut short goes in too, if it's at least half done. A finished portrait, which is 100% sharp, replaces your unfinished ones of the same creature under the same lens, except any that have measurements."
            </li>
          </ol>
          <p>"If they won't sit for long enough, Pause holds the whole drop still."</p>
          <h2>"Measuring a portrait"</h2>
          <p>
            "Open one in the notebook, and drag across it to lay a line, or press Add measurement. Escape cancels a drag. A portrait holds eight lines, and each can have a label."
          </p>
          <p>
            "Adjust gives a line two handles. Drag one, or Tab to it and use the arrows: 1 µm, or 10 with Shift. Download has the lines and a key, and Download measurements gives a table of them all."
          </p>
          <button class="primary" on.click={@is_open = false}>"Back to the drop"</button>
        </div>
        children()
      </div>
    </dialog.Dialog>
  }
}
