# One Drop of Pond

One Drop of Pond is a microscope in a web page. Under it is a drop of water with 27 invented
creatures of nine species: swimmers, stalked feeders and glassy algae. Only one thin depth is ever
sharp, and none of them fits in it. So you sweep the focus through one while it rests, and its sharp
parts gather into a portrait, which you can keep, measure and download.

To start it, you need Stet and node 22.15 or later. Run this in the project's folder, and then open
http://127.0.0.1:8080 in Chromium.

    stet run --watch

## Your first portrait

The page opens on Mabel, under the 20× lens, with the focus at 62 µm. Her card beside the eyepiece
says "Lantern globe, 190 µm".

1. **Press Pause** while her card still says "resting". You have 17 seconds, so reload if you miss
   them. The card says "Sweep the focus through Mabel, with the slider or the mouse wheel."
2. **Press the up arrow 14 times,** without hurrying, which takes the focus to 34 µm. The card says
   "41% sharp, from 14 frames" and "Keep sweeping, both ways, until the whole band is gold."
3. **Press the down arrow 36 times,** to 106 µm. The card says "100% sharp, from 37 frames", and a
   message says "Mabel is in your notebook, 100% sharp."
4. **Scroll down to the notebook, and click her portrait,** which is captioned "20× · 37 frames ·
   100% sharp". It opens, and says "Drag across any part of the picture to measure it."
5. **Press Add measurement,** which lays a line with the row "A 50 µm". Press Shift+Left 7 times,
   and it says "A 120 µm". Press Tab, and then Shift+Right 7 times. The line now spans her, and says
   "A 190 µm". Type `whole colony` in its Label field.
6. **Press Download.** You get `Mabel at 20x.png`, which has her portrait, a scale bar of 20 µm and
   your line. The key below it says "A: whole colony, 190 µm".

## What's proved, and what's only tested

Proofs cover which frame each pixel comes from, when a sweep is filed, which portraits are replaced,
and the sums between pixels and microns. It's also proved that a new portrait gets no good news, and
replaces nothing, until it has been found in storage.

What the browser draws on a canvas or writes to storage is only tested. So is most of how the page
uses the proved rules, and whatever takes two tabs, since the proofs are about one tab's own copy of
the notebook, which can miss what another has saved. No proof covers a call that panics, and those
about the page itself rely on Stet's experimental model of pages.

## The rules

This is the exact account. A rule is only tested unless it's marked otherwise.

### The microscope

Drag the water to slide the stage, or click a creature to follow it. The lenses go from 5×, which
shows the whole drop, to 40×. The slider, the mouse wheel and the up and down arrows turn the focus.
To measure with the Ruler, drag it, or slide each end under the crosshair and press M. Pause holds
the drop still, Help lists the keys, and a reload starts the same drop again.

**Scrolling with the arrows never turns the focus.** They scroll while the eyepiece's middle is
outside the window, and one that has scrolled only scrolls until it's let go. That doesn't apply to
the Focus slider's own arrows, or an open portrait's.

**A creature measures the same number of microns under every lens, and every scale bar is true of
the picture beside it.** A creature is measured by its bright outline, to two pixels and a micron.
Its faint glow can add three microns more, most of all at a feather crown's tips.

- Proved: a place on the slide, or a length in whole microns, that's turned into any lens's pixels
  and read back is the same to a millionth of a micron.
- Proved: the size that a creature is given to draw at, in microns, doesn't depend on the lens. A
  notebook entry has its sitter's length, and exactly the width that its portrait's pixels cover.
- Proved: a plate, which is a portrait as it's opened or downloaded, only gets a scale bar if its
  picture is the saved one, plain or tinted by depth. It's then given the right words: the
  creature's name, its species and length, and the bar's microns.
- Only tested: creatures, the ruler and the bars are drawn to those sizes, and tinting moves no
  pixel. Tests find the ink of a plate's words, but none reads the letters.

**Creatures keep their identities when they're out of view or out of focus.**

- Proved: a name means just one creature, and a new portrait is filed under its sitter's name.
- Proved: every picture is made from the same list of creatures. Where each one is, and its pose,
  depend only on the time, and not on the stage, lens or focus. A pose doesn't change during a rest.
- Proved: focusing never swaps a creature for another while it's followed, or while it's being swept
  and is wholly in view.
- Only tested: the page gives that rule the right creature, and otherwise changes its choice only if
  you ask. Whoever is in view does get drawn, markings and names last, and nobody jumps or leaves
  the water.

**No swimmer rests on top of another resting creature.** Their middles are at least 120 µm apart.
Each swimmer is resting, with nobody passing, for at least 35 seconds of every 100. Tests check the
first laps and random later ones, and that a portrait shows one animal was judged by eye.

### Sweeping

The creature that you sweep is the sitter. The band on the slider is its depth, and turns gold as
you capture it, with one frame for each micron of focus. A hurried sweep leaves gaps to go back for.

**A sweep that's worth keeping is filed in the notebook, and idle focusing isn't.**

- Proved: a sweep begins just when the focus is turned on a creature that can be captured, unless
  its portrait from this rest and lens is still on show. A creature can be captured at any depth in
  its band, so long as it's resting and wholly in view, with no swimmer passing.
- Proved: while its sitter, rest and lens stay the same, a sweep keeps its frames, takes each new
  focus that can be captured, and is filed just when it's complete. If one of those changes, it's
  filed as it stood if half of the band has been in focus, and dropped if not. "Keep as it is" files
  any running sweep. None is filed twice, and filing one begins one save at once.
- Only tested: the page asks these rules at every tick, and tells them when the focus was turned. It
  drops a sweep in no other way but "Start over", which drops any, with no Undo.

**Each part of a portrait comes from the sharpest frame that you really captured.**

- Proved: a frame is a square cut from the picture that was just sent to the eyepiece, and goes by
  that picture's focus, lens, stage and time. That it lies inside is checked on every capture.
- Proved: every pixel of a portrait is copied from the same place in one of its frames, and no other
  frame scores higher for sharpness there. The depth map has that frame's focus.
- Proved: all of a portrait's frames are of one creature, in one pose, under one lens.
- Proved: "percent sharp" is the share of the band that has been in focus, rounded down. It's 100%
  just when every micron has been, which one frame can never manage. By the lenses' table, "in
  focus" is a blur of under two and a half pixels.
- Only tested: the score measures sharpness, the square is on the creature wherever the stage is,
  nothing of a creature is sharp five microns outside its band, and a portrait is shown and saved
  with every pixel unchanged.

**No frame is captured while a swimmer is passing.** One is passing if it's swimming, or paused in
mid-swim, and its middle is nearer to the sitter's than the dotted ring's radius plus half its own
length. The depths that you turn through meanwhile stay as gaps, and the sweep goes on once it has
gone. Nobody else holds up a sweep, so a resting neighbor, a drifting alga or a feeding feeder may
show in a portrait.

- Proved: that holds for every frame of every sweep, by the time that its picture was rendered for.
  The search for a passing swimmer finds one just when there is one, and finds the nearest.
- Only tested: the page advises you to wait. At each sitter's closest call in the first five
  minutes, a swimmer's tips are at most five microns inside the ring, though its blurred glow can
  reach further.

### The notebook

Your browser keeps the notebook. Open a portrait to see which depth each part came from, rock it in
3D or download it. 3D isn't to scale, so it has no scale bar, and Download gives the plain portrait
from there.

**A finished portrait, which is 100% sharp, replaces your earlier tries.** It does so only when a
sweep files it, and not when the page is opened or a Tear out is undone. Its message says how many
went. They have no Undo, and stay gone if you tear out the finished one.

- Proved: it picks just the unfinished portraits of the same creature and lens that have no
  measurement in this tab, however and whenever they were filed before it. Replacing removes no
  others, and an unfinished portrait replaces nothing.
- Only tested: it picks from the notebook as it stands, and the picked ones do go.
- Not tested: no test finishes a portrait before the notebook has loaded, or shows that a try is
  spared if it's filed or put back in the moment that the finished one takes to save.

### Measuring

Drag on an open portrait, in Portrait or Depth, to lay a line. The drag has to begin inside the
round picture, and Escape cancels it. Add measurement lays a level line of 50 µm. A portrait holds
eight lines. Each keeps its letter, and can have a label of up to 24 characters once its outer
spaces are dropped.

Adjust gives one line two handles, until it's pressed again. Drag one, or Tab to it and use the
arrows, which move it 1 µm, or 10 with Shift. Any other drag lays a new line. No key works the
microscope while a portrait is open.

Show measurements is on whenever a portrait is opened. While it's off, or in 3D, no line shows or
can be laid or adjusted. While it's on, Download has the lines, and a key below the plate.

The notebook's Download measurements gives a CSV table of every line, in the notebook's order and
then by letter, with times in UTC. A label that a spreadsheet would run as a formula, such as
`=1+1`, gets a `'` before it. The file has a byte-order mark if a label isn't all ASCII.

**A measurement is the true distance between the places that you marked, and its row, the download
and the table agree.**

- Proved: at any size that the picture is shown, a pixel of it is read as the right place in
  microns, and a place is given the right pixel of the plate. The lens doesn't come into either.
- Proved: a line's length is the flat distance between its ends, to the nearest micron. An end goes
  just where it's taken, or onto the rim if that's outside. No kept line reads under 3 µm, and an
  adjustment that would make one is undone.
- Proved: a new line takes the first free letter from A to H, and is refused only if it's too short
  or there are eight. Laying, adjusting, labeling or removing one leaves the others as they were.
- Proved: a portrait's list of lines has each one once, by letter. The key writes a row for each
  line that it's given, and a line's cells in the table have its letter, label and length.
- Only tested: the page gives these rules the right pixels, an end stops at the rim's nearest point,
  and the rows, the key and the table all use that list and have the right words.

**A reader of a download can tell which length belongs to which line.** A letter goes beside its
line or just past an end, where it's nearer to that line than to any other. Letters stay on the
picture, and off each other. A letter may have no such room, as when its line lies between two close
ones or along a longer one, or other letters have taken it. It then stands further out, and a thin
gold pointer leads from it to a dot on its own line.

A line ends in ticks, unless it's under 9% of the picture's width, or about 20 µm on Mabel. Ticks
would make that an H or an I, so it ends in gold dots. That dots and pointers are easy to read was
judged by eye. From left to right, a row of the key has its letter, its whole label, a comma and its
length, whichever way the label is written. A label that's too wide is squeezed.

**Measuring never changes a portrait's own pixels, or another portrait's measurements.** A download
with the lines off or removed has the same bytes as before.

### Saving

Each change is saved at once. Lines are saved with their portrait, and come back with it at an Undo.
If a change can't be saved, it stays for this visit, so that you can download it, and what was saved
earlier stays saved. It's tried again with the next save. The browser asks before you leave if a
sweep is half done or a change isn't on disk yet. The page says so if it can't read a portrait back.

**The page says that a portrait is in your notebook, and replaces any for it, only once it's
saved.** One that can't be saved gets a warning, which goes when a later save has kept it. It
replaces nothing even then.

- Proved: the message after a save gives no good news, and replacing removes nothing, until the
  browser has found that portrait's file in storage.
- Only tested: a save does put the portrait in storage, each one gets its message or its warning,
  and nothing else on the page says that it's kept. A browser that refuses storage altogether has
  only been tried by hand.

**No measurement is lost without a warning.** A portrait whose lines couldn't be saved has one
warning about them, until a later save has kept them. If you dismiss it, the next change that fails
brings it back.

Tabs share their lines. But a tab with unsaved lines will replace those that another tab lays on the
same portrait meanwhile, so it warns of that clash first. If another tab replaces the portrait, the
one with the unsaved lines keeps it, and its next save brings it back.

A Tear out that couldn't be saved gives way if another tab then lays, adjusts or labels a line on
that portrait, but not if it only opens it or removes a line. The portrait comes back with that
tab's lines, and a message that stays until it's dismissed. If Undo was pressed first, it just gets
those lines. Undo is no longer offered once a portrait is back, so any unsaved lines that were torn
out with it stay gone.

- Proved: one rule decides what to do when another tab saves a portrait that has an unsaved change
  here. A line that it laid or changed is taken in or warned of, unless it's here already. Unsaved
  lines on a portrait that's still in this tab are never given up for it, and only they bring a
  warning. A removed portrait comes back just if it has such a line.
- Only tested: the page asks that rule, with the right lines, and does as it says. Taking in lines
  while storage is still full was only tried by hand.

## Known limits

- Stet's pages are experimental, and this one has only been tried in Chromium.
- The wheel turns the focus over any part of the eyepiece that shows, even its edge.
- Hiding the tab doesn't file a sweep, so a phone that closes the tab without asking loses it.
- Typing into a full label drops its end.
- Letters are placed one at a time, so in rare tangles one gets a pointer though moving several
  would make room.
- A warning names the creature, but not which of its portraits.
- A reload undoes a Tear out that couldn't be saved.
- Only the tab with unsaved lines warns of a clash.
- If two tabs save one portrait in the same instant, the later wins, with no warning. That includes
  one tab replacing a portrait just as the other saves its first line.
- An Undo in one tab reopens the portrait in another that had it open.

## The code

These commands check it. The tests need Chromium, and take about ten minutes.

    stet prove
    stet test --scripts

The code is in site/src, and starts at app.stet.

- **rules/** has the optics, the creatures, the focus stacking, the sweep, replacing, measurements,
  sharing them between tabs and where their letters go. Most of the claims are there.
- **scene/** renders the drop, blurring every dot and line by its own distance from the focus. It
  runs as Wasm, and its pixels go on a 2D canvas. Like rules/, it has no vars or views.
- **state/** has what the page remembers. A change to the notebook begins in notebook.stet. Then
  saving.stet makes it in records.stet, which alone touches storage, and follows it to its end. A
  new portrait that's saved goes on to replacing.stet, and a change that fails goes on to
  warnings.stet and other_tabs.stet.
- **views/** draws the page, and takes the pointer and the keys.
- **tests/** has the page's tests by subject, and their shared steps in helpers/. Its
  first_portrait.tests runs the example above. A module's own tests lie beside it, so app.tests has
  those of the page as a whole. The tests' plain models and their numbers for a plate are kept apart
  from the page's on purpose.

The claims about what the page calls are in app.stet, scene/scene.stet, state/replacing.stet,
state/saving.stet, state/studio.stet, views/entry_page.stet, views/eyepiece.stet and
views/plate.stet. Outside site/, test/quick_reload.mjs reloads the built page in real time, just
after a portrait is kept.

The page uses Stet's look, icons, gestures, dialog, toasts, tabs, tooltips and shortcuts. It leaves
out extra/zoomable, which enlarges one picture smoothly, since each lens has to render its own. It
also leaves out extra/data_table, since the notebook is a gallery, and a portrait's rows are a form
of at most eight fields, always in one order. Measuring doesn't use extra/gestures, which ignores a
drag's first few pixels and is for panning and zooming.
