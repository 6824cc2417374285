# One Drop of Pond

A microscope in a web page. Under it is a drop of water with 27 invented creatures of nine species:
swimmers, stalked feeders and glassy algae. Only one thin depth is ever sharp, and none of them fits
in it. So you sweep the focus through one while it rests, and its sharp parts gather into a portrait.

    stet run --watch    # serves it at http://127.0.0.1:8080
    stet prove
    stet test --scripts # needs Chromium

## Using it

- **Drag** the water to slide the stage. **Click** a creature, and the stage follows it.
- **Pick a lens,** from 5×, which shows the whole drop, to 40×.
- **Focus** with the slider, the mouse wheel or the up and down arrows. The band on the slider is the
  creature's depth, and turns gold as you capture it. A hurried sweep leaves gaps to go back for.
- When the band is all gold, the portrait goes into the **notebook,** which your browser keeps. Open
  one to see which depth each part came from, rock it in 3D or download it. 3D isn't to scale,
  so it has no scale bar, and Download gives the plain portrait from there.
- **Ruler** measures. Drag it, or slide each end under the crosshair and press M.
- **Pause** holds the drop still, and **Help** lists the keys.

While the eyepiece's middle is outside the window, the up and down arrows scroll the page and leave
the focus alone. One that has scrolled only scrolls until it's let go. That doesn't apply to the
Focus slider's own arrows, or an open portrait's.

Capturing waits while a swimmer is **passing:** it's swimming, or paused in mid-swim, and its middle
is nearer to the sitter's than the dotted ring's radius plus half the swimmer's length. No sweep
begins then. A running one keeps its frames, the depths that you turn through stay as gaps, and it
goes on once the swimmer has gone. Nobody else holds up a sweep, so a resting neighbor, a drifting
alga or a feeding feeder may show in a portrait.

A resting swimmer's middle is at least 120 µm from every other resting creature's. Each swimmer is
resting, with nobody passing, for at least 35 seconds of every 100.

A sweep ends if the creature moves, or if you change the lens or the creature. It's then kept if it
was at least half done, and dropped otherwise, so that idle focusing doesn't fill the notebook.
"Keep as it is" keeps any sweep, and "Start over" drops any, with no Undo. "Percent sharp" is the
share of the creature's depth that has been in focus. Frames are cut from the eyepiece's own
picture, one for each micron of focus.

A creature is measured by its bright outline, to two pixels and a micron. Its faint glow may add
three microns more.

A reload starts the same drop again, and the browser asks first if a sweep is half done or a
portrait isn't on disk yet.

The page says that a portrait is in your notebook only once it's saved. If it can't be, a warning
names it, and the portrait stays for this visit, so that you can download it. It's tried again with
the next save, and the warning goes once that works. The page also says so if it can't read a
portrait back.

## Finished portraits

A portrait is **finished** if it's 100% sharp. When a sweep files one, it replaces the notebook's
unfinished portraits of the same creature under the same lens, however and whenever they were filed.
Its message says how many. They have no Undo, and stay gone if you tear out the finished one.

- An unfinished portrait that has a measurement isn't replaced, and the message doesn't count it. If
  its only lines are in another tab that couldn't save them, that tab keeps it, and its next save
  brings it back.
- The old ones go only once the finished one is saved. If it can't be, it replaces nothing, even
  when a later save keeps it.
- Nothing else replaces a portrait: not an unfinished one, opening the page or undoing a Tear out.

## Measuring a portrait

- **Drag** on an open portrait, in Portrait or Depth, to lay a line. Escape cancels the drag. **Add
  measurement** lays a level one of 50 µm. A length is flat across the slide, to the nearest micron.
- A drag has to begin inside the round picture, and an end stops at its rim. A line that would read
  under 3 µm isn't kept, and an adjustment that would make one is undone.
- A line ends in ticks. A short one ends in gold dots, since ticks would make it an H or an I.
  Short is under 9% of the picture's width, or about 20 µm on Mabel.
- Each line takes the first free letter from A to H, and keeps it. A ninth is refused. Its label is
  optional, and has up to 24 characters once its outer spaces are dropped.
- A letter goes beside its line or just past an end, where it's nearer to that line than to any
  other. Letters stay on the picture, and off each other.
- Lines can be too crowded for that, as when one lies between two close ones or along a longer one,
  or other letters have its only room. Its letter then stands further out, and a thin gold pointer
  leads from it to a dot on its own line.
- **Adjust** gives one line two handles, until it's pressed again. Drag one, or Tab to it and use
  the arrows: 1 µm, or 10 with Shift. Any other drag lays a new line. No key works the microscope
  while a portrait is open.
- **Show measurements** is on whenever a portrait is opened. While it's off, or in 3D, no line shows
  or can be laid or adjusted. While it's on, Download has the lines, and a key below the plate.
- From left to right, a row of the key has its letter, its whole label, a comma and its length,
  whichever way the label is written. A label that's too wide is squeezed.
- The notebook's **Download measurements** gives a CSV table of every line, in the notebook's order
  and then by letter, with times in UTC. A label that a spreadsheet would run as a formula, such as
  `=1+1`, gets a `'` before it. The file has a byte-order mark if a label isn't all ASCII.

Each change is saved at once, with its portrait. If it can't be, it stays for this visit, what was
saved earlier stays saved, and there's one warning for that portrait until a later save has kept it.
If it's dismissed, the next change that fails brings it back.

Tabs share their lines. But a tab with lines that it couldn't save will replace those that another
tab lays on the same portrait meanwhile, so it warns of that first.

A Tear out that couldn't be saved gives way if another tab then lays, adjusts or labels a line on
that portrait. It comes back with that tab's lines, and a message that stays until it's dismissed.
Only opening it there, or removing a line, doesn't bring it back. If Undo was pressed first, it just
gets the other tab's lines. Undo is no longer offered once a portrait is back, so any unsaved lines
that were torn out with it stay gone.

## Known limits

- The page is written in Stet, whose pages are experimental. It has only been tried in Chromium.
- The wheel turns the focus over any part of the eyepiece that shows, even its edge.
- Hiding the tab doesn't file a sweep, so a phone that closes the tab without asking loses it.
- Typing into a full label drops its end.
- Letters are placed one at a time, so in rare tangles one gets a pointer though moving several
  would make room.
- A warning names the creature, but not which of its portraits.
- A reload undoes a Tear out that couldn't be saved.
- Only the tab with unsaved lines warns of a clash.
- If two tabs save one portrait in the same instant, the later wins, with no warning. That includes
  one tab replacing a portrait just as the other saves its first line.
- An Undo in one tab reopens the portrait in another that had it open.

## The rules, and how far they're checked

Each rule is in bold, and under it are the parts that are proved and those that are only tested.
All the proofs share these limits:

- None covers a call that panics, or what the browser draws on a canvas or writes to storage.
- They're about one tab, and its own copy of the notebook. That copy can miss what another tab has
  saved, so whatever takes two tabs is only tested.
- Those about the page itself rely on Stet's experimental model of pages.

**Each part of a portrait comes from the sharpest frame that you really captured.**

- Proved: a frame is a square cut from the picture that was just sent to the eyepiece, and goes by
  that picture's focus, lens, stage and time.
- Proved: every pixel of a portrait is copied from the same place in one of its frames, and no other
  frame scores higher for sharpness there. The depth map has that frame's focus.
- Proved: all of a portrait's frames are of one creature (its sitter), in one pose, under one lens.
- Proved: "percent sharp" is the share of the creature's band that has been in focus, rounded down.
  It's 100% just when every micron has been, which one frame can never manage. By the lenses'
  table, "in focus" is a blur of under two and a half pixels.
- Checked on every capture: that the square lies inside the picture.
- Only tested: that the score measures sharpness, that the square is on the creature wherever the
  stage is, and that nothing of a creature is sharp five microns outside its band (all 27, in four
  rests each).
- Only tested: showing and saving a portrait. Every pixel of the saved picture is compared with the
  sharpest frame's, before and after a reload. For Iris at 5×, the frames and the portrait are read
  from the page's canvases. For Mabel under each lens, with the stage sliding, the test renders the
  frames for itself.

**No frame of a portrait was captured while a swimmer was passing.**

- Proved: that holds for every frame of every sweep, by the time that its picture was rendered for.
  The search for a passing swimmer finds one just when there is one, and finds the nearest.
- Only tested: the advice, and that this keeps moving swimmers out of the picture. At each sitter's
  closest call in the first five minutes, a swimmer's tips are at most five microns inside the ring.
  Its blurred glow can reach further.

**No swimmer rests on top of another resting creature.**

- Only tested: the 120 µm through all of the first hour, the 35 seconds in the first 100, and both
  in later laps that are drawn at random. That a portrait shows one animal was judged by eye.

**A creature measures the same number of microns under every lens, and every scale bar is true of
the picture beside it.**

- Proved: a place on the slide, or a length in whole microns, that's turned into any lens's pixels
  and read back is the same to a millionth of a micron.
- Proved: the size that a creature is given to draw at, in microns, doesn't depend on the lens. A
  notebook entry has its sitter's length, and exactly the width that its portrait's pixels cover.
- Proved: a plate, which is a portrait as it's opened or downloaded, only gets a scale bar if its
  picture is the saved one, plain or tinted by depth. That tinting moves no pixel is only tested.
- Proved: a plate with a bar is given the right words: the creature's name, its species and length,
  and the bar's microns. That the bar is drawn that long is only tested.
- Only tested: the drawing. All 27 are measured under each lens, each time in a different rest, and
  a bright outline has its length to two pixels and a micron. The faint glow round it can add up to
  three microns more, most of all at a feather crown's tips.
- Only tested: the ruler and the scale bars. The cards' and the plates' bars are measured on
  pictures of all four widths. A downloaded plate has ink of about the right width where its name,
  its species and length, and its bar's microns belong. No test reads the letters.

**Creatures keep their identities when they're out of view or out of focus.**

- Proved: a name means just one creature, and a new portrait is filed under its sitter's name.
- Proved: every picture is made from the same list of creatures. Where each one is, and its pose,
  depend only on the time, and not on the stage, lens or focus. A pose doesn't change during a rest.
- Proved: focusing never swaps a creature for another while it's followed, or while it's being swept
  and is wholly in view. That the page gives this rule the right creature, and changes its choice in
  no other way unless you ask, is only tested.
- Only tested: that whoever is in view does get drawn, that markings and names last, and that nobody
  jumps or leaves the water. Page tests follow Otto and Caspar as they cross, find a swimmer again,
  and file all 27 and find each from its portrait after a reload.

**A sweep is filed if it's complete, or if its sitter, rest or lens changes when it's half done.**

- Proved: a sweep begins just when the focus is turned on a creature that can be captured, unless
  its portrait from this rest and lens is still on show. A creature can be captured at any depth in
  its band, so long as it's resting and wholly in view, with no swimmer passing.
- Proved: while its sitter, rest and lens stay the same, a sweep keeps its frames, takes each new
  focus that can be captured, and is filed just when it's complete. If one of those changes, it's
  filed as it stood if half of the band has been in focus, and dropped if not. "Keep as it is" files
  any running sweep. None is filed twice.
- Proved: when these rules file a sweep, the page begins one save at once. That the save puts the
  portrait in storage is only tested.
- Only tested: that the page asks these rules at every tick, tells them when the focus was turned,
  and drops a sweep in no other way but "Start over". They're also compared with a plain model over
  thousands of steps.
- Only tested: the question before you leave. test/quick_reload.mjs reloads the built page in real
  time, just after a portrait is kept.

**Scrolling with the arrows never turns the focus.**

- Only tested: holding and pressing Up from the notebook's end, and both arrows at random in three
  windows.

**The page never says that a portrait is in your notebook when it couldn't be saved.**

- Proved: the message after a save gives no good news until the browser has found that portrait's
  file in storage.
- Only tested: that nothing else on the page says so, that each portrait gets its message, and the
  warnings about storage. A browser that refuses storage altogether has only been tried by hand.

**No finished portrait is ever replaced, and nor is one of another creature or lens.**

- Proved: an unfinished portrait replaces nothing. A finished one picks just the earlier unfinished
  ones that have its name and lens, and no measurement. Replacing removes no others.
- Only tested: that it picks from the notebook as it stands, that the picked ones do go and stay
  gone, the message's count, and that a reload or an Undo replaces nothing.
- Not tested: finishing a portrait before the notebook has loaded, and that a try is spared if it's
  filed or put back in the moment that the finished one takes to save.

**An old portrait goes only once its replacement is saved.**

- Proved: replacing removes nothing until the browser has found the new portrait's file in storage.
- Only tested: that with storage full nothing is replaced, then or at a later save, and two tabs
  that finish together.

**A measurement is the true distance between the places that you marked, and its row, the download
and the table agree.**

- Proved: at any size that the picture is shown, a pixel of it is read as the right place in
  microns, and a place is given the right pixel of the plate. The lens doesn't come into either.
- Proved: a line's length is the flat distance between its ends, to the nearest micron, and no kept
  line reads under 3. An end goes just where it's taken, or onto the rim if that's outside.
- Proved: a new line takes the first free letter, and is refused only if it's too short or there are
  eight. Laying, adjusting, labeling or removing one leaves the others as they were.
- Proved: a portrait's list of lines has each one once, by letter. The key writes a row for each
  line that it's given, and a line's cells in the table have its letter, label and length. That
  the rows, the key and the table all use that list is only tested.
- Only tested: that the page gives these rules the right pixels (by mouse and finger, under each
  lens, in four windows), that the rim's point is the nearest, the limit on labels, the rows, the
  key's wording and the table's text. A downloaded line is measured against the bar, and each row of
  the key has ink inside the margins. No test reads the letters. A short line's dots are found on
  the page and in a download, and that they don't look like a letter was judged by eye.

**A reader of a download can tell which length belongs to which line.**

- Only tested: that letters are on the picture, off each other, and nearest to their own lines. For
  tangles of up to eight lines, that's compared with a search of the picture for room.
- Only tested: that letters and a pointer have ink at those places, on the page and in a download.
  That a pointer is easy to follow was judged by eye.
- Only tested: the order of a row of the key. With labels that mix Latin, Hebrew, Arabic, digits and
  direction marks, each row begins and ends with the same ink as it does with a plain label.

**Measuring never changes a portrait's own pixels, or another portrait's measurements.**

- Only tested: a measured portrait's saved file is the same but for its lines, the other cards stay
  as they were, and a download with the lines off or removed has the same bytes as before.

**No measurement is lost without a warning.**

- Proved: replacing never picks a portrait that has a measurement in this tab.
- Proved: the rule for when another tab saves a portrait that has an unsaved change here. A line
  that it laid or changed is taken in or warned of, unless it's here already. Unsaved lines on a
  portrait that's still in this tab are never given up for it, and only they bring a warning. A
  removed portrait comes back just if it has such a line.
- Only tested: that the page asks that rule, with the right lines, and does as it says. Two tabs
  take random runs of steps. Taking in lines while storage is still full was only tried by hand.
- Only tested: reloads, Tear out and Undo, each kind of change with storage full, the warnings'
  coming and going, two tabs on one portrait, and finishing a creature whose try has been measured,
  in this tab or another.

## The code

In site/src, rules/ has the optics, the creatures, the focus stacking, the sweep, replacing, the
measurements and sharing them between tabs, with most of the claims. scene/ renders the drop,
blurring every dot and line by its own distance from the focus. It runs as Wasm, and its pixels go
on a 2D canvas. Neither folder has vars or views, which are in state/ and views/. The claims about
what the page calls are in app.stet, scene/scene.stet, state/notebook.stet, state/studio.stet,
views/entry_page.stet, views/eyepiece.stet and views/plate.stet.

The page uses Stet's look, icons, gestures, dialog, toasts, tabs, tooltips and shortcuts. It leaves
out extra/zoomable, which enlarges one picture smoothly, since each lens has to render its own. It
also leaves out extra/data_table, since the notebook is a gallery, and a portrait's rows are a form
of at most eight fields, always in one order. Measuring doesn't use extra/gestures, which ignores a
drag's first few pixels and is for panning and zooming.
