# One Drop of Pond

A microscope in a web page. Under it is a drop of water with 27 invented creatures of nine species:
swimmers, stalked feeders and glassy algae. Only one thin depth is ever sharp, and none of them fits
in it. So you sweep the focus through one while it rests, and its sharp parts gather into a portrait.

    stet run --watch    # serves it at http://127.0.0.1:8080
    stet prove
    stet test           # needs Chromium

It's written in Stet, whose pages are experimental. It has only been tried in Chromium.

## Using it

- **Drag** the water to slide the stage. **Click** a creature, and the stage follows it.
- **Pick a lens,** from 5×, which shows the whole drop, to 40×.
- **Focus** with the slider, the mouse wheel or the up and down arrows. The band on the slider is the
  creature's depth, and turns gold as you capture it. A hurried sweep leaves gaps to go back for.
- When the band is all gold, the portrait goes into the **notebook,** which your browser keeps. Open
  one to see which depth each part came from, rock it in 3D or download it.
- **Ruler** measures, **Pause** holds the drop still, and **Help** lists the keys.

A sweep ends if the creature moves, or if you change the lens or the creature. It's then kept if it
was at least half done, and dropped otherwise, so that idle focusing doesn't fill the notebook.
"Keep as it is" keeps any sweep. "Percent sharp" is the share of the creature's depth that has been
in focus. Frames are cut from the eyepiece's own picture, one for each micron of focus, so a
neighbor that swims past can get into a portrait. A reload starts the same drop again.

## The rules, and how far they're checked

**Each part of a portrait comes from the sharpest frame that you really captured.**

- Proved: every pixel is copied from the same place in a captured frame, and no captured frame
  scores higher for sharpness there.
- Proved: a sweep records only the focus of each picture that it's given, and never a depth in
  between. All its frames have the same sitter, in the same pose, under the same lens.
- Proved: it says 100% just when every micron of the creature's band has been in focus, which one
  frame can never manage.
- Only tested: the sharpness score itself, cutting a frame out of the picture, that the page passes
  on the picture that it showed, that a creature is drawn within its band, and saving the result.

**A creature measures the same number of microns under every lens.**

- Proved: a place on the slide, or a length in whole microns, that's turned into any lens's pixels
  and read back is the same to a millionth of a micron.
- Only tested: that the drawing, the ruler and the scale bars use those scales. A test measures the
  pixels of one of each species under each lens, and finds its length to two pixels and a micron.

**Creatures keep their identities when they're out of view or out of focus.**

- The creatures are a constant, and where each is depends only on the time, so looking can't change
  them. That's how the code is built, and isn't a claim.
- Proved: a creature's pose doesn't change during a rest.
- Only tested: that names are unique, that nobody jumps or leaves the water, and that one who moves
  while you look away is found again.

## The code

In site/src, rules/ has the optics, the creatures and the focus stacking, with all the claims.
scene/ renders the drop, blurring every dot and line by its own distance from the focus. It runs as
Wasm, and its pixels go on a 2D canvas. Neither folder has vars or views, which are in state/ and
views/.

The page uses Stet's look, icons, gestures, dialog, toasts, tabs, tooltips and shortcuts. It leaves
out extra/zoomable, which enlarges one picture smoothly, since each lens has to render its own. It also
leaves out extra/data_table, since the notebook is a gallery.
