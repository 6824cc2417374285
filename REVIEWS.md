# Reviews

## 2027-01-08, at e37ae57

I drove the built page in Chromium, with the browser's own storage quota lowered in place of a
simulated one. Two bugs are below. These held up:

- Replacing: the ticket's cases 1 and 7, tries that weren't saved, and finishing before a notebook
  of 300 portraits at 40× had loaded. Loading that notebook takes about 7 s.
- Storage that's full, freed or refused, a saved portrait that's cut short, and killing the browser
  just after "is in your notebook".
- A tab that was frozen, or left and reached again by Back, while another measured its portrait.
- The ruler under each lens, the wheel and the keys, a phone's screen, and 500 random steps.
- Lines of 2 and 3 µm, a ninth line, a drag out of the dialog, a double click or tap on Remove, and
  labels with emoji, quotes and formulas in the key and the table.

### Bugs

"Rough" and "finish" are as in TICKET.md, and each tab is paused at its start.

**1. After Tear out and Undo with storage full, a line that another tab saves is lost with no
warning, and its portrait can go too.**

1. In tab A, file a rough Mabel at 20×, which is saved. Let storage be full (I set a quota of
   400,000 bytes).
2. File a rough Mabel at 40×. It gets the warning that it couldn't be saved.
3. Open the 20× one, tear it out, and press Undo. Then make room.
4. In tab B, open the 20× one, and drag from (0, 0) to (77, 0). Its row is A 77 µm, and it's saved.
5. In tab A, finish Mabel at 20×.

Right: the try stays with its line, or at least a warning comes first. README.md says that an
unfinished portrait with a measurement isn't replaced, and that no measurement is lost without a
warning. Its two exceptions don't apply, since B's line was saved, and seconds earlier.

Seen: tab A says "Mabel is in your notebook, 100% sharp. It replaces 1 unfinished portrait." The try
and its line go from both tabs, and stay gone after a reload. Neither tab ever spoke of
measurements: A's only warnings were the 40× portrait's and the general notice, and B had none.

It doesn't take replacing. I gave the 20× one a line of 10 µm in step 1, and in step 5 just filed
another rough one at 40×. Tab B's rows went from "A 10 µm, B 77 µm" to "A 10 µm", for good, and
"Mabel was also measured in another tab" never showed.

**2. A Hebrew or Arabic label garbles its length in a download's key.**

Open a portrait of Mabel, and drag from (0, 0) to (30, 40). Label the line `2 עיניים` ("2 eyes"),
and press Download.

Right: the key has the label and then "50 µm", as for any other label. README.md says that a line's
row, the download and the table agree.

Seen: from left to right, the key has `A: 2 50 ,`, then the Hebrew word, then `µm`. So the length is
parted from its unit, and reads like 250. With no digit, as for `عين`, it has `B: 50 ,`, the word,
and `µm`. The rows and the table are right.

### For the owner to decide

I saw each of these. README.md allows them, but they could hurt someone.

- **Two swimmers rest on top of each other, and make one portrait.** Pause about 14 s after the
  start, when Bram's card first says "resting 3 s", and sweep Jasper at 20×. The portrait is "Jasper,
  Ruby corkscrew, 100% sharp", but much of it is Bram, an amber galley, and the two look like one
  animal. Bram's is the same. Nothing warns of it, and as a finished portrait it would replace clean
  tries, with no Undo. By their routes it recurs every 100 s. Felix and Ulysses overlap at about
  26 s, though less badly. Should a resting swimmer hold up a sweep too?
- **The tab that loses a line isn't the one that's warned.** Tab A has a line that it couldn't save,
  and tab B saves one on the same portrait. Only A warns. At A's next save, B's line goes, and B
  says nothing.
- **Typing into a full label drops its end.** Put `big ` before `daughter colony, upper 2`, and
  `big daughter colony, upp` is saved at once, with no message. Should the new letters be refused?
- **A tab that's closed without asking loses its sweep,** as a phone's may be. One at 81% was lost.
- **Of two lines that two tabs lay in the same instant, one is lost** with no warning. It took a
  script to do it, and the ticket accepts it.

## 2027-01-08, at 0bef3ea

The code is as it was for the review above, so I looked where that one didn't, again with the built
page in Chromium. Two more bugs are below. These held up:

- Tearing out three portraits and undoing all three, and a double click or tap on a card, just where
  its dialog puts Remove.
- Labels typed through an input method, even past the limit while composing, and labels with control
  characters or 5,000 accents, before and after a reload.
- Clearing the site's data while the page is open, and then filing more.
- Closing a portrait just after Download, in Portrait and 3D, with the processor slowed four times.
- 151 portraits in two tabs: typing a label, and replacing 149 tries while the measured one stays.
- Over three minutes of sweeps in the living drop, which filed 50 portraits of all nine species.
- Measuring on a phone that's on its side, and on one that's 320 pixels wide.

### Bugs

"Rough" is as in TICKET.md, each tab is paused at its start, and places are in microns from the
picture's middle.

**1. Two lines that lie close together get each other's letters, on the page and in a download.**

Open a portrait of Mabel at 20×. Drag from (−95, 0) to (95, 0), and then from (−20, −2) to (20, −2),
as you would to measure a part along the whole. Press Download.

Right: A is by the long line and B by the short one. README.md says that a line keeps its letter,
and a letter is all that ties a line to its row and to the key.

Seen: from top to bottom come the letter A, the short line, the long line and the letter B. So each
letter sits against the other's line, while the key says "A: 190 µm" and "B: 40 µm". A reader gives
each line the other's length and label, though there's free room all along the long one.

Wider gaps can mislead too. With A from (−60, 0) to (60, 0), and B from (−30, −14) to (30, −14),
both letters on the page are nearer to line B than to line A.

**2. A Tear out that couldn't be saved later wipes out a line that another tab has saved since.**

This is close to the first bug of the review above, but it takes no Undo, so README.md's "Known bug"
doesn't cover it.

1. In tab A, with a quota of 400,000 bytes, file a rough Mabel at 20×, which is saved. File two rough
   ones at 40×, which get the warning that they couldn't be saved.
2. Tear out the 20× one. A says "Mabel's portrait was torn out." Then make room.
3. Open tab B, which still has the 20× one. Drag from (0, 0) to (77, 0) on it. Its row is A 77 µm.
4. In tab A, file another rough Mabel.

Right: the line stays, or a warning comes first. README.md says that no measurement is lost without
a warning, and the Tear out came before this one was laid.

Seen: B's open portrait closes, and it's gone from both tabs with its line. B shows no message, and
A never speaks of measurements.

### For the owner to decide

I saw each of these. README.md allows them, or doesn't say.

- **Scrolling up the notebook by keyboard can make a portrait unseen, and replace tries.** At
  1280×800, file five rough Mabels, press Take another, and focus at 120. Press End, and then hold
  Up. The page stops scrolling once the eyepiece's bottom edge shows, and the key turns the focus
  from then on. Two seconds later it says "Mabel is in your notebook, 100% sharp. It replaces 5
  unfinished portraits." Mabel was never in the window, and there's no Undo. Should the arrows go on
  scrolling until most of the eyepiece shows?
- **A Tear out that couldn't be saved is undone by a reload.** Reload after step 2 of bug 2, and the
  torn-out portrait is back. The browser asks first, and the general notice shows, but the only
  message about that portrait said that it was torn out.
- **Warnings don't say which portrait is unsaved.** With four Mabels, of which one was saved, there
  were three of "Mabel's portrait couldn't be saved. Download it before you leave." No card or open
  portrait is marked, so it's easy to download the wrong one and leave.
- **An Undo in one tab opens a portrait in another.** If tab B has a portrait open when tab A tears
  it out, B closes it. At A's Undo, it opens again in B unasked.
