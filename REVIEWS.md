# Reviews

## 2027-01-09, at cbd7f8b

I worked the built page in Chromium, and recorded its sound. I tried Higher and Lower with Undo and
a second tab, 15 odd links, 500 random changes of raag, tool and Size, and 750 random taps, keys and
drags of up to three fingers. I also tried storage that's full or blocked, Back and Forward, ten
calls in one drive, 20,000 collisions of the largest bells, and screens from 320 to 2560 pixels
wide. In 240 simulated rough brushings, no fringe clinked once it looked still. The two counts
always settled equal, and Higher and Lower did nothing wrong. Nothing was judged by ear.

### Bugs

**1. "Comb out" leaves chains tangled, and the page then says "No tangles".**
- Input: on a fresh page, click "Brush the fringe" once, and let it settle. It says "2 tangles".
  Click "Comb out", and let it settle again.
- Right answer: every chain hangs straight. README.md says that the chains are tangled "until a jolt
  frees them or you comb them out". While any are caught on each other, the page shouldn't say "No
  tangles" or disable the button.
- What it did: the chains on hooks 16 and 17 stayed crossed in an X, each pendant held on the wrong
  side of the other. The page said "No tangles", and "Comb out" was disabled. That was so in 8 runs
  of 8. On each ready-made fringe I also tried the button, a drag through the chains, and five
  seconds on the dirt track. All 12 runs ended like this, with one to six crossed pairs. One brush
  of Anklet bells crossed three pairs, and "Comb out" was already disabled when they had settled.

**2. Another tab's change leaves a pendant standing out in the air.**
- Input: do as in bug 1, so that hooks 16 and 17 are crossed and still. In a second tab, open
  Decorate, choose "Remove", turn "Both sides" off, and tap under hook 16. Look at the first tab.
- Right answer: the bell on hook 17 hangs straight down, in silence. README.md says that in a still
  fringe "a chain that's freed from a tangle hangs straight", and nothing holds this one aside.
- What it did: the bell stayed 25 units to the left of its hook, on a slanting chain, until the
  fringe was next touched. With hooks 3 and 4 crossed, and 3 removed, a bell stayed 38 units out,
  which is under the next hook.

### For the owner to decide

1. **Should a fringe of your own outlast a click on a ready-made one?** Make a fringe, click
   "Garland", and reload. Yours is gone for good, with no warning, since Undo lasts only until you
   leave or another tab saves. Only a link sets a fringe aside.
2. **Should Higher keep the tune in a raag?** The ticket asks for the same tune, a little brighter.
   On the first visit's Garland, Higher raises hook 1 by three semitones and hook 12 by two, so the
   tune changes. Choosing Free first keeps it, but only README.md says so.
3. **Should a mouse choose a hook just by passing under it?** At 1280 × 800, click under hook 7, and
   move straight to "Flick". The chosen hook is now 16, so "Flick" and the main button act on that.
4. **May the loudest moments be distorted?** Peaks are bent so that they don't clip, which adds
   tones that belong to no piece. That's under 0.1% of the samples in a press or a brush of Garland,
   3% on the dirt track, and 22% when 23 of the largest bells are brushed hard there.

The owner has already accepted that pieces touch as circles, and that chains are silent at 8 kHz.
