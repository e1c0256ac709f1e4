# Reviews

Bugs 1 to 5 below are mended, and so is question 3. The owner settled the other questions, which
README.md gives as limits.

## 2027-01-09, at cbd7f8b

I worked the built page in Chromium, and recorded its sound. I tried Higher and Lower with Undo and
a second tab, 15 odd links, 500 random changes of raag, tool and Size, and 750 random taps, keys and
drags of up to three fingers. I also tried storage that's full or blocked, Back and Forward, ten
calls in one drive, 20,000 collisions of the largest bells, and screens from 320 to 2560 pixels
wide. In 240 simulated rough brushings, no fringe clinked once it looked still. The two counts
always settled equal, and Higher and Lower did nothing wrong. Nothing was judged by ear.

### Bugs

**1. "Comb out" leaves chains tangled, and the page then says "No tangles".**
- Input: on a fresh page, click "Brush the fringe" once, and let it settle. It says "2 tangles".
  Click "Comb out", and let it settle again.
- Right answer: every chain hangs straight. README.md says that the chains are tangled "until a jolt
  frees them or you comb them out". While any are caught on each other, the page shouldn't say "No
  tangles" or disable the button.
- What it did: the chains on hooks 16 and 17 stayed crossed in an X, each pendant held on the wrong
  side of the other. The page said "No tangles", and "Comb out" was disabled. That was so in 8 runs
  of 8. On each ready-made fringe I also tried the button, a drag through the chains, and five
  seconds on the dirt track. All 12 runs ended like this, with one to six crossed pairs. One brush
  of Anklet bells crossed three pairs, and "Comb out" was already disabled when they had settled.

**2. Another tab's change leaves a pendant standing out in the air.**
- Input: do as in bug 1, so that hooks 16 and 17 are crossed and still. In a second tab, open
  Decorate, choose "Remove", turn "Both sides" off, and tap under hook 16. Look at the first tab.
- Right answer: the bell on hook 17 hangs straight down, in silence. README.md says that in a still
  fringe "a chain that's freed from a tangle hangs straight", and nothing holds this one aside.
- What it did: the bell stayed 25 units to the left of its hook, on a slanting chain, until the
  fringe was next touched. With hooks 3 and 4 crossed, and 3 removed, a bell stayed 38 units out,
  which is under the next hook.

### For the owner to decide

1. **Should a fringe of your own outlast a click on a ready-made one?** Make a fringe, click
   "Garland", and reload. Yours is gone for good, with no warning, since Undo lasts only until you
   leave or another tab saves. Only a link sets a fringe aside.
2. **Should Higher keep the tune in a raag?** The ticket asks for the same tune, a little brighter.
   On the first visit's Garland, Higher raises hook 1 by three semitones and hook 12 by two, so the
   tune changes. Choosing Free first keeps it, but only README.md says so.
3. **Should a mouse choose a hook just by passing under it?** At 1280 × 800, click under hook 7, and
   move straight to "Flick". The chosen hook is now 16, so "Flick" and the main button act on that.
4. **May the loudest moments be distorted?** Peaks are bent so that they don't clip, which adds
   tones that belong to no piece. That's under 0.1% of the samples in a press or a brush of Garland,
   3% on the dirt track, and 22% when 23 of the largest bells are brushed hard there.

The owner has already accepted that pieces touch as circles, and that chains are silent at 8 kHz.

## 2027-01-09, a second look, at 0cf502f

The code is as it was above, so those bugs and questions stand. I worked the built page in Chromium,
looking at the speed of gestures, failed downloads, keys, zoom and long use. These held up:
- About 134,000 collisions on the dirt track, read on their way to the audio thread. They were
  numbered with no gap or repeat, and each named the pieces that hung on its hooks. The sound kept
  up at 44.1 to 192 kHz, and the page's memory stayed level through a five-minute drive.
- All 57 pendants ring at the tones that the panel lists, at 44.1 kHz.
- Shortcuts with the focus on a slider, Undo after 250 changes, and a frozen tab that missed a save.
- In simulation, a flick rings on every hook of every ready-made fringe. In 180 presses and drags of
  the truck, it always came to rest, and no fringe clinked once it looked still.

Phones were only imitated, and nothing was judged by ear.

### Bugs

**3. A quick swipe through the chains brushes only the first half of them.**
- Input: open the link below, which has bells on hooks 16 to 23, and press X to start the sound.
  Swipe through the fringe from one end of the bumper to the other, left to right, in 0.2 to 0.3
  seconds, and let go. On a phone 390 pixels wide, that's an ordinary flick of the thumb.

      ?fringe=---------------------------------------------bs7bs7bs7bs7bs7bs7bs7bs7

- Right answer: the bells swing and ring, since the pointer went through all eight. README.md says
  to "drag through the chains". The same swipe makes about 200 collisions if the pointer is held for
  half a second before it's let go.
- What it did: nothing moved, and the page said "0 collisions, 0 sounded". That was so in 12 runs of
  12, half by mouse and half by touch. On Garland, a swipe of 0.3 seconds stopped brushing at about
  hook 11, and hooks 19 to 23 never moved. One of 0.4 seconds stopped at about hook 15.

**4. One failed download silences the whole visit, and the page blames the browser.**
- Input: let the first request for assets/audio-….js fail, by a dropped connection or a 503, and
  serve everything normally from then on. Tap the truck a few times.
- Right answer: the sound comes once the network is back, or the page says that it couldn't be
  loaded and offers a way on. README.md has the counts equal "unless the browser has no sound or you
  chose to play without it", and neither is so.
- What it did: it never asked for the file again, and ended at "1,310 collisions, 0 sounded", with
  no sign on the picture. The panel said "This browser won't let the page make sound. It may need an
  https address." That's untrue, and a reload brought the sound in 4 runs of 4. At 390 × 844 that
  notice is 260 pixels below the screen, so a phone shows a silent truck and no reason.

**5. A drag that begins just after "Press the springs" is ignored to its end.** This one is small.
- Input: with the sound started, press S, and a quarter of a second later put the mouse down on the
  truck. Hold it for a second, and then drag sideways.
- Right answer: the truck follows the drag, since the key's press let go long before the mouse
  moved. It does follow if the mouse goes down 0.7 seconds after S.
- What it did: the truck didn't move across the road at all, in 3 runs of 3.

### For the owner to decide

5. **May a button move out from under the pointer?** With a fringe of your own saved, open a link,
   and double-click "Remove all" at 1280 × 800. The first click puts "Your fringe 1" in that place,
   and the second hangs it, so the bumper ends up full. Undo moves away in the same manner.
6. **Should the truck stay in view for someone who zooms in?** In a 1280 × 800 window, the picture
   would be 192 pixels wide at 250%, and gone at 400%. I tried those as 512 × 320 and 320 × 200.
7. **Should the letter keys work on an Urdu keyboard?** With an Urdu or Russian letter on the M key,
   it doesn't mute, though Ctrl+Z on the Urdu layout still undoes. The buttons are unaffected.
