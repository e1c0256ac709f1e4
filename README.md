# Chains on a Painted Truck

Bounce a decorated Karachi truck, and hear the fringe along its bumper swish, tangle and ring. There
are no recordings. Each sound is one simulated piece of metal striking another, and its tones are
worked out from the two pieces' sizes and shapes.

It's a web page written in Stet, whose pages are experimental. It has only been tried in Chromium.

    stet run --watch    # serves it at http://127.0.0.1:8080
    stet release        # writes the site to site/dist, to be served at the top of an https site

## Questions for the owner

1. **Should a phone ask for a tap before the truck moves?** A browser allows sound only once a first
   finger has come up. The truck moves at once, with a hint, so a first drag's collisions are
   recorded and never sounded: 84 of 246 in a drag of two seconds. That breaks "each recorded
   collision sounds once". A "Tap to start" cover, or freezing the truck until sound can play, would
   keep the rule, and cost the first touch.
2. **Is a circle near enough to a piece's outline?** A leaf's tip can pass a neighbor in silence,
   and a pendant that's drawn edge on can ring across a small gap. About one touch in a thousand is
   too brief to be seen. True outlines and shorter steps would cost more work in every frame.
3. **May the chains be silent at 8 kHz,** as on some headsets during a call? Their tones are too
   high to play there, though they count as sounded. The alternative is tones that aren't theirs.
4. **Does the keyboard need finer control?** Only a pointer can flick one chosen pendant without
   changing it, or choose how hard to press and where to park. Keys have the three set moves.

## How to use it

- **Play.** Push down on the truck and let go, drag it sideways over the ruts, or drag through the
  chains. The buttons do the same, and so do the keys S, D and B. M mutes. Rough handling tangles
  the chains until a jolt frees them or you comb them out.
- **Decorate.** Choose a leaf, a disk or a bell, its size and its chain, and tap or drag along the
  fringe to hang it. Each step of size is a semitone. Four ready-made fringes are tuned to raags.
- **Keep it.** Your fringe is saved in the browser, and "Copy link" gives it to a friend. A link's
  fringe replaces your own only once you change it. Yours is then set aside for good, and has a
  button under the ready-made ones. Undo goes back 200 changes, until you leave or another tab
  saves. Another tab's change appears without a swing. In a moving fringe, each new pendant takes
  over the old one's speed, and in a still one, a chain that it frees from a tangle hangs straight.

## The rules that it keeps

A collision is a touch, between pieces on different hooks, that has just begun and is closing at 14
units a second or more. A unit is about a thousandth of the picture's width. Touches are looked for
240 times a second, so one that begins and ends between two steps isn't seen.

**Each recorded collision sounds once.**
- Proved: each step of a moving fringe reports every collision, once, and nothing else. A touch that
  lasts isn't reported again. The record gets exactly what the steps reported, and nothing else on
  the page steps the fringe or adds to the record. The record numbers them in order and hands each
  over once.
- Proved: given those in order, the synthesizer starts one voice for each, and never a second for
  the same number. Each block of sound plays every voice once.
- Tested: that the page keeps the same record and carries it to the synthesizer, and that the
  samples in each ear are the sum of all the voices, with up to 600 started. No pair of pieces is
  silent at 48 kHz, even in the softest collision.
- The exception, which is tested too: the browser may not allow sound, as during a first touch or a
  phone call, or the synthesizer may still be loading just after the page opens. Collisions then
  wait up to 0.4 seconds and are dropped, a hint says why, and the page's two counts differ. Muted
  ones count as sounded.

**It has the tones of the pieces that actually touched.**
- Proved: each collision names the two pieces that touched. A piece counts as a circle, and two
  touch if their circles overlap, give or take a hundredth of a unit. That's proved for radii of 1
  to 100 units, as far as 10,000 units from the top of the picture's middle.
- Proved: the voice that's started for a collision has a wave for each tone of its two pieces and
  no other, and playing never retunes it. Tones of half the sound card's rate or more are left out,
  so at 8 kHz the links are silent.
- Tested: how fast two pieces are closing, that the pieces are the ones that the design hung there,
  the formulas for a piece's tones, how strong each is, and that a wave comes out at its pitch.

**When too many ring together, the quietest are faded first.**
- Proved: no more than 40 voices ring, not counting those that are fading. One more fades exactly
  one, and none that rings on is quieter than that one. Only a fade turns a voice's volume down.
- Proved: no voice is cut off, whether by starting another or by playing. It goes only once its
  delay is over, and its ceiling is under -80 dB or its volume has faded to nothing.
- Tested: the two measures that those proofs compare. A voice's loudness is the level of its next 20
  ms or so, and is within 1% of its samples' for every pair of pieces. Its ceiling is the most that
  any later sample can be.
- Tested: that a voice dies away at its tones' own rates, and that a fade is a straight line that
  takes 40 ms. The quietest may be the newcomer, which is still heard as it fades.

**A fringe hanging still starts no new sound.**
- Proved: a step that begins with no piece moving reports no collision, and a still fringe on a
  standing truck doesn't change at all. A finger that reaches nothing doesn't wake it, and nor does
  hanging the same design again. A fringe that's left alone on a standing truck is still within 15
  seconds, since at that point it's stopped.
- Tested: how far a finger reaches, that the truck comes to a stand, and that the samples end in
  exact silence. Voices that the browser has interrupted don't come back when the sound does.

It's also proved that hanging a piece changes the design at the chosen hook, and at its opposite if
both sides are on, and nowhere else. The proofs are about calls that return, and don't rule out a
panic: indexes and ranges that aren't proved are checked as the page runs. The rest of the motion,
the controls, saving, links and what's drawn are only tested.

Page tests don't run the audio thread, so test/listen.py records what the built page sends to the
loudspeaker in Chromium. It checks the pitches, the stereo, the silence before and after, Mute, the
volume, an interruption, a stalled network and a browser that has no sound. test/point.py tries a
mouse whose release is never reported. They need Python 3.10 or later. Nobody has yet judged the
sound by ear.

    stet prove --thorough
    stet test --thorough --scripts

## The code

- site/src/rules/ has no vars or views. A `World` moves the `Truck` and the `Fringe`, and writes
  collisions in a `Record`. A `Synth` turns each into a `Voice`, which its `Mixer` rings or fades.
- In site/src/, yard.stet keeps the world moving, speaker.stet takes the record to the audio thread,
  and workshop.stet keeps the design. The other files are the views and their input.
- site/src/art/ has the painting, which is all SVG.
- fringe.tests and mixer.tests, in site/src/rules/, each have a slow, plain version to compare the
  code with. Those and the `spec` functions are written apart from the code on purpose.

The page uses Stet's look, icons, tabs, toasts, tooltips, shortcuts and extra/undo. It leaves
extra/gestures, which merges fingers into one pan or pinch, because here each finger is a hand of
its own. It leaves extra/sortable because the hooks are fixed places and not a list to reorder.
