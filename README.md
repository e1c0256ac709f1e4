# Chains on a Painted Truck

Bounce a decorated Karachi truck, and hear the fringe along its bumper swish, tangle and ring. There
are no recordings. Each sound is one simulated piece of metal striking another, and its tones are
worked out from the two pieces' sizes and shapes.

It's a web page written in Stet, whose pages are experimental. It has only been tried in Chromium.

    stet run --watch    # serves it at http://127.0.0.1:8080
    stet release        # writes the site to site/dist, to be served at the top of an https site

## How to use it

- **Play.** Push down on the truck and let go, drag it sideways over the ruts, or drag through the
  chains. The buttons do the same, and so do the keys S, D and B. M mutes. Rough handling tangles
  the chains until a jolt frees them or you comb them out.
- **Decorate.** Choose a leaf, a disk or a bell, its size and its chain, and tap or drag along the
  fringe to hang it. Each step of size is a semitone. Four ready-made fringes are tuned to raags.
- **Keep it.** Your fringe is saved in the browser, and "Copy link" gives it to a friend. A link's
  fringe replaces your own only once you change it, and until you leave, Undo brings yours back.

## The rules that it keeps

**Each recorded collision sounds once.**
- Proved: every collision is added to the record, which numbers them in order and hands each over
  once. The synthesizer starts a voice for each new number, and never a second for the same number.
- Tested: that the page carries the record to the synthesizer, that a voice comes out as samples,
  and that a lasting touch is one collision.
- The exception: a browser may not allow sound yet, as during a first touch. Collisions then wait
  up to 0.4 seconds and are dropped, and the page's two counts differ. Muted ones count as sounded.

**It has the tones of the pieces that actually touched.**
- Proved: each collision that the fringe reports names two pieces on different hooks, which were
  touching and closing at that moment. The tones listed for it are the first piece's and the
  second's, and no others.
- Tested: that no touch is missed, the formulas for a piece's tones, and that those tones, and not
  a bystander's, are in the samples.

**When too many ring together, the quietest are faded first.**
- Proved: no more than 40 voices ring, not counting those that are fading. One more fades exactly
  one, and none that rings on is quieter than that one. Starting a voice cuts off no other.
- Tested: that a voice's loudness follows what's heard, and that a fade is gradual. The quietest may
  be the newcomer, which is still heard during its 40 ms fade.

**A fringe hanging still starts no new sound.**
- Proved: a step that begins with no piece moving reports no collision, and a still fringe on a
  standing truck doesn't change at all. A fringe that's left alone on a standing truck is still
  within 15 seconds, since its drag grows and at that point it's stopped.
- Tested: that the truck comes to a stand, and that the samples end in exact silence.

It's also proved that hanging a piece changes the design at the chosen hook, and at its opposite if
both sides are on, and nowhere else. The rest of the motion, the controls, saving, links and what's
drawn are only tested. The tests' browser doesn't run the audio thread, so the real output, the
mute's effect on it, and a browser that holds back or has no sound were only checked by hand, by
measuring levels. Nobody has yet judged the sound by ear.

    stet prove --thorough
    stet test --thorough --scripts

## The code

- site/src/rules/ has no vars or views. A `World` moves the `Truck` and the `Fringe`, and writes
  collisions in a `Record`. A `Synth` turns each into a `Voice`, which its `Mixer` rings or fades.
- In site/src/, yard.stet keeps the world moving, speaker.stet takes the record to the audio thread,
  and workshop.stet keeps the design. The other files are the views and their input.
- site/src/art/ has the painting, which is all SVG.

The page uses Stet's look, icons, tabs, toasts, tooltips, shortcuts and extra/undo. It leaves
extra/gestures, which merges fingers into one pan or pinch, because here each finger is a hand of
its own. It leaves extra/sortable because the hooks are fixed places and not a list to reorder.
