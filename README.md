# Chains on a Painted Truck

Many of Pakistan's painted trucks wear a fringe of chains that chimes as they move. This web page
lets you hang leaves, disks and bells along a Karachi truck's bumper, bounce the truck, and hear
them swish, tangle and ring. There are no recordings. Each sound is one simulated piece of metal
hitting another, and its tones are worked out from the two pieces' sizes and shapes.

## Running it

You need Stet, and node 22.15 or later. Run this in the project's folder:

    stet run

1. Open http://127.0.0.1:8080. You see a truck with 23 pendants hanging still, and the panel beside
   it says "0 collisions, 0 sounded".
2. Click "Decorate", and then "Hear it". A small steel bar taps a leaf, and you hear one high note
   ring and die away. The panel shows "E6 52 mm leaf" against "Striker steel", and says "1
   collision, 1 sounded".
3. Click "Play", and then "Press the springs". The truck dips and rocks, and the fringe jingles. The
   ringing thins to a last few clinks and stops, and the two counts end up equal.

`stet run --watch` also reloads the page as you edit it. `stet release` writes the site to
site/dist, which has to be served at the top of an https site.

## Using it

**Playing.** Push down on the truck and let go, drag it sideways over the ruts, or drag through the
chains. The buttons do the same, and so do the keys S, D and B, though only a pointer can choose how
hard to press and where to park. M mutes the sound. A hand on the truck takes over from "Press the
springs" at once, and a second finger takes the truck when the first lets go.

Rough handling tangles the chains, until a jolt frees them or you click "Comb out". A knot counts as
a tangle at once, and two crossed chains count once the fringe is still. Combed chains don't tangle
again until you handle them or the truck.

**Decorating.** Choose a leaf, a disk or a bell, with its size and its chain. That's the piece in
hand, and you hang it by tapping or dragging along the fringe. "Remove" empties your hand, so that a
tap takes a piece down. "Pick up" empties it too, and a tap then copies a hook's piece into it.

The panel says what hangs on the chosen hook. A mouse chooses the hook that it's under. When it
leaves the fringe, the choice goes back to the hook that you last clicked, set with "Hook" or
dragged to, even with "Pick up".

**Tuning.** "Hear it", or H, strikes the piece in hand, which means that a steel striker taps it. So
does choosing a shape, moving Size or picking a piece up. "Flick", or F, swings the chosen hook's
pendant toward the middle, or the middle one to the right. H and F work only in Decorate.

A fringe keeps to a raag, which is a set of notes that are named from D as Sa. You can choose
Bhupali, Durga, Tilang or Malkauns, or Free, which has all 19 sizes, a semitone apart. Size stops
only at the raag's notes. Each ready-made fringe brings its own raag, and "Remove all" keeps the one
that you have. "Higher" and "Lower" move every pendant to the raag's next note, as one step to undo.

**Keeping it.** Your fringe and its raag are saved in the browser. Undo goes back 200 changes, until
you leave or another tab saves. Another tab's change appears here without a swing. In a moving
fringe each new pendant takes over the old one's speed, and in a still one a chain that's freed from
a tangle hangs straight.

"Copy link" gives your fringe to a friend. A link's fringe replaces your own only once you change
it. Yours is then set aside for good, and has a button under the ready-made ones. If there's no room
for that, the link's isn't saved. A link that can't be read, or has a pendant outside its raag,
shows your own fringe and says that it's damaged. A fringe from before there were raags is Free.

**Waiting for the sound.** A browser holds sound back until you click, tap or press a key, and a
phone stops it for a call. The truck waits meanwhile, and also while the page's synthesizer loads.
Nothing moves, and what you do to the truck, the fringe or the striker isn't saved up. You can still
decorate, choose a road or stop a drive, and a pointer that's still down goes on afterward from
where it has got to.

A click, a key, a tap on a button or a mouse's drag that itself starts the sound still does its
whole job. It's held for up to three seconds while the browser starts the sound, and for a quarter
of a second more if the synthesizer is loading. Strikes that are held together make one, on what's
in hand by then, if Decorate is still open.

Signs on the picture say what the truck is waiting for:

- "Tap to start" shows while the sound is held back. A touch screen always shows it, and any other
  does if a finger or a moving truck is waiting, or you've waited for three seconds.
- "The sound is still loading" shows if you're kept waiting for the synthesizer.
- "Waiting for the browser to start the sound" shows after a click or a key that hasn't yet brought
  the sound, if neither of those does.
- "The sound couldn't be loaded" shows if the synthesizer's download fails. It comes with "Try
  again", which keeps your fringe, and is still offered while you play in silence.
- "Play without sound" is offered three seconds after a tap, click or key that brought no sound, or
  at once if the download fails. That choice lasts until the sound comes or you try again, and then
  only new collisions are heard.

## Limits

- Stet's pages are experimental, and this one has only been tried in Chromium. Calls and phones are
  only imitated, and nobody has yet judged the sound by ear.
- While the sound is slow to start, a second mouse drag replaces a first that's still waiting.
- Very fast scrubbing to and fro barely moves the fringe.
- Pieces touch as circles. So a leaf's tip can pass a neighbor in silence, and a pendant that's
  drawn edge on can ring across a small gap.
- Touches are looked for 240 times a second, and about one in a thousand is too brief to be seen.
- The loudest peaks are softened so that they don't clip, which distorts them a little.
- At 8 kHz, as on some headsets during a call, the links and the striker are too high to be played,
  though they're counted as sounded.
- A ready-made fringe replaces yours like any other change, and Undo is the only way back.
- In a raag, Higher and Lower move some pendants further than others, which changes the tune. Only
  Free keeps it exactly.
- A new "Your fringe" button moves what's below it.
- The picture shrinks at high zoom, and the letter keys need a Latin layout.

## What's proved, and what's only tested

The proofs cover the steps that move the fringe, make the sound, choose the signs and change a
design. Which step each control takes is only tested, and so are saving, links, Undo, what's drawn
and the rest of the motion. The proofs don't rule out a panic, since indexes and ranges that aren't
proved are checked as the page runs.

A collision is a touch, between pieces on different hooks, that has just begun and is closing at 14
units a second or more. A unit is about a thousandth of the picture's width. A strike is a collision
too, and a voice is the sound of one collision.

### Each collision sounds once, with the tones of the pieces that touched

These are proved:
- Every collision is recorded once, and nothing else is. A touch that lasts counts once, and a
  strike is one collision, between the striker and a pendant.
- A collision in the fringe names the two pieces whose circles overlap, give or take a hundredth of
  a unit. That holds for every size on offer, anywhere in or near the picture.
- Collisions are numbered in order, and each is taken from the record once. Given them in that
  order, the synthesizer starts one voice for each, and no voice is skipped or played twice.
- A voice has each tone of its two pieces and no other, and keeps them as it rings. Tones of half
  the sound card's rate or more are left out.

These are only tested:
- The page keeps one record for the whole visit, and carries it to the synthesizer. Once the fringe
  has settled, the two counts are equal, unless the browser has no sound or you chose to play
  without it. Muted collisions count as sounded, and so do those that a call cut off.
- The pieces are the ones that the design hung there, and their closing speed is measured rightly.
  Their tones follow the formulas in pitch and strength, and no pair is silent at 48 kHz.
- Each ear gets the sum of all the voices, with up to 600 started.
- Only this tab's controls strike, and it's the piece in hand that they strike. Its note is over 1.5
  times as strong as any of its overtones, and 4 times as strong as the striker's D8.

### When too many ring together, the quietest are faded first

These are proved:
- No more than 40 voices ring, not counting those that are fading. One more fades exactly one, and
  none that rings on is quieter than that one. Only a fade turns a voice's volume down.
- The synthesizer drops a voice only once it has died away to under -80 dB, or has faded to nothing.

These are only tested:
- "Quietest" goes by a voice's next 20 ms or so, and is right to within 1% for every pair of pieces.
  "Died away" goes by the most that any later sample can be.
- A voice dies away at its tones' own rates, and a fade is a straight line that takes 40 ms. The
  quietest may be the newcomer, which is still heard as it fades.

### A fringe that's left alone comes to hang still, and then starts no new sound

These are proved:
- On a standing truck, it swings for 15 seconds at most, since at that point it's stopped.
- No pieces of the fringe collide while none is moving, and a still fringe on a standing truck
  doesn't change at all. It isn't woken by a strike, by a finger that reaches nothing, or by hanging
  a design without a swing.
- In a still fringe that counts no tangles, every link and pendant is within 3 units of straight
  below its hook.

These are only tested:
- The truck comes to a stand, and the sound ends in exact silence. Voices that a call has cut off
  don't come back afterward.
- Another tab's change is hung without a swing, and a change here swings only what it changes.
- The page shows the count of tangles, and a fringe that hangs straight counts none. One combing is
  enough, and rough handling tangles the chains again.

### The truck never waits, or goes without its sound, without saying why

These are proved:
- A waiting truck has a sign that gives a true reason, once you've asked for sound or a finger or a
  moving truck is kept waiting. "Play without sound" is offered exactly when the truck is waiting,
  and the wait is overdue or the download has failed.
- Mute and Volume aside, the truck goes without its sound only by that choice or in a browser that
  has none, and one sign then says so. The download is blamed exactly when it has failed, and the
  browser exactly when it has no sound.

It's only tested that the page knows the state of the sound, holds the truck by it and draws those
signs. The same goes for the three seconds, and for what "Try again" does.

### Every hand that's put on the picture does its whole job

It's proved that a hand isn't turned away as it lands, whatever else is on the truck, and that no
pointer has two hands at once.

These are only tested:
- A hand on the truck stays, gets its turn, and then drags the truck from where that stands.
- A swipe moves every chain that it went through, however soon you let go or press again, and none
  that's out of reach. The brush may trail the pointer, and is done within a second of the release.
- A flick sends the chosen pendant, and no other, toward the middle.

### A design keeps to its raag, and changes only as you ask

These are proved:
- No design has a pendant outside its raag, wherever it came from, and the piece in hand is always
  in that raag too.
- Choosing a raag gives each pendant the nearest size inside it, or the larger of two. The piece in
  hand follows that rule when its shape or the raag changes, and no other change of design alters it
  or the tool.
- Higher gives every pendant the nearest smaller size in the raag, and Lower the nearest larger.
  Each is refused exactly when the bumper is bare or a pendant has no such size. After either, the
  other is always allowed, and gives back exactly the same design.
- None of those three changes a shape, a chain or a bare hook.
- Hanging on one hook changes that hook, and its opposite if asked to, and no other. Picking up
  copies exactly what's on the hook, and leaves the design as it was.

These are only tested:
- The sizes that count as a raag's really ring at its notes, and a smaller size rings higher.
- A tap or a drag hangs on the right hooks, and follows "Both sides". The right hook is chosen,
  however a mouse or a finger comes and goes.
- Higher and Lower are disabled when they'd be refused, and neither strikes the piece in hand.
- The bumper is hung with the design, and the design and its raag are carried through saves, links
  and Undo. A link that's cut short anywhere is refused.

## Working on it

These two commands run every proof and test, in about ten minutes:

    stet prove --thorough
    stet test --thorough --scripts

**The rules** are in site/src/rules/, which has no vars or views. A `World` lets its `Hands` hold
the `Truck` and brush the `Fringe`, and writes each collision in a `Record`. A `Synth` turns that
into a `Voice`, which its `Mixer` rings or fades. A `Bench` holds the `Design` and the piece in
hand, and keeps both to a `Raag`. waiting.stet says when the truck waits, and which signs show.

**The page's state** is in six files in site/src/. The rest of that folder has the views and the
keys, and site/src/art/ has the painting, which is all SVG.

| File | What it keeps |
|-|-|
| yard.stet | It keeps the world, and moves it on at each frame. |
| speaker.stet | It keeps the state of the sound, and takes the record to the audio thread. |
| pointers.stet | It keeps what each pointer on the picture is doing. |
| workshop.stet | It keeps the bench and the chosen hook. |
| edits.stet | It keeps the history for Undo, and every change of design goes through it. |
| saves.stet | It keeps the saved fringe and those that are set aside, and reads links. |

**The tests** of a rule are beside it, as saves.tests is beside saves.stet. Their shared helpers are
in visiting.tests, rules/playing.tests and rules/listening.tests. Hooks count from 0 in the code and
the tests, though the page numbers them from 1. rules/fringe.tests and rules/mixer.tests each have a
slow, plain version to compare the code with. Those and the `spec` functions are written apart from
the code on purpose, so don't merge them.

Page tests don't run the audio thread, and can't stop the sound or lose a mouse's release. So the
scripts in test/ work the built page in Chromium, and record what it sends to the loudspeaker. Each
begins by saying what it tries, and their helpers are in test/support/. They need Python 3.10 or
later.

The page uses Stet's look, icons, tabs, toasts, tooltips, shortcuts and extra/undo. It leaves
extra/gestures, which merges fingers into one pan or pinch, because here each finger is a hand of
its own. It leaves extra/sortable because the hooks are fixed places and not a list to reorder.
