# Chains on a Painted Truck

Bounce a decorated Karachi truck, and hear the fringe along its bumper swish, tangle and ring. There
are no recordings. Each sound is one simulated piece of metal striking another, and its tones are
worked out from the two pieces' sizes and shapes.

It's a web page written in Stet, whose pages are experimental. It has only been tried in Chromium.

    stet run --watch    # serves it at http://127.0.0.1:8080
    stet release        # writes the site to site/dist, to be served at the top of an https site

## How to use it

- **Play.** Push down on the truck and let go, drag it sideways over the ruts, or drag through the
  chains. The buttons do the same, and so do the keys S, D and B. M mutes. Rough handling tangles
  the chains until a jolt frees them or you comb them out. Only a pointer can choose how hard to
  press and where to park. A hand on the truck takes over from "Press the springs" at once, and from
  another hand when that lets go.
- **Tangles.** A knot counts as a tangle at once, and two crossed chains once the fringe is still.
  One click of "Comb out" frees them all, and they don't tangle again until you handle the chains or
  the truck.
- **Decorate.** Choose a leaf, a disk or a bell, its size and its chain, and tap or drag along the
  fringe to hang it. The panel says what hangs on the chosen hook. "Pick up" copies that into your
  hand, and the next tap hangs it. Until then your hand is empty, as it is with "Remove". A mouse
  chooses the hook that it's under. When it leaves the fringe, the choice goes back to the hook that
  you last clicked, dragged to or set with "Hook".
- **Tune by ear.** "Hear it", or H, taps the piece in hand with a steel striker. So does choosing a
  shape, moving Size or picking a piece up. "Flick", or F, swings the chosen hook's pendant toward
  the middle, and the middle one to the right. H and F work only in Decorate.
- **Keep to a raag.** A fringe is in Bhupali, Durga, Tilang or Malkauns, or is Free, with all 19
  sizes a semitone apart. Choosing a raag gives each pendant outside it the nearest size inside, or
  the larger of two. The piece in hand follows, and Size stops only at the raag's notes. Each
  ready-made fringe brings its raag, and "Remove all" keeps it. Notes are named from D as Sa.
- **Higher and Lower** give every pendant on the bumper the next smaller size, or the next larger,
  as one step to undo. In a raag that's the raag's next note, as it is for Size, so the raag stays
  and some pendants move further than others. In Free it's a semitone, which keeps the tune exactly.
  A button is disabled if any pendant has no next size, or the bumper is bare. Each button takes
  back what the other did, and neither changes or strikes the piece in hand.
- **Keep it.** Your fringe is saved in the browser, and "Copy link" gives it to a friend. A link's
  fringe replaces your own only once you change it. Yours is then set aside for good, and has a
  button under the ready-made ones. If there's no room for that, the link's isn't saved. Undo goes
  back 200 changes, until you leave or another tab saves. The raag goes wherever the fringe does,
  and a fringe from before there were raags is Free. A link that can't be read, or has a pendant
  outside its raag, shows your own fringe and says that it's damaged.
- **In two tabs,** the other's change appears without a swing. In a moving fringe, each new pendant
  takes over the old one's speed. In a still one, a chain that's freed from a tangle hangs straight.

## Limits

- A ready-made fringe replaces yours like any other change, and Undo is the only way back.
- In a raag, Higher and Lower go by its notes, though that changes the tune.
- A new "Your fringe" button moves what's below it.
- The picture shrinks at high zoom, and the letter keys need a Latin layout.
- While the sound is slow to start, a second mouse drag replaces a first that's still waiting.
- Very fast scrubbing to and fro barely moves the fringe.

## The rules that it keeps

The proofs cover the steps that move the fringe, make the sound and change a design. Which step each
control takes is only tested, and so are saving, links, what's drawn and the rest of the motion. The
proofs don't rule out a panic: indexes and ranges that aren't proved are checked as the page runs.

A collision is a touch, between pieces on different hooks, that has just begun and is closing at 14
units a second or more. A unit is about a thousandth of the picture's width. Touches are looked for
240 times a second, so one that begins and ends between two steps isn't seen. That's about one in a
thousand. Pieces touch as circles, so a leaf's tip can pass a neighbor in silence, and a pendant
that's drawn edge on can ring across a small gap. A strike on the piece in hand is a collision too.
A voice is the sound of one collision.

**Each recorded collision sounds once.**
- Proved: every collision is recorded once, and nothing else is. A touch that lasts counts once.
  Collisions are numbered in order, and each is taken from the record once.
- Proved: given them in that order, the synthesizer starts one voice for each, and never a second.
  No voice is skipped or played twice.
- Tested: that the page keeps one record for the whole visit, and carries it to the synthesizer. No
  pair of pieces is silent at 48 kHz, even in the softest collision.
- Tested: each ear gets the sum of all the voices, with up to 600 started. The loudest peaks are
  softened so that they don't clip, which distorts them a little.
- Tested: once the fringe has settled, the page's two counts are equal, unless the browser has no
  sound or you chose to play without it. Muted collisions count as sounded, and so do those that a
  call cut off.

**The truck waits for its sound, and never without saying why and giving a way on.**
- While the browser holds the sound back, or the synthesizer is loading or couldn't be loaded,
  nothing moves and nothing is recorded. Pressing, brushing, dragging, starting a drive, combing,
  striking and flicking do nothing, and aren't saved up. You can still decorate, choose a road or
  stop a drive, and the truck and fringe answer once they move again. A pointer that's still down
  then goes on from where it has got to.
- A click, a key, a tap on a button or a mouse's drag that itself starts the sound does its whole
  job. It's held for up to three seconds while the browser starts the sound, and for a quarter of a
  second more if the synthesizer is loading. A drag that's over by then is made at once.
  Strikes that are held together make one, on what's in hand by then, if Decorate is still open.
- "Tap to start" shows while the sound is held back: always on a touch screen, and elsewhere if a
  finger or a moving truck is waiting. Otherwise a click or a key that brings no sound shows
  "Waiting for the browser to start the sound". Three seconds after such a tap, click or key, "Play
  without sound" is offered. That choice lasts until the sound comes or you try again, and then only
  new collisions are heard.
- If the synthesizer's download fails, a sign says so in place of those, and at once offers "Try
  again" and "Play without sound". "Try again" keeps your fringe, and is still offered while you
  play in silence.
- Proved: the truck never waits without a sign that gives a true reason, once you've asked for sound
  or a finger or a moving truck is kept waiting. "Play without sound" is offered exactly when it's
  waiting and the wait is overdue or the download has failed.
- Proved: Mute and Volume aside, the truck goes without its sound only by that choice or in a
  browser that has none, and a sign then says that it's silent. The download is blamed exactly when
  it has failed, and the browser exactly when it has no sound.
- Tested: the three seconds, that the page knows the state of the sound and holds the truck by it,
  what "Try again" does, and that those signs are drawn on the picture.

**It has the tones of the pieces that actually touched.**
- Proved: each collision in the fringe names the two pieces that touched. A piece counts as a
  circle, and two touch if their circles overlap, give or take a hundredth of a unit. That holds for
  pieces of any size on offer, anywhere in or near the picture.
- Proved: a collision's voice has each tone of its two pieces and no other, and keeps them as it
  rings. Tones of half the sound card's rate or more are left out. So at 8 kHz, as on some headsets
  during a call, the links and the striker are silent, though counted as sounded.
- Tested: how fast two pieces are closing, that the pieces are the ones that the design hung there,
  the formulas for a piece's tones, how strong each is, and that each comes out at its pitch.

**When too many ring together, the quietest are faded first.**
- Proved: no more than 40 voices ring, not counting those that are fading. One more fades exactly
  one, and none that rings on is quieter than that one. Only a fade turns a voice's volume down.
- Proved: the synthesizer cuts no voice off. It drops one only once it has died away to under
  -80 dB, or has faded to nothing.
- Tested: how a voice's level is measured. "Quietest" goes by its next 20 ms or so, and is right to
  within 1% for every pair of pieces. "Died away" goes by the most that any later sample can be.
- Tested: that a voice dies away at its tones' own rates, and that a fade is a straight line that
  takes 40 ms. The quietest may be the newcomer, which is still heard as it fades.

**A fringe hanging still starts no new sound.**
- Proved: there's no collision while no piece is moving, and a still fringe on a standing truck
  doesn't change at all. A finger that reaches nothing doesn't wake it, and nor does hanging a
  design without a swing.
- Proved: a fringe that's left alone on a standing truck swings for 15 seconds at most, since at
  that point it's stopped.
- Tested: that another tab's change is hung without a swing, and that a change here swings only the
  pendants that it changes. Also how far a finger reaches, that the truck comes to a stand, and that
  the sound ends in exact silence. Voices that a call has cut off don't come back afterward.

**Whenever the fringe is still and the page says "No tangles", every chain hangs straight.**
- Proved: in a still fringe that counts no tangles, every link and pendant is within 3 units of
  straight below its hook, however it came to be still.
- Tested: that the page shows that count, and that a fringe which hangs straight counts none. Also
  that one combing is enough, that rough handling still tangles, and which chains another tab frees.

**A swipe moves every chain that it went through.**
- The brush follows the pointer's whole path, however soon you let go or press again. It may trail
  the pointer, and is done within a second of the release.
- Tested: all of that, on strokes of any speed and shape, and that chains out of reach stay put.

**A hand that's put on the truck takes hold, once the truck is free if not before.**
- Proved: a hand isn't turned away as it lands, whatever else is on the truck.
- Tested: that it stays, gets its turn, and then drags the truck from where that stands.

**Each strike is one recorded collision, and the striker moves only for what's done in this tab.**
- Proved: a strike records one collision, between the striker and a pendant, which then sounds like
  any other. Neither the strike nor the striker's swing back stirs a resting truck or its fringe.
- Tested: that only this tab's controls strike, and never another tab's change or the passing of
  time. Also which controls those are, that it's the piece in hand that's struck, and where a flick
  goes. For every pendant, its note is over 1.5 times as strong as any of its overtones, and 4 times
  as strong as the striker's note. That's D8, which is in every raag.

**In a raag, every pendant on the bumper, and the one in hand, is one of its notes.**
- Proved: no design can have a pendant outside its raag, wherever it came from, and the piece in
  hand is always in the design's raag. Choosing a raag gives each pendant the nearest size inside,
  or the larger of two, and keeps shapes, chains and bare hooks. So it changes no piece that's in
  tune. The piece in hand follows that rule when its shape or the raag changes.
- Proved: picking up copies exactly what's on the hook, and leaves the design as it was.
- Tested: that the sizes which those proofs count as a raag's really ring at its notes, for every
  size, shape and raag. Also that the bumper is hung with the design, and that the raag is carried
  through saves, links and Undo. A link that's cut short anywhere is refused.

**Higher and Lower move every pendant the same way, and each takes back the other.**
- Proved: Higher gives every pendant the nearest smaller size in the raag, and Lower the nearest
  larger. The raag, shapes, chains and bare hooks stay. Each is refused exactly when the bumper is
  bare or a pendant has no such size. After either, the other is always allowed, and gives back
  exactly the same design.
- Proved: a change of design in the same raag leaves the tool and the piece in hand as they were.
- Tested: that a smaller size really rings higher, for every size, shape and raag. Also that neither
  button strikes, when each is disabled, the swing and Undo.

**Hanging a piece changes only the hooks that you chose.**
- Proved: hanging on one hook changes that hook, and its opposite if asked to, and no other.
- Tested: that a tap or a drag hangs the piece in hand on the right hooks, and follows "Both sides".
  Also which hook is chosen, however a mouse or a finger comes and goes.

Page tests don't run the audio thread and can't stop the sound, so the scripts in test/ work the
built page in Chromium, and record what it sends to the loudspeaker. They need Python 3.10 or later.
Calls and phones are only imitated, and nobody has yet judged the sound by ear.

| Script | What it tries |
|-|-|
| listen.py | The pitches, the stereo, silence, Mute, the volume, a stalled network, and no sound |
| start.py | Sound that's slow to start or held back, and hands that are down meanwhile |
| interrupt.py | Calls that come while the truck is driven and handled |
| go_without.py | "Play without sound", and sound that comes afterward |
| download.py | Five ways for the synthesizer's download to fail, and "Try again" |
| comb.py | A brush and a combing, through to silence |
| tune.py | Strikes and flicks, with sound and while it's awaited, and a pointer on Size |
| shift.py | The pitches after Higher and Lower, and 220 clicks on them during a drive |
| keep.py | Storage that's nearly full, and another tab's save |
| point.py | A mouse whose release, or last move, is never reported |

    stet prove --thorough
    stet test --thorough --scripts

## The code

- site/src/rules/ has no vars or views. A `World` moves the `Truck` and the `Fringe`, and writes
  collisions in a `Record`. A `Synth` turns each into a `Voice`, which its `Mixer` rings or fades. A
  `Bench` holds the `Design` and the piece in hand, and keeps both to a `Raag`.
- In site/src/, yard.stet keeps the world moving, speaker.stet takes the record to the audio thread,
  and workshop.stet keeps the bench. rules/waiting.stet says when the truck waits, and which signs
  signs.stet shows. The other files are the views and their input.
- site/src/art/ has the painting, which is all SVG.
- fringe.tests and mixer.tests, in site/src/rules/, each have a slow, plain version to compare the
  code with. Those and the `spec` functions are written apart from the code on purpose.

The page uses Stet's look, icons, tabs, toasts, tooltips, shortcuts and extra/undo. It leaves
extra/gestures, which merges fingers into one pan or pinch, because here each finger is a hand of
its own. It leaves extra/sortable because the hooks are fixed places and not a list to reorder.
