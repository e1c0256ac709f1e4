// The picture.
import ./art/chains { FringeArt }
import ./art/ghost { Ghost }
import ./art/ground { Ground }
import ./art/lorry { Body, Wheels }
import ./art/pendants { Metals }
import ./art/scenery { Backdrop }
import ./art/scene { Sheet, height, view_box, width }
import ./rules/fringe { finger_radius }
import ./rules/design { opposite }
import ./rules/truck { Pose }
import ./pointers
import ./signs { Caption, Signs }
import ./speaker
import ./workshop
import ./yard

const glint_seconds = 0.25

pub view Stage() {
  live road = yard.world.road
  live truck_x = yard.world.truck.x()
  live is_driving = yard.world.is_driving and not speaker.is_awaited

  <div class="stage">
    <div class="scene">
      <Sheet><Backdrop/></Sheet>
      <Ground road={@road} truck_x={@truck_x} is_driving={@is_driving}/>
      <Layer pose={yard.world.axle}><Wheels/></Layer>
      <Layer pose={yard.world.truck.body()}><Body/></Layer>
      <svg
        class="fringe"
        viewBox={view_box}
        role="img"
        aria-label="A painted truck, with a fringe of chains along its bumper"
        on.pointerdown={pointers.down(event)}
        on.pointermove={pointers.move(event)}
        on.pointerup={pointers.up(event)}
        on.pointerleave={pointers.leave(event)}
        on.pointercancel={pointers.cancel(event)}
        // The browser's own menu swallows the release, and then this is all that the page hears.
        on.lostpointercapture={if event.target_is_self { pointers.cancel(event) }}
      >
        <Metals/>
        <FringeArt fringe={yard.world.fringe}/>
        if workshop.is_open { <Ghosts/> }
        <Glints/>
        <Fingers/>
      </svg>
      <Signs/>
    </div>
    <Caption/>
  </div>
}

view Ghosts() {
  (hook, fringe) = (workshop.hook, yard.world.fringe)

  // A pendant isn't covered while it's there to be picked up, or has just been flicked.
  is_uncovered = workshop.is_picking_up or yard.flicked == hook
  shown = if is_uncovered { workshop.on_hook } else { workshop.in_hand }

  <Ghost there={fringe.strands[hook]} hanging={shown} pose={fringe.pose}/>
  if workshop.is_mirrored and not workshop.is_picking_up and opposite(hook) != hook {
    <Ghost there={fringe.strands[opposite(hook)]} hanging={workshop.in_hand} pose={fringe.pose}/>
  }
}

// A pendant flashes as it's hit, so that the eye can find what the ear has heard.
view Glints() {
  now = yard.world.time

  for clink in yard.heard.clinks.filter(it => now - it.time < glint_seconds) {
    strand = yard.world.fringe.strands[clink.hook else continue]
    if strand.hanging?.pendant != clink.pendant or yard.world.fringe.is_still { continue }
    size = (0.6 + min(clink.speed / 250.0, 1.0)) * (1.0 - (now - clink.time) / glint_seconds)
    at = strand.pendant_bead().position
    <path
      class="glint"
      d="M0-16Q1-1 16 0Q1 1 0 16Q-1 1-16 0Q-1-1 0-16Z"
      transform="translate({at.x + 6.0} {at.y - 7.0}) scale({size})"
    />
  }
}

view Fingers() {
  for i, hand in yard.world.hands.all key i {
    :brushing(brush) = hand.grip else continue
    <circle class="finger" cx={brush.finger.x} cy={brush.finger.y} r={finger_radius}/>
  }
}

// A part of the picture that moves as a whole. The browser paints it once and then only places it.
view Layer(pose: Pose, children: view()) {
  <div
    class="layer"
    style.translate="{100.0 * pose.shift.x / width}% {100.0 * pose.shift.y / height}%"
    style.rotate="{pose.lean}rad"
  >
    <Sheet>children()</Sheet>
  </div>
}
