// The picture, and the pointers on it.
import ./art/chains { FringeArt }
import ./art/ground { Ground }
import ./art/lorry { Body, Wheels }
import ./art/pendants { Metals }
import ./art/scenery { Backdrop }
import ./art/scene { Sheet, height, view_box, width }
import ./rules/fringe { finger_radius }
import ./rules/space { Point, point }
import ./rules/truck { Pose }
import ./speaker
import ./yard

const glint_seconds = 0.25

// The event gives pixels on the screen, and the picture may be drawn at any size.
fn place_of(event: PointerEvent) -> Point {
  point(event.x * width / event.width - width / 2.0, event.y * height / event.height)
}

pub view Stage() {
  live road = yard.world.road
  live truck_x = yard.world.truck.x()
  live is_driving = yard.world.is_driving

  <div class="stage">
    <div class="scene">
      <Sheet><Backdrop/></Sheet>
      <Ground road={@road} truck_x={@truck_x} is_driving={@is_driving}/>
      <Layer pose={yard.world.truck.axle(@road)}><Wheels/></Layer>
      <Layer pose={yard.world.truck.body()}><Body/></Layer>
      <svg
        class="fringe"
        viewBox={view_box}
        role="img"
        aria-label="A painted truck, with a fringe of chains along its bumper"
        on.pointerdown={if event.button == 0 { yard.put_hand(event.id, place_of(event)) }}
        on.pointermove={yard.move_hand(event.id, place_of(event))}
        on.pointerup={yard.lift_hand(event.id)}
        on.pointercancel={yard.lift_hand(event.id)}
      >
        <Metals/>
        <FringeArt fringe={yard.world.fringe}/>
        <Glints/>
        <Fingers/>
      </svg>
    </div>
    <Hint/>
  </div>
}

// A pendant flashes as it's struck, so that the eye can find what the ear has heard.
view Glints() {
  now = yard.world.time

  for clink in yard.heard.clinks.filter(it => now - it.time < glint_seconds) {
    strand = yard.world.fringe.strands[clink.hook]
    if strand.hanging?.pendant != clink.pendant or yard.world.fringe.is_still { continue }
    size = (0.6 + min(clink.speed / 250.0, 1.0)) * (1.0 - (now - clink.time) / glint_seconds)
    at = strand.pendant_bead().position
    <path
      class="glint"
      d="M0-16Q1-1 16 0Q1 1 0 16Q-1 1-16 0Q-1-1 0-16Z"
      transform="translate({at.x + 6.0} {at.y - 7.0}) scale({size})"
    />
  }
}

view Fingers() {
  for hand in yard.world.hands key hand.id {
    :brushing(finger) = hand.grip else continue
    <circle class="finger" cx={finger.x} cy={finger.y} r={finger_radius}/>
  }
}

view Hint() {
  live is_untouched = yard.world.time == 0.0

  if speaker.is_held_back {
    <p class="hint">"Tap once more to turn on the sound"</p>
  } else if @is_untouched {
    <p class="hint">"Press the truck, drag it sideways, or brush the chains"</p>
  }
}

// A part of the picture that moves as a whole. The browser paints it once and then only places it.
view Layer(pose: Pose, children: view()) {
  <div
    class="layer"
    style.translate="{100.0 * pose.shift.x / width}% {100.0 * pose.shift.y / height}%"
    style.rotate="{pose.lean}rad"
  >
    <Sheet>children()</Sheet>
  </div>
}
