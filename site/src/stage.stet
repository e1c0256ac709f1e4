// The picture, and the pointers on it.
import ./art/chains { FringeArt }
import ./art/pendants { Metals }
import ./rules/space { Point, point }
import ./rules/truck { Pose }
import ./yard

const width = 1000.0
const height = 880.0
const view_box = "-500 0 1000 880"

// The event gives pixels on the screen, and the picture may be drawn at any size.
fn place_of(event: PointerEvent) -> Point {
  point(event.x * width / event.width - width / 2.0, event.y * height / event.height)
}

pub view Stage() {
  <div class="stage">
    <div class="scene">
      <Layer pose={yard.world.truck.body()}>
        <rect x="-430" y="556" width="860" height="76" fill="crimson"/>
      </Layer>
      <svg
        class="fringe"
        viewBox={view_box}
        role="img"
        aria-label="A painted truck, with a fringe of chains along its bumper"
        on.pointerdown={if event.button == 0 { yard.put_hand(event.id, place_of(event)) }}
        on.pointermove={yard.move_hand(event.id, place_of(event))}
        on.pointerup={yard.lift_hand(event.id)}
        on.pointercancel={yard.lift_hand(event.id)}
      >
        <Metals/>
        <FringeArt fringe={yard.world.fringe}/>
      </svg>
    </div>
  </div>
}

// A part of the picture that moves as a whole. The browser paints it once and then only places it.
view Layer(pose: Pose, children: view()) {
  <svg
    class="layer"
    viewBox={view_box}
    aria-hidden="true"
    style.translate="{100.0 * pose.shift.x / width}% {100.0 * pose.shift.y / height}%"
    style.rotate="{pose.lean}rad"
  >
    children()
  </svg>
}
