// The fringe, drawn from its strands.
import ../rules/contact { bead_at }
import ../rules/fringe { Fringe }
import ../rules/space { Point }
import ../rules/strand { Strand, hook_place }
import ../rules/truck { Pose }
import ./pendants { PendantArt }

pub view FringeArt(fringe: Fringe) {
  <g class="hung"><StrandsArt strands={fringe.strands} pose={fringe.pose}/></g>
  for i, knot in fringe.tangles.knots key i {
    (a, b) = (bead_at(fringe.strands, knot.first), bead_at(fringe.strands, knot.second))
    <Knot at={(a.position + b.position) / 2.0}/>
  }
}

pub view StrandsArt(strands: [Strand], pose: Pose) {
  <Chains line={strands.map(strand => line_of(strand, pose)).join("")}/>
  <g class="pendants">
    for strand in strands {
      hanging = strand.hanging else continue
      <g class="pendant" data-piece={hanging.pendant.name()} transform={placing(strand)}>
        <PendantArt pendant={hanging.pendant}/>
      </g>
    }
  </g>
}

view Knot(at: Point) {
  <g class="knot" transform="translate({written(at)})" fill="none" stroke="#fff" stroke-width="2">
    <ellipse rx="8" ry="4" transform="rotate(25)"/>
    <ellipse rx="8" ry="4" transform="rotate(-35)"/>
  </g>
}

// Dashes make the links that are seen face on, and a thin line makes those that are seen edge on.
view Chains(line: Str) {
  <g fill="none" stroke-linecap="round" stroke-linejoin="round">
    <path
      d={line}
      stroke="#e4e9f5"
      stroke-width="6.4"
      stroke-dasharray="3.5 9.5"
      stroke-dashoffset="-4.75"
    />
    <path
      d={line}
      stroke="#241535"
      stroke-width="3"
      stroke-dasharray="3.5 9.5"
      stroke-dashoffset="-4.75"
    />
    <path
      d={line}
      stroke="#aeb8d0"
      stroke-width="2.2"
      stroke-dasharray="6 7"
      stroke-dashoffset="3"
    />
  </g>
}

fn line_of(strand: Strand, pose: Pose) -> Text {
  if strand.beads.is_empty() { return "" }
  var line = "M{written(pose.place(hook_place(strand.hook)))}"
  for bead in strand.beads { line.add("L{written(bead.position)}") }
  line
}

fn placing(strand: Strand) -> Text {
  bead = strand.pendant_bead()
  down = bead.position - strand.beads[strand.beads.size - 2].position
  degrees = -down.x.atan2(down.y).to_degrees()
  scale = bead.radius / 10.0

  // A swinging pendant turns on its chain, and so looks narrower.
  turn = (bead.velocity.x / 260.0).clamp(-1.1, 1.1).cos()
  "translate({written(bead.position)}) rotate({degrees.to_fixed(1)}) scale({(scale * turn).to_fixed(2)} {scale.to_fixed(2)})"
}

fn written(at: Point) -> Text { "{at.x.to_fixed(1)} {at.y.to_fixed(1)}" }
