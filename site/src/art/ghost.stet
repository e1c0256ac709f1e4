// Marks a hook, and shows faintly what would be hung there.
import ../rules/design { Hanging }
import ../rules/strand { Strand, hook_place, hook_spacing }
import ../rules/truck { Pose }
import ./chains { StrandsArt }
import ./paint { yellow }

pub view Ghost(there: Strand, hanging: Hanging?, pose: Pose) {
  (hook, is_change) = (there.hook, there.hanging != hanging)
  at = pose.place(hook_place(hook))

  <g class="ghost-hook" data-hook={hook + 1}>
    <rect
      x={at.x - hook_spacing / 2.0 - 2.0}
      y={at.y - 10.0}
      width={hook_spacing + 4.0}
      height="190"
      rx="14"
      fill="#170d2b"
      fill-opacity={if is_change { 0.8 } else { 0.0 }}
      stroke={yellow}
      stroke-width="2"
      stroke-dasharray="6 5"
    />
    if is_change and hanging is some(it) {
      <g opacity="0.75"><StrandsArt strands={[Strand(hook, it, pose)]} pose={pose}/></g>
    }
  </g>
}
