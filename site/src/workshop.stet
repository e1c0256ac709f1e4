// The fringe's design, and the piece that's in hand to be hung next.
import ./edits
import ./pointers
import ./rules/bench { Bench, Tool }
import ./rules/design { Design, Hook, middle_hook }
import ./rules/raag { Direction, Raag }
import ./saves
import ./yard

pub var bench = Bench(saves.to_show())
pub live plan = @bench.design
pub live in_hand = @bench.in_hand()
pub live is_picking_up = @bench.tool == :pick_up

// Whether a pointer on the fringe hangs pieces, where it would otherwise brush.
pub var is_open = false

// The hook that was last clicked, dragged to or set. A mouse chooses another only while it's there.
var meant_hook: Hook = middle_hook
var hovered_hook: Hook? = none
pub live hook: Hook = @hovered_hook else @meant_hook

pub var is_mirrored = true

pub live on_hook = @plan.hooks[@hook]

// This is for edits.stet, which saves each change and can undo it.
pub fn set_design(design: Design) { @bench.set_design(design) }

pub fn set_open(is_now_open: Bool) {
  @is_open = is_now_open
  pointers.stop_hanging()
}

pub fn hear() {
  if @in_hand is not none { yard.strike() }
}

pub fn flick() {
  if @on_hook is not none { yard.play(:flick(@hook)) }
}

pub fn set_tool(chosen: Tool) {
  @bench.set_tool(chosen)
  hear()
}

pub fn set_size(stop: Int) {
  if stop == @bench.stop() { return }
  @bench.set_stop(stop)
  hear()
}

pub fn set_raag(chosen: Raag) { edits.change_to(@plan.tuned_to(chosen)) }
pub fn set_links(chosen: Int) { @bench.set_links(chosen) }
pub fn set_mirrored(chosen: Bool) { @is_mirrored = chosen }

pub fn set_hook(chosen: Int) {
  @meant_hook = chosen
  @hovered_hook = none
}

// A pointer with no button down is under this hook, or has left the fringe.
pub fn hover(at: Hook?) { @hovered_hook = at }

pub fn shift(direction: Direction) {
  claim never uses yard.strike

  if @plan.shifted(direction) is some(next) { edits.change_to(next) }
}

pub fn use_tool() {
  if @is_picking_up { pick_up() } else { edits.change_to(hung_up_to(@hook)) }
}

// The design with the piece in hand on every hook from the chosen one to this.
pub fn hung_up_to(last: Hook) -> Design { @bench.hung_between(@hook, last, @is_mirrored) }

// No pointer that's already down goes on to hang what's picked up.
fn pick_up() {
  pointers.stop_hanging()
  if @bench.pick_up(@hook) { hear() }
}
