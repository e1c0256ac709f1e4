// The fringe's design, and the piece that's in hand to be hung next.
import extra/undo
import ./pointers
import ./rules/bench { Bench, Tool }
import ./rules/design { Design, Hook, middle_hook }
import ./rules/raag { Direction, Raag }
import ./saves
import ./yard

pub var bench = Bench(saves.to_show())
pub live plan = @bench.design
pub live in_hand = @bench.in_hand()
pub live is_picking_up = @bench.tool == :pick_up
pub var history = first_history()

// Whether the plan's latest change was made in this tab.
pub var was_changed_here = false

// Whether a pointer on the fringe hangs pieces, where it would otherwise brush.
pub var is_open = false

// The hook that was last clicked, dragged to or set. A mouse chooses another only while it's there.
var meant_hook: Hook = middle_hook
var hovered_hook: Hook? = none
pub live hook: Hook = @hovered_hook else @meant_hook

pub var is_mirrored = true

pub live on_hook = @plan.hooks[@hook]

// If a link's fringe is shown, Undo brings back the visitor's own.
fn first_history() -> undo.History<Design> {
  var steps = undo.History<Design>.new(max_steps: 200)
  if saves.to_show() != saves.own() { steps.record(saves.own()) }
  steps
}

// Another tab has saved a fringe. The history starts over, or Undo would erase that tab's work.
pub fn reopen() {
  claim never uses yard.strike

  @bench.set_design(saves.to_show())
  @was_changed_here = false
  @history = first_history()
  pointers.stop_hanging()
}

// Makes this the plan, and saves it.
fn keep(next: Design) {
  @bench.set_design(next)
  @was_changed_here = true
  saves.save(@plan)
}

pub fn set_open(is_now_open: Bool) {
  @is_open = is_now_open
  pointers.stop_hanging()
}

pub fn hear() {
  if @in_hand is not none { yard.strike() }
}

pub fn flick() {
  if @on_hook is not none { yard.play(:flick(@hook)) }
}

pub fn set_tool(chosen: Tool) {
  @bench.set_tool(chosen)
  hear()
}

pub fn set_size(stop: Int) {
  if stop == @bench.stop() { return }
  @bench.set_stop(stop)
  hear()
}

pub fn set_raag(chosen: Raag) { change_to(@plan.tuned_to(chosen)) }
pub fn set_links(chosen: Int) { @bench.set_links(chosen) }
pub fn set_mirrored(chosen: Bool) { @is_mirrored = chosen }

pub fn set_hook(chosen: Int) {
  @meant_hook = chosen
  @hovered_hook = none
}

// A pointer with no button down is under this hook, or has left the fringe.
pub fn hover(at: Hook?) { @hovered_hook = at }

pub fn shift(direction: Direction) {
  claim never uses yard.strike

  if @plan.shifted(direction) is some(next) { change_to(next) }
}

pub fn use_tool() {
  if @is_picking_up {
    pick_up()
  } else {
    change_to(@bench.hung_between(@hook, @hook, @is_mirrored))
  }
}

// No pointer that's already down goes on to hang what's picked up.
fn pick_up() {
  pointers.stop_hanging()
  if @bench.pick_up(@hook) { hear() }
}

// Changes the design, as one step to undo.
pub fn change_to(next: Design) {
  if next == @plan { return }
  pointers.stop_hanging()
  @history.record(@plan)
  keep(next)
}

// Hangs the piece in hand from the chosen hook to this one, since a quick drag skips some between
// one event and the next. Returns false if that changed nothing.
pub fn hang_to(at: Hook, is_same_step: Bool = false) -> Bool {
  next = @bench.hung_between(@hook, at, @is_mirrored)
  set_hook(at)
  if next == @plan { return false }
  if not is_same_step { @history.record(@plan) }
  keep(next)
  true
}

pub fn step_back() {
  pointers.stop_hanging()
  var next = copy @plan
  if @history.undo(edit next) { keep(next) }
}

pub fn step_forward() {
  pointers.stop_hanging()
  var next = copy @plan
  if @history.redo(edit next) { keep(next) }
}
