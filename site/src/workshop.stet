// The fringe's design, and the piece that's in hand to be hung next.
import extra/undo
import ./rules/bench { Bench, Tool }
import ./rules/design { Design, Hook, middle_hook }
import ./rules/raag { Direction, Raag }
import ./saves
import ./yard

pub var bench = Bench(saves.to_show())
pub live plan = @bench.design
pub live in_hand = @bench.in_hand()
pub live is_picking_up = @bench.tool == :pick_up
pub var history = first_history()

// Whether the plan's latest change was made in this tab.
pub var was_changed_here = false

// Whether a pointer on the fringe hangs pieces, where it would otherwise brush.
pub var is_open = false

// The hook that was last clicked, dragged to or set. A mouse chooses another only while it's there.
var meant_hook: Hook = middle_hook
var hovered_hook: Hook? = none
pub live hook: Hook = @hovered_hook else @meant_hook

pub var is_mirrored = true

pub live on_hook = @plan.hooks[@hook]

// A pointer that's being dragged along the hooks. All that it changes is one step to undo.
data Stroke { pointer: Int, has_changed: Bool = false }

var stroke: Stroke? = none

// If a link's fringe is shown, Undo brings back the visitor's own.
fn first_history() -> undo.History<Design> {
  var steps = undo.History<Design>.new(max_steps: 200)
  if saves.to_show() != saves.own() { steps.record(saves.own()) }
  steps
}

// Another tab has saved a fringe. The history starts over, or Undo would erase that tab's work.
pub fn reopen() {
  claim never uses yard.strike

  @bench.set_design(saves.to_show())
  @was_changed_here = false
  @history = first_history()
  @stroke = none
}

// Makes this the plan, and saves it.
fn keep(next: Design) {
  @bench.set_design(next)
  @was_changed_here = true
  saves.save(@plan)
}

pub fn set_open(is_now_open: Bool) {
  @is_open = is_now_open
  @stroke = none
}

pub fn hear() {
  if @in_hand is not none { yard.strike() }
}

pub fn flick() {
  if @on_hook is not none { yard.play(:flick(@hook)) }
}

pub fn set_tool(chosen: Tool) {
  @bench.set_tool(chosen)
  hear()
}

pub fn set_size(stop: Int) {
  if stop == @bench.stop() { return }
  @bench.set_stop(stop)
  hear()
}

pub fn set_raag(chosen: Raag) { change_to(@plan.tuned_to(chosen)) }
pub fn set_links(chosen: Int) { @bench.set_links(chosen) }
pub fn set_mirrored(chosen: Bool) { @is_mirrored = chosen }

pub fn set_hook(chosen: Int) {
  @meant_hook = chosen
  @hovered_hook = none
}

// A pointer with no button down is under this hook, or has left the fringe.
pub fn hover(at: Hook?) {
  if @stroke is none { @hovered_hook = at }
}

pub fn shift(direction: Direction) {
  claim never uses yard.strike

  if @plan.shifted(direction) is some(next) { change_to(next) }
}

pub fn use_tool() {
  if @is_picking_up {
    pick_up()
  } else {
    change_to(@bench.hung_between(@hook, @hook, @is_mirrored))
  }
}

// No pointer that's already down goes on to hang what's picked up.
fn pick_up() {
  @stroke = none
  if @bench.pick_up(@hook) { hear() }
}

// Changes the design, as one step to undo.
pub fn change_to(next: Design) {
  if next == @plan { return }
  @stroke = none
  @history.record(@plan)
  keep(next)
}

pub fn begin_stroke(pointer: Int, at: Hook) {
  set_hook(at)
  if @is_picking_up {
    pick_up()
  } else {
    @stroke = Stroke { pointer }
    drag_to(pointer, at)
  }
}

// A quick drag skips hooks between one event and the next, so those are hung too.
pub fn drag_to(pointer: Int, at: Hook) {
  if @stroke is some(stroke) {
    if stroke.pointer != pointer { return }
    next = @bench.hung_between(@hook, at, @is_mirrored)
    if next != @plan {
      if not stroke.has_changed { @history.record(@plan) }
      @stroke = Stroke { pointer, has_changed: true }
      keep(next)
    }
  }

  set_hook(at)
}

pub fn is_stroking(pointer: Int) -> Bool { @stroke?.pointer == pointer }

pub fn end_stroke(pointer: Int) {
  if is_stroking(pointer) { @stroke = none }
}

// A button that's let go in another window is never reported.
task end_stroke_on_blur {
  loop {
    await Window.wait_for(["blur"])
    @stroke = none
  }
}

pub fn step_back() {
  @stroke = none
  var next = copy @plan
  if @history.undo(edit next) { keep(next) }
}

pub fn step_forward() {
  @stroke = none
  var next = copy @plan
  if @history.redo(edit next) { keep(next) }
}
