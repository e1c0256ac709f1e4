// Every change to the design comes through here, to be saved and to be undone.
import extra/undo
import ./pointers
import ./rules/design { Design }
import ./saves
import ./workshop
import ./yard

pub var history = first_history()

// Whether the design's latest change was made in this tab.
pub var was_changed_here = false

// If a link's fringe is shown, Undo brings back the visitor's own.
fn first_history() -> undo.History<Design> {
  var steps = undo.History<Design>.new(max_steps: 200)
  if saves.to_show() != saves.own() { steps.record(saves.own()) }
  steps
}

// Changes the design, as one step to undo.
pub fn change_to(next: Design) {
  if next == workshop.plan { return }
  pointers.stop_hanging()
  @history.record(workshop.plan)
  keep(next)
}

// Makes one of a drag's changes, which together are one step. Returns false if it's no change.
pub fn drag_to(next: Design, is_first: Bool) -> Bool {
  if next == workshop.plan { return false }
  if is_first { @history.record(workshop.plan) }
  keep(next)
  true
}

pub type Way = back | forward

// This is Undo, or Redo.
pub fn step(way: Way) {
  pointers.stop_hanging()
  var next = copy workshop.plan
  has_stepped = match way {
    :back => @history.undo(edit next)
    :forward => @history.redo(edit next)
  }

  if has_stepped { keep(next) }
}

fn keep(next: Design) {
  workshop.set_design(next)
  @was_changed_here = true
  saves.save(next)
}

// Another tab has saved a fringe. The history starts over, or Undo would erase that tab's work.
pub fn reopen() {
  claim never uses yard.strike

  pointers.stop_hanging()
  workshop.set_design(saves.to_show())
  @was_changed_here = false
  @history = first_history()
}
