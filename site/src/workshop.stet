// The fringe's design, and the piece that's in hand to be hung next.
import json { Json }
import router
import storage
import extra/undo
import ./rules/design { Design, Hanging, Hook, Links, middle_hook }
import ./rules/design_code
import ./rules/patterns { Pattern }
import ./rules/piece { Cut, Pendant, Shape }

live saved = storage.slot("fringe", "", on.outside_change: reopen())

// The visitor's own fringes that a link's has replaced, oldest first. None is ever removed.
data Shelf { codes: List<Text> = [] }
Shelf is Json

live shelf = storage.slot("set-aside", Shelf {})
pub live set_aside = @shelf.value.codes.filter_map(code => design_code.read(code))

pub var plan = linked() else own()
pub var history = first_history()

// Whether the plan's latest change was made in this tab.
pub var was_changed_here = false

// Whether a pointer on the fringe hangs pieces, where it would otherwise brush.
pub var is_open = false

// With no shape in hand, pieces are taken down.
pub var shape: Shape? = :leaf
pub var cut: Cut = 13
pub var links: Links = 7
pub var hook: Hook = middle_hook
pub var is_mirrored = true

// A pointer that's being dragged along the hooks. All that it changes is one step to undo.
data Stroke { pointer: Int, has_changed: Bool = false }

var stroke: Stroke? = none

pub live in_hand =
  @shape.map(it => Hanging { pendant: Pendant { shape: it, cut: @cut }, links: @links })

fn own() -> Design { design_code.read(@saved.value) else Pattern.garland.design() }

// A link's fringe is shown in place of the visitor's own, but isn't saved until they change it.
fn linked() -> Design? { design_code.read(try router.query("fringe")) }

fn first_history() -> undo.History<Design> {
  var steps = undo.History<Design>.new(max_steps: 200)
  if linked() is some(theirs) and theirs != own() { steps.record(own()) }
  steps
}

// Another tab has saved a fringe. The history starts over, or Undo would erase that tab's work.
fn reopen() {
  @plan = linked() else own()
  @was_changed_here = false
  @history = first_history()
  @stroke = none
}

fn save() {
  @was_changed_here = true
  if linked() is not none and not set_own_aside() { return }
  @saved.set(design_code.write(@plan))
  if router.query("fringe") is not none { router.replace("/") }
}

// Returns false if it had to be kept and couldn't be.
fn set_own_aside() -> Bool {
  design = own()
  if design == Design.bare() or Pattern.all.any(it => it.design() == design) { return true }
  code = design_code.write(design)
  @shelf.change(it => if not it.codes.has(code) { it.codes.push(code) })
  not @shelf.has_failed
}

pub fn set_open(is_now_open: Bool) {
  @is_open = is_now_open
  @stroke = none
}

pub fn set_shape(chosen: Shape?) { @shape = chosen }
pub fn set_cut(chosen: Int) { @cut = chosen }
pub fn set_links(chosen: Int) { @links = chosen }
pub fn set_hook(chosen: Int) { @hook = chosen }
pub fn set_mirrored(chosen: Bool) { @is_mirrored = chosen }

// The design with what's in hand on every hook from one to another.
fn hung_between(from: Hook, to: Hook) -> Design {
  var next = @plan
  for at in min(from, to)..=max(from, to) { next.hang(at, @in_hand, @is_mirrored) }
  next
}

pub fn hang() { change_to(hung_between(@hook, @hook)) }

// Changes the design, as one step to undo.
pub fn change_to(next: Design) {
  if next == @plan { return }
  @stroke = none
  @history.record(@plan)
  @plan = next
  save()
}

pub fn begin_stroke(pointer: Int, at: Hook) {
  @stroke = Stroke { pointer }
  @hook = at
  point_at(pointer, at)
}

// A quick drag skips hooks between one event and the next, so those are hung too.
pub fn point_at(pointer: Int, at: Hook) {
  if @stroke is some(stroke) {
    if stroke.pointer != pointer { return }
    next = hung_between(@hook, at)
    if next != @plan {
      if not stroke.has_changed { @history.record(@plan) }
      @stroke = Stroke { pointer, has_changed: true }
      @plan = next
      save()
    }
  }

  @hook = at
}

pub fn is_stroking(pointer: Int) -> Bool { @stroke?.pointer == pointer }

pub fn end_stroke(pointer: Int) {
  if is_stroking(pointer) { @stroke = none }
}

// A button that's let go in another window is never reported.
task end_stroke_on_blur {
  loop {
    await Window.wait_for(["blur"])
    @stroke = none
  }
}

pub fn step_back() {
  @stroke = none
  if @history.undo(edit @plan) { save() }
}

pub fn step_forward() {
  @stroke = none
  if @history.redo(edit @plan) { save() }
}
