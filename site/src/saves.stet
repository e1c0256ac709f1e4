// Where a fringe is kept: in the browser's storage, in a link, or on the shelf.
import browser
import json { Json }
import router
import storage
import widgets/toasts
import ./edits
import ./rules/design { Design }
import ./rules/design_code
import ./rules/patterns { Pattern }

live saved = storage.slot("fringe", "", on.outside_change: edits.reopen())

// The visitor's own fringes that a link's has replaced, oldest first. None is ever removed.
data Shelf { codes: List<Text> = [] }
Shelf is Json

live shelf = storage.slot("set-aside", Shelf {})
pub live set_aside = @shelf.value.codes.filter_map(code => design_code.read(code))

pub fn own() -> Design { design_code.read(@saved.value) else Pattern.garland.design() }

fn linked() -> Design? { design_code.read(try router.query("fringe")) }

// A link's fringe is shown in place of the visitor's own, but isn't saved until they change it.
pub fn to_show() -> Design { linked() else own() }

pub fn link_to(design: Design) -> Text {
  "{window.location.origin}/?fringe={design_code.write(design)}"
}

// The notice stays until it's dismissed, since a link is often opened in a tab that isn't showing.
task report_damaged_link {
  if router.query("fringe") is not none and linked() is none {
    toasts.show("That link is damaged, so this is your own fringe.", kind: :warning, duration: 0s)
  }
}

// Makes this the visitor's own fringe, unless it came by a link and there's no room to keep theirs.
pub fn save(design: Design) {
  if linked() is not none and not set_own_aside() { return }
  @saved.set(design_code.write(design))
  if router.query("fringe") is not none { router.replace("/") }
}

// Returns false if it had to be kept and couldn't be.
fn set_own_aside() -> Bool {
  design = own()
  if design.is_bare() or Pattern.all.any(it => it.design() == design) { return true }
  code = design_code.write(design)
  @shelf.change(it => if not it.codes.has(code) { it.codes.push(code) })
  not @shelf.has_failed
}
