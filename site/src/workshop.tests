import random
import test_tabs { BrowserTab, css, open_blank_tab, open_tab, wait }
import ./rules/design { Hook }
import ./rules/patterns { Pattern }
import ./rules/playing { hook_x }
import ./visiting {
  brush_roughly, drawn_chains, hooks_held_aside, hung_hooks, hung_pieces, let_settle, open_decorate,
  open_page, pendant_places, picture, place_of_pendant, size_in_hand, start_sound, tally,
}

with test_tabs

fn open_bare() -> BrowserTab {
  tab = open_page()
  tab.click("Decorate")
  tab.click("Remove all")
  tab
}

fn chosen_hook(tab: BrowserTab) -> Text { tab.texts(css(".reading"))[2] }

test "a chosen piece shows its tones, and is hung on the chosen hook and its opposite" {
  tab = open_bare()
  tab.click("Free")
  tab.click("Disk")
  tab.type("Size", "15")
  tab.type("Chain", "4")
  tab.type("Hook", "2")
  expect tab.texts(css(".reading")) == ["56 mm, A5", "4 links", "3 of 23"]
  expect tab.is_visible("Rings at 880, 1522, 2049, 3617, 5544 Hz")
  tab.click("Hang on hook 3")
  expect hung_pieces(tab) == ["56 mm disk", "56 mm disk"] and hung_hooks(tab) == [2, 20]

  // That's 632 + 4 × 13 + 3 + 1.1 × 0.285 × 55.5.
  expect place_of_pendant(tab, 0).1.is_near(704.4, 0.2)
}

test "a piece that's hung on its own is silent, and is heard once it has a neighbor" {
  tab = open_bare()
  tab.click("Both sides")
  tab.click("Hang on hook 12")
  wait(2s)
  expect hung_hooks(tab) == [11] and tally(tab) == (0, 0)
  tab.click("Bell")
  tab.type("Hook", "12")
  tab.click("Hang on hook 13")
  wait(1s)
  expect tab.texts(css(".struck")) == ["E6 52 mm leaf", "A6 52 mm bell"]
}

test "a quick drag fills every hook that it passes, and is one step to undo" {
  tab = open_bare()
  tab.click("Both sides")
  tab.point_at(picture(), hook_x(0), 700.0)
  tab.pointer_down()
  tab.point_at(picture(), -250.0, 300.0)
  tab.pointer_up()
  expect hung_hooks(tab) == [0, 1, 2, 3, 4]

  // Moving without the button only moves the mark.
  tab.point_at(picture(), 100.0, 700.0)
  expect hung_pieces(tab).size == 5 and tab.attribute(css(".ghost-hook"), "data-hook") == "15"
  tab.click("Undo")
  expect hung_pieces(tab).is_empty()
  tab.press("ctrl+shift+z")
  expect hung_pieces(tab).size == 5 and tab.is_disabled("Redo")
}

test "hanging the same piece twice adds nothing to undo" {
  tab = open_page()
  tab.click("Decorate")
  garland = hung_pieces(tab)
  for _ in 0..2 { tab.click("Hang on hook 12") }
  expect hung_pieces(tab)[11] == "52 mm leaf"
  tab.press("ctrl+z")
  expect hung_pieces(tab) == garland and tab.is_disabled("Undo")
}

test "Undo goes back 200 changes, and no further" {
  set_time_limit(240s)
  tab = open_decorate()
  for click in 0..201 {
    tab.click(if click % 2 == 0 { "Higher" } else { "Lower" })
  }

  for _ in 0..200 {
    expect tab.is_enabled("Undo")
    tab.click("Undo")
  }

  expect tab.is_disabled("Undo") and tab.is_visible("Holds a 57 mm bell, F♯6, on 8 links")
}

test "Ctrl+Z undoes again each time that it repeats" {
  tab = open_decorate()
  garland = hung_pieces(tab)
  for pattern in ["Peepal leaves", "Anklet bells", "Rising moons"] { tab.click(pattern) }
  for key in ["ctrl", "z"] { tab.key_down(key) }
  for _ in 0..2 {
    expect tab.is_enabled("Undo")
    tab.key_repeat("z")
  }

  expect hung_pieces(tab) == garland and tab.is_disabled("Undo")
}

test "Remove takes pieces down" {
  tab = open_page()
  tab.click("Decorate")
  tab.click("Remove")
  expect tab.is_disabled("Size") and tab.is_disabled("Chain")
  tab.type("Hook", "0")
  tab.click("Clear hook 1")
  expect hung_hooks(tab) == List.filled_by(21, i => i + 1)
}

test "a pattern replaces the fringe, and stays marked until it's changed" {
  tab = open_page()
  tab.click("Decorate")
  tab.click("Anklet bells")
  expect hung_pieces(tab).count(name => name.ends_with("bell")) == 23
  expect tab.texts(css(`.patterns [aria-pressed="true"] small`)) == ["in raag Tilang"]
  tab.click("Hang on hook 12")
  expect tab.count(css(`.patterns [aria-pressed="true"]`)) == 0
}

test "while decorating the truck can still be pressed, and while playing nothing is hung" {
  tab = open_bare()
  tab.point_at(picture(), 0.0, 400.0)
  tab.pointer_down()
  tab.point_at(picture(), 50.0, 750.0)
  tab.pointer_up()
  tab.click("Play")
  tab.point_at(picture(), 0.0, 750.0)
  tab.pointer_down()
  tab.pointer_up()
  expect hung_pieces(tab).is_empty() and tab.count(css(".ghost-hook")) == 0
}

test "an interrupted touch keeps what it hung, and hangs no more" {
  tab = open_bare()
  tab.click("Both sides")
  tab.finger_down(picture(), hook_x(0), 700.0)
  tab.finger_move(picture(), hook_x(1), 700.0)
  tab.cancel_touch()
  tab.point_at(picture(), 200.0, 700.0)
  expect hung_hooks(tab) == [0, 1]
}

test "two fingers far apart don't fill the hooks between them" {
  tab = open_bare()
  tab.click("Both sides")
  tab.finger_down(picture(), hook_x(0), 700.0, finger: 1)
  tab.finger_down(picture(), hook_x(22), 700.0, finger: 2)
  tab.finger_move(picture(), -390.0, 720.0, finger: 1)
  tab.finger_move(picture(), hook_x(21), 700.0, finger: 2)
  expect hung_hooks(tab) == [0, 21, 22]
}

test "a drag with Pick up copies the first hook's piece, strikes it once, and hangs nothing" {
  tab = open_decorate()
  (garland, chains) = (hung_pieces(tab), drawn_chains(tab))
  tab.click("Pick up")
  tab.point_at(picture(), 0.0, 720.0)
  tab.pointer_down()
  for hook in [12, 14] { tab.point_at(picture(), hook_x(hook), 720.0) }
  tab.pointer_up()
  wait(1s)
  expect tab.texts(css(".reading")) == ["61 mm, E6, Re", "8 links", "15 of 23"]
  expect tab.attribute("Bell", "aria-pressed") == "true" and tally(tab) == (1, 1)
  expect tab.texts(css(".struck")) == ["E6 61 mm bell", "Striker steel"]
  expect hung_pieces(tab) == garland and drawn_chains(tab) == chains and tab.is_disabled("Undo")

  tab.point_at(picture(), hook_x(0), 720.0)
  tab.pointer_down()
  tab.pointer_up()
  expect hung_pieces(tab)[1..22] == garland[1..22]
  for hook in ["0", "22"] {
    tab.type("Hook", hook)
    expect tab.is_visible("Holds a 61 mm bell, E6, on 8 links")
  }
}

test "the main button picks up too, and leaves a link's fringe unsaved" {
  tab = open_decorate(address: "/?fringe=da3{"---".repeat(22)}")
  tab.click("Pick up")
  tab.press("h")
  tab.type("Hook", "0")
  expect tab.count(css(".ghost-hook")) == 1 and tab.is_disabled("Hear it")
  tab.click("Pick up from hook 1")
  wait(1s)
  expect tab.texts(css(".reading")) == ["36 mm, C7", "3 links", "1 of 23"] and tally(tab) == (1, 1)
  expect tab.is_visible("Hang on hook 1") and tab.stored(:local, "fringe") is none
}

test "Pick up does nothing on a bare hook, even if it's dragged on to a full one" {
  tab = open_decorate(address: "/?fringe=da3{"---".repeat(22)}")
  tab.click("Pick up")
  tab.click("Pick up from hook 12")
  tab.point_at(picture(), hook_x(1), 720.0)
  tab.pointer_down()
  tab.point_at(picture(), hook_x(0), 720.0)
  tab.pointer_up()
  wait(1s)
  expect size_in_hand(tab) == "Nothing in hand" and tab.is_visible("Pick up from hook 1")
  expect hung_pieces(tab) == ["36 mm disk"] and tally(tab) == (0, 0)
}

test "a finger that was hanging changes nothing more once another has chosen Pick up" {
  tab = open_decorate()
  tab.finger_down(picture(), hook_x(0), 720.0, finger: 1)
  pieces = hung_pieces(tab)
  tab.press_in("Pick up", "enter")
  tab.finger_move(picture(), hook_x(3), 720.0, finger: 1)
  tab.finger_down(picture(), 0.0, 720.0, finger: 2)
  tab.finger_move(picture(), hook_x(6), 720.0, finger: 1)
  tab.finger_move(picture(), hook_x(16), 720.0, finger: 2)
  expect hung_pieces(tab) == pieces and size_in_hand(tab) == "61 mm, E6, Re"
}

test "the hook that was clicked is still the chosen one when the mouse gets to Flick" {
  tab = open_decorate()
  start_sound(tab)
  tab.click("Pick up")
  tab.point_at(picture(), hook_x(6), 720.0)
  tab.pointer_down()
  tab.pointer_up()
  for x in [-100.0, 40.0, 180.0] { tab.point_at(picture(), x, 680.0) }
  tab.hover("Flick")
  expect chosen_hook(tab) == "7 of 23" and tab.is_visible("Holds a 56 mm leaf, D6, on 5 links")
  tab.click("Flick")
  wait(100ms)
  expect place_of_pendant(tab, 6).0 > hook_x(6) + 3.0
    and place_of_pendant(tab, 16).0.is_near(hook_x(16), 0.5)

  tab.point_at(picture(), hook_x(19), 720.0)
  expect chosen_hook(tab) == "20 of 23"
  tab.point_at(picture(), hook_x(19), 500.0)
  expect chosen_hook(tab) == "7 of 23"
}

type Exit = truck | side | panel

type Pointing =
  | pass_under(Hook)
  | leave_by(Exit)
  | drag(from: Hook, to: Hook)
  | drag_finger(from: Hook, to: Hook)
  | slide(Hook)
  | reopen

// A page is slow to open, so one long session takes the place of many generated ones.
fn random_pointings(count: Int) -> List<Pointing> {
  var dice = random.new(4), steps = List<Pointing>()
  for _ in 0..count {
    (one, other) = (dice.below(23), dice.below(23))
    steps.push(match dice.below(10) {
      0..=2 => :pass_under(one)
      3..=5 => :leave_by(Exit.all[dice.below(3)])
      6 => :drag(one, other)
      7 => :drag_finger(one, other)
      8 => :slide(one)
      else => :reopen
    })
  }

  steps
}

test "the chosen hook is the one that the mouse is under, or else the last that was meant" {
  set_time_limit(240s)
  tab = open_decorate(address: "/?fringe={"---".repeat(23)}")
  tab.click(each("Pick up", "Remove"))
  var meant = 11
  for step in random_pointings(150) {
    match step {
      :pass_under(hook) => tab.point_at(picture(), hook_x(hook), 720.0)
      :leave_by(:truck) => tab.point_at(picture(), 0.0, 500.0)
      :leave_by(:side) => tab.point_at(picture(), 470.0, 720.0)
      :leave_by(:panel) => tab.hover("Hook")
      :drag(from, to) => {
        tab.point_at(picture(), hook_x(from), 720.0)
        tab.pointer_down()
        tab.point_at(picture(), hook_x(to), 720.0)
        tab.pointer_up()
        meant = to
      }
      :drag_finger(from, to) => {
        tab.finger_down(picture(), hook_x(from), 720.0)
        tab.finger_move(picture(), hook_x(to), 720.0)
        tab.finger_up()
        meant = to
      }
      :slide(hook) => {
        tab.hover("Hook")
        tab.type("Hook", "{hook}")
        meant = hook
      }
      :reopen => for panel in ["Play", "Decorate"] { tab.click(panel) }
    }

    chosen = if step is :pass_under(hook) { hook } else { meant }
    expect chosen_hook(tab) == "{chosen + 1} of 23"
  }
}

const one_bell = "bs8{"---".repeat(22)}"

test "the fringe is still there after a reload, hanging silent" {
  tab = open_bare()
  tab.click("Hang on hook 12")
  tab.click("Peepal leaves")
  tab.click("Undo")
  tab.reload()
  wait(1s)
  expect hung_pieces(tab) == ["52 mm leaf"] and tally(tab) == (0, 0)
}

test "a copied link gives a friend the same fringe" {
  tab = open_page()
  tab.click("Decorate")
  tab.click("Rising moons")
  tab.click("Copy link")
  expect tab.is_visible("Copied. Whoever opens the link gets this fringe.")
  (_, query) = (tab.copied() else "").cut('?')
  moons = hung_pieces(tab)
  friend = open_tab("/?{query else ""}", browser: "friend")
  expect hung_pieces(friend) == moons and moons[0] == "59 mm disk"
}

test "opening a link doesn't lose the visitor's own fringe" {
  tab = open_bare()
  tab.click("Hang on hook 12")
  tab.visit("/?fringe={one_bell}")
  expect hung_pieces(tab) == ["61 mm bell"]
  tab.visit("/")
  expect hung_pieces(tab) == ["52 mm leaf"]

  tab.visit("/?fringe={one_bell}")
  tab.click("Decorate")
  tab.click("Undo")
  expect hung_pieces(tab) == ["52 mm leaf"] and tab.address() == "/"
}

test "a change to a link's fringe outlasts a reload" {
  tab = open_page(address: "/?fringe={one_bell}")
  tab.click("Decorate")
  tab.click("Hang on hook 12")
  tab.reload()
  expect hung_pieces(tab) == ["61 mm bell", "52 mm leaf"]
}

// Every fringe that the visitor has: the one that shows, and those that a button brings back.
fn fringes_in_reach(tab: BrowserTab) -> List<List<Text>> {
  tab.visit("/")
  tab.click("Decorate")
  var fringes: List<List<Text>> = [hung_pieces(tab)]
  for number in 1..=tab.count(css(".set-aside button")) {
    tab.click("Your fringe {number}")
    fringes.push(hung_pieces(tab))
  }

  fringes
}

type Change = piece | pattern | removal | undo_and_redo | with_no_room | in_two_tabs

test "however links' fringes are changed, none that the visitor had made is lost" {
  set_time_limit(240s)
  change = each(Change.all)
  tab = open_bare()
  tab.click("Hang on hook 12")
  var made = List<List<Text>>()
  for link in [one_bell, "da3{"---".repeat(22)}"] {
    made.push(hung_pieces(tab))
    tab.visit("/?fringe={link}")
    tab.click("Decorate")
    tab.set_storage_full(change == :with_no_room)
    match change {
      :piece | :with_no_room | :in_two_tabs => tab.click("Hang on hook 12")
      :pattern => tab.click("Anklet bells")
      :removal => tab.click("Remove all")
      :undo_and_redo => for button in ["Undo", "Redo"] { tab.click(button) }
    }

    tab.set_storage_full(false)
    if change == :in_two_tabs { tab.store(:local, "fringe", "\"{link[..66]}la3\"") }

    // They come back another day, and make something of the link's fringe if it was saved.
    tab.visit("/")
    tab.click("Decorate")
    tab.click("Disk")
    if change != :with_no_room { tab.click("Hang on hook 12") }
  }

  in_reach = fringes_in_reach(tab)
  expect made.all(fringe => in_reach.has(fringe))
}

test "a fringe is set aside once, and not if it's ready-made or the link is only looked at" {
  tab = open_page(address: "/?fringe={one_bell}")
  tab.click("Decorate")
  tab.click("Hang on hook 12")
  expect tab.count(css(".set-aside button")) == 0
  for count in [0, 1] {
    tab.visit("/?fringe={one_bell}")
    tab.click("Decorate")
    expect tab.count(css(".set-aside button")) == count
    tab.click("Undo")
    expect tab.count(css(".set-aside button")) == 1
  }
}

test "a damaged link or a damaged save gives the usual fringe" {
  tab = open_blank_tab()
  tab.store(:local, "fringe", each("\"bs8\"", "\{"))
  tab.visit("/?fringe=nonsense")
  expect hung_pieces(tab).size == 23
}

test "another tab's change is followed, and can't be undone from here" {
  tab = open_bare()
  tab.store(:local, "fringe", "\"{one_bell}\"")
  expect hung_pieces(tab) == ["61 mm bell"] and tab.is_disabled("Undo")
}

fn save_elsewhere(tab: BrowserTab, design: Design) {
  tab.store(:local, "fringe", "\"{design_code.write(design)}\"")
}

test "another tab's bells appear in silence, and a fringe that's then chosen here swings" {
  set_time_limit(120s)
  tab = open_page()
  tab.click("Decorate")
  save_elsewhere(tab, Pattern.anklet.design())
  expect hung_pieces(tab).count(name => name.ends_with("bell")) == 23
  places = pendant_places(tab)
  wait(10s)
  expect tally(tab) == (0, 0) and pendant_places(tab) == places

  tab.click("Garland")
  wait(2s)
  expect tally(tab).1 > 10
}

test "chains that were held aside by those that another tab takes down hang straight, in silence" {
  set_time_limit(240s)
  var design = Pattern.anklet.design()
  tab = open_page()
  save_elsewhere(tab, design)
  tab.click("Brush the fringe")
  let_settle(tab)
  counts = tally(tab)
  expect hooks_held_aside(tab).size >= 2

  for hook in 1..23 by 2 { design.hang(hook, none, false) }
  save_elsewhere(tab, design)
  wait(1s)
  for i, (x, _) in pendant_places(tab) { expect x.is_near(hook_x(2 * i), 3.0) }
  expect tab.is_visible("No tangles") and tally(tab) == counts
}

type Past = untouched | tangled | parked_in_a_rut | changed_here | undone_here

test "however the fringe came to be still, nothing that another tab saves moves it or rings it" {
  set_time_limit(240s)
  tab = open_page()
  past = each(Past.all)
  match past {
    :untouched => {}
    :tangled => brush_roughly(tab)
    :parked_in_a_rut => {
      tab.point_at(picture(), 0.0, 400.0)
      tab.pointer_down()
      tab.point_at(picture(), 139.2, 400.0)
      tab.pointer_up()
    }
    :changed_here | :undone_here => {
      tab.click("Decorate")
      tab.click("Rising moons")
      if past == :undone_here { tab.click("Undo") }
    }
  }

  wait(20s)
  counts = tally(tab)
  var gappy = Pattern.garland.design()
  for hook in 0..23 by 2 { gappy.hang(hook, none, false) }
  designs = [gappy, Design.bare()] + Pattern.all.map(it => it.design())
  saves = designs.map(it => some("\"{design_code.write(it)}\"")) + [some("\{"), none]
  for save in saves {
    tab.store(:local, "fringe", save)
    chains = drawn_chains(tab)
    wait(1s)
    expect tally(tab) == counts and drawn_chains(tab) == chains
  }
}

test "a moving fringe goes on moving, though another tab changes every piece" {
  set_time_limit(120s)
  tab = open_page()
  tab.click(each("Press the springs", "Brush the fringe", "Drive over the ruts"))
  wait(1800ms)
  save_elsewhere(tab, Pattern.anklet.design())
  (before, _) = tally(tab)
  wait(1s)
  expect hung_pieces(tab).count(name => name.ends_with("bell")) == 23
  expect tally(tab).0 > before + 10
}
