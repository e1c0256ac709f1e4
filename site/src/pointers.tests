import random
import test_tabs { BrowserTab, css, wait }
import ./rules/design { Hook }
import ./rules/playing { hook_x }
import ./visiting {
  drawn_chains, hung_hooks, hung_pieces, open_bare, open_decorate, open_page, picture,
  place_of_pendant, size_in_hand, start_sound, tally,
}

with test_tabs

fn chosen_hook(tab: BrowserTab) -> Text { tab.texts(css(".reading"))[2] }

test "the right button presses nothing, brushes nothing and hangs nothing" {
  tab = open_page()
  start_sound(tab)
  (garland, chains) = (hung_pieces(tab), drawn_chains(tab))
  for (panel, y) in [("Play", 400.0), ("Play", 758.0), ("Decorate", 720.0)] {
    tab.click(panel)
    tab.point_at(picture(), hook_x(11), y)
    tab.right_click(picture())
    wait(300ms)
    expect drawn_chains(tab) == chains and hung_pieces(tab) == garland
  }

  expect tab.is_visible("0 collisions, 0 sounded") and tab.is_disabled("Undo")
}

test "a touch that's interrupted lets go of the truck" {
  set_time_limit(120s)
  tab = open_page()
  start_sound(tab)
  tab.finger_down(picture(), 0.0, 400.0)
  wait(1s)
  expect place_of_pendant(tab, 11).1 > 775.0
  tab.cancel_touch()
  wait(6s)
  expect place_of_pendant(tab, 11).1.is_near(758.0, 1.5)
}

test "a quick drag fills every hook that it passes, and is one step to undo" {
  tab = open_bare()
  tab.click("Both sides")
  tab.point_at(picture(), hook_x(0), 700.0)
  tab.pointer_down()
  tab.point_at(picture(), -250.0, 300.0)
  tab.pointer_up()
  expect hung_hooks(tab) == [0, 1, 2, 3, 4]

  // Moving without the button only moves the mark.
  tab.point_at(picture(), 100.0, 700.0)
  expect hung_pieces(tab).size == 5 and tab.attribute(css(".ghost-hook"), "data-hook") == "15"
  tab.click("Undo")
  expect hung_pieces(tab).is_empty()
  tab.press("ctrl+shift+z")
  expect hung_pieces(tab).size == 5 and tab.is_disabled("Redo")
}

test "while decorating the truck can still be pressed, and while playing nothing is hung" {
  tab = open_bare()
  tab.point_at(picture(), 0.0, 400.0)
  tab.pointer_down()
  tab.point_at(picture(), 50.0, 750.0)
  tab.pointer_up()
  tab.click("Play")
  tab.point_at(picture(), 0.0, 750.0)
  tab.pointer_down()
  tab.pointer_up()
  expect hung_pieces(tab).is_empty() and tab.count(css(".ghost-hook")) == 0
}

test "an interrupted touch keeps what it hung, and hangs no more" {
  tab = open_bare()
  tab.click("Both sides")
  tab.finger_down(picture(), hook_x(0), 700.0)
  tab.finger_move(picture(), hook_x(1), 700.0)
  tab.cancel_touch()
  tab.point_at(picture(), 200.0, 700.0)
  expect hung_hooks(tab) == [0, 1]
}

test "two fingers far apart don't fill the hooks between them" {
  tab = open_bare()
  tab.click("Both sides")
  tab.finger_down(picture(), hook_x(0), 700.0, finger: 1)
  tab.finger_down(picture(), hook_x(22), 700.0, finger: 2)
  tab.finger_move(picture(), -390.0, 720.0, finger: 1)
  tab.finger_move(picture(), hook_x(21), 700.0, finger: 2)
  expect hung_hooks(tab) == [0, 21, 22]
}

test "a drag with Pick up copies the first hook's piece, strikes it once, and hangs nothing" {
  tab = open_decorate()
  (garland, chains) = (hung_pieces(tab), drawn_chains(tab))
  tab.click("Pick up")
  tab.point_at(picture(), 0.0, 720.0)
  tab.pointer_down()
  for hook in [12, 14] { tab.point_at(picture(), hook_x(hook), 720.0) }
  tab.pointer_up()
  wait(1s)
  expect tab.texts(css(".reading")) == ["61 mm, E6, Re", "8 links", "15 of 23"]
  expect tab.attribute("Bell", "aria-pressed") == "true" and tally(tab) == (1, 1)
  expect tab.texts(css(".struck")) == ["E6 61 mm bell", "Striker steel"]
  expect hung_pieces(tab) == garland and drawn_chains(tab) == chains and tab.is_disabled("Undo")

  tab.point_at(picture(), hook_x(0), 720.0)
  tab.pointer_down()
  tab.pointer_up()
  expect hung_pieces(tab)[1..22] == garland[1..22]
  for hook in ["0", "22"] {
    tab.type("Hook", hook)
    expect tab.is_visible("Holds a 61 mm bell, E6, on 8 links")
  }
}

test "Pick up does nothing on a bare hook, even if it's dragged on to a full one" {
  tab = open_decorate(address: "/?fringe=da3{"---".repeat(22)}")
  tab.click("Pick up")
  tab.click("Pick up from hook 12")
  tab.point_at(picture(), hook_x(1), 720.0)
  tab.pointer_down()
  tab.point_at(picture(), hook_x(0), 720.0)
  tab.pointer_up()
  wait(1s)
  expect size_in_hand(tab) == "Nothing in hand" and tab.is_visible("Pick up from hook 1")
  expect hung_pieces(tab) == ["36 mm disk"] and tally(tab) == (0, 0)
}

test "a finger that was hanging changes nothing more once another has chosen Pick up" {
  tab = open_decorate()
  tab.finger_down(picture(), hook_x(0), 720.0, finger: 1)
  pieces = hung_pieces(tab)
  tab.press_in("Pick up", "enter")
  tab.finger_move(picture(), hook_x(3), 720.0, finger: 1)
  tab.finger_down(picture(), 0.0, 720.0, finger: 2)
  tab.finger_move(picture(), hook_x(6), 720.0, finger: 1)
  tab.finger_move(picture(), hook_x(16), 720.0, finger: 2)
  expect hung_pieces(tab) == pieces and size_in_hand(tab) == "61 mm, E6, Re"
}

test "a finger that was hanging hangs no more once another has pressed Higher" {
  tab = open_decorate()
  tab.finger_down(picture(), hook_x(0), 720.0)
  before = hung_pieces(tab)
  tab.press_in("Higher", "enter")
  after = hung_pieces(tab)
  tab.finger_move(picture(), hook_x(3), 720.0)
  for hook, piece in before { expect after[hook] != piece }
  expect hung_pieces(tab) == after
  tab.press("ctrl+z")
  expect hung_pieces(tab) == before
}

type Interruption = undo | idle_redo | pattern | panel | other_tab | pick_up_button

test "whatever interrupts a drag, it hangs no more, and goes on choosing hooks" {
  set_time_limit(120s)
  tab = open_bare()
  tab.finger_down(picture(), hook_x(0), 720.0)
  match each(Interruption.all) {
    :undo => tab.press("ctrl+z")
    :idle_redo => tab.press("ctrl+shift+z")
    :pattern => tab.press_in("Anklet bells", "enter")
    :panel => for panel in ["Play", "Decorate"] { tab.press_in(panel, "enter") }
    :other_tab => tab.store(:local, "fringe", none)
    :pick_up_button => for it in ["Pick up", "Pick up from hook 1"] { tab.press_in(it, "enter") }
  }

  pieces = hung_pieces(tab)
  tab.finger_move(picture(), hook_x(3), 720.0)
  expect hung_pieces(tab) == pieces and chosen_hook(tab) == "4 of 23"
}

test "a drag goes on through a change of piece, and a choice that changes nothing, as one step" {
  tab = open_bare()
  tab.click("Both sides")
  tab.finger_down(picture(), hook_x(0), 720.0)
  for control in ["Bhupali", "Disk"] { tab.press_in(control, "enter") }
  tab.finger_move(picture(), hook_x(1), 720.0)
  expect hung_pieces(tab) == ["52 mm disk", "52 mm disk"]
  tab.press("ctrl+z")
  expect hung_pieces(tab).is_empty()
}

test "while a finger is hanging, a mouse that passes under the hooks chooses none" {
  tab = open_bare()
  tab.finger_down(picture(), hook_x(0), 720.0)
  tab.point_at(picture(), hook_x(8), 720.0)
  expect chosen_hook(tab) == "1 of 23"
  tab.finger_up()
  tab.point_at(picture(), hook_x(9), 720.0)
  expect chosen_hook(tab) == "10 of 23"
}

test "the hook that was clicked is still the chosen one when the mouse gets to Flick" {
  tab = open_decorate()
  start_sound(tab)
  tab.click("Pick up")
  tab.point_at(picture(), hook_x(6), 720.0)
  tab.pointer_down()
  tab.pointer_up()
  for x in [-100.0, 40.0, 180.0] { tab.point_at(picture(), x, 680.0) }
  tab.hover("Flick")
  expect chosen_hook(tab) == "7 of 23" and tab.is_visible("Holds a 56 mm leaf, D6, on 5 links")
  tab.click("Flick")
  wait(100ms)
  expect place_of_pendant(tab, 6).0 > hook_x(6) + 3.0
    and place_of_pendant(tab, 16).0.is_near(hook_x(16), 0.5)

  tab.point_at(picture(), hook_x(19), 720.0)
  expect chosen_hook(tab) == "20 of 23"
  tab.point_at(picture(), hook_x(19), 500.0)
  expect chosen_hook(tab) == "7 of 23"
}

type Exit = truck | side | panel

type Pointing =
  | pass_under(Hook)
  | leave_by(Exit)
  | drag(from: Hook, to: Hook)
  | drag_finger(from: Hook, to: Hook)
  | slide(Hook)
  | reopen

// A page is slow to open, so one long session takes the place of many generated ones.
fn random_pointings(count: Int) -> List<Pointing> {
  var dice = random.new(4), steps = List<Pointing>()
  for _ in 0..count {
    (one, other) = (dice.below(23), dice.below(23))
    steps.push(match dice.below(10) {
      0..=2 => :pass_under(one)
      3..=5 => :leave_by(Exit.all[dice.below(3)])
      6 => :drag(one, other)
      7 => :drag_finger(one, other)
      8 => :slide(one)
      else => :reopen
    })
  }

  steps
}

test "the chosen hook is the one that the mouse is under, or else the last that was meant" {
  set_time_limit(240s)
  tab = open_decorate(address: "/?fringe={"---".repeat(23)}")
  tab.click(each("Pick up", "Remove"))
  var meant = 11
  for step in random_pointings(150) {
    match step {
      :pass_under(hook) => tab.point_at(picture(), hook_x(hook), 720.0)
      :leave_by(:truck) => tab.point_at(picture(), 0.0, 500.0)
      :leave_by(:side) => tab.point_at(picture(), 470.0, 720.0)
      :leave_by(:panel) => tab.hover("Hook")
      :drag(from, to) => {
        tab.point_at(picture(), hook_x(from), 720.0)
        tab.pointer_down()
        tab.point_at(picture(), hook_x(to), 720.0)
        tab.pointer_up()
        meant = to
      }
      :drag_finger(from, to) => {
        tab.finger_down(picture(), hook_x(from), 720.0)
        tab.finger_move(picture(), hook_x(to), 720.0)
        tab.finger_up()
        meant = to
      }
      :slide(hook) => {
        tab.hover("Hook")
        tab.type("Hook", "{hook}")
        meant = hook
      }
      :reopen => for panel in ["Play", "Decorate"] { tab.click(panel) }
    }

    chosen = if step is :pass_under(hook) { hook } else { meant }
    expect chosen_hook(tab) == "{chosen + 1} of 23"
  }
}
