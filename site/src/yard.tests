import test_tabs { BrowserTab, becomes_true, css, wait }
import ./rules/playing { hook_x }
import ./visiting {
  drawn_chains, open_decorate, pendant_places, place_of_pendant, size_in_hand, start_sound, tally,
}

with test_tabs

fn drawn_striker(tab: BrowserTab) -> Text {
  tab.attribute(css(".striker"), "transform") else panic("no striker")
}

// The counts, once whatever was just done has had time to be sounded.
fn settled_tally(tab: BrowserTab) -> (Int, Int) {
  wait(1s)
  tally(tab)
}

test "Hear it is one collision, which is counted, dotted and shown, and stirs nothing" {
  tab = open_decorate()
  chains = drawn_chains(tab)
  expect tab.is_visible("0 collisions, 0 sounded")
  tab.click("Hear it")
  wait(2s)
  expect tab.is_visible("1 collision, 1 sounded") and drawn_chains(tab) == chains
  expect tab.texts(css(".struck")) == ["E6 52 mm leaf", "Striker steel"]

  // E6 is four semitones above C6, which is at 80, and an octave is 32 high.
  expect tab.count(css(".ribbon circle")) == 1
    and tab.attribute(css(".ribbon circle"), "cy") == "69"

  // A second strike's dot doesn't hide the first's.
  tab.press("h")
  expect settled_tally(tab) == (2, 2)
  expect tab.attribute(css(".ribbon circle:nth-of-type(1)"), "cx")
    != tab.attribute(css(".ribbon circle:nth-of-type(2)"), "cx")
  tab.click("Play")
  expect tab.is_visible("Press the truck, drag it sideways, or brush the chains")
}

test "the striker is seen to touch the piece and swing back, and not again when the panel reopens" {
  tab = open_decorate()
  start_sound(tab)
  at_rest = drawn_striker(tab)
  tab.click("Hear it")
  expect drawn_striker(tab).ends_with("rotate(0.0)") and at_rest.ends_with("rotate(30.0)")
  wait(1s)
  expect drawn_striker(tab) == at_rest
  for panel in ["Play", "Decorate"] { tab.click(panel) }
  expect drawn_striker(tab) == at_rest and settled_tally(tab) == (1, 1)
}

test "each move of Size strikes the new size, and its end and a change of raag strike nothing" {
  tab = open_decorate()
  start_sound(tab)
  for _ in 0..3 { tab.press_in("Size", "right") }
  expect settled_tally(tab) == (2, 2) and tab.texts(css(".struck"))[0] == "B5 61 mm leaf"
  tab.click("Free")
  expect settled_tally(tab) == (2, 2)
  tab.press_in("Size", "left")
  expect settled_tally(tab) == (3, 3) and tab.texts(css(".struck"))[0] == "C6 59 mm leaf"
  tab.press_in("Size", "h")
  expect settled_tally(tab) == (4, 4)
}

test "choosing a shape strikes it, even if it's the one that was in hand" {
  tab = open_decorate()
  for i, (shape, name) in [
    ("Disk", "B5 52 mm disk"), ("Bell", "A6 52 mm bell"), ("Bell", "A6 52 mm bell"),
  ] {
    tab.click(shape)
    expect settled_tally(tab) == (i + 1, i + 1) and tab.texts(css(".struck"))[0] == name
  }
}

test "nothing else strikes, and nor does H with an empty hand, outside Decorate or held down" {
  tab = open_decorate(address: "/?fringe={"---".repeat(23)}")
  tab.type("Chain", "4")
  tab.type("Hook", "3")
  for control in ["Both sides", "Hang on hook 4", "Tilang", "Undo", "Redo", "Remove all", "Play"] {
    tab.click(control)
  }

  tab.key_down("h")
  tab.click("Decorate")
  tab.key_repeat("h")
  tab.key_up("h")
  tab.click("Remove")
  tab.press("h")
  expect settled_tally(tab) == (0, 0) and tab.is_disabled("Hear it")
}

test "another tab's strikes and raag neither sound here nor move the striker" {
  tab = open_decorate()
  start_sound(tab)
  other = open_decorate()
  for control in ["Bell", "Hear it", "Rising moons"] { other.click(control) }
  other.close()
  for _ in 0..4 {
    expect drawn_striker(tab).ends_with("rotate(30.0)") and tally(tab) == (0, 0)
    wait(200ms)
  }

  expect size_in_hand(tab) == "51 mm, F6, komal Ga"
}

test "the middle bell is flicked to the right, in plain view, and hits the leaf on hook 13" {
  set_time_limit(120s)

  // On the whole of Garland, the leaf goes on to hit its other neighbor within the same frame.
  tab = open_decorate(address: "/?fringe={"---".repeat(10)}ln8bs8ln8{"---".repeat(10)}")
  expect tab.count(css(".ghost-hook .pendant")) == 1
  if each(false, true) { tab.click("Flick") } else { tab.press("f") }
  expect becomes_true(1s, () => tab.count(css(".struck")) == 2)
  expect tab.texts(css(".struck")) == ["E6 61 mm bell", "E6 52 mm leaf"]
  expect place_of_pendant(tab, 1).0 > 0.0 and place_of_pendant(tab, 2).0 > hook_x(12)
  expect place_of_pendant(tab, 0).0 == hook_x(10) and tab.count(css(".ghost-hook .pendant")) == 0
  wait(16s)
  (recorded, sounded) = tally(tab)
  expect recorded == sounded > 0 and tab.count(css(".ghost-hook .pendant")) == 1
  expect tab.stored(:local, "fringe") is none
}

test "only the chosen hook is flicked, though both sides are on" {
  tab = open_decorate(address: "/?fringe=ln7{"---".repeat(21)}ln7")
  tab.type("Hook", "22")
  tab.click("Flick")
  wait(300ms)
  places = pendant_places(tab)
  expect places[0].0 == hook_x(0) and places[1].0 < 380.0
}

test "F does nothing on a bare hook, or outside Decorate" {
  tab = open_decorate(address: "/?fringe=ln7{"---".repeat(22)}")
  chains = drawn_chains(tab)
  expect tab.is_disabled("Flick")
  tab.press("f")
  tab.type("Hook", "0")
  tab.click("Play")
  tab.press("f")
  wait(1s)
  expect drawn_chains(tab) == chains
}
