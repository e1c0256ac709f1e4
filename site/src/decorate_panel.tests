import test_tabs { BrowserTab, css, wait }
import ./rules/playing { hook_x }
import ./visiting {
  changes_from, chosen_raag, drawn_chains, hung_pieces, old_garland, open_decorate, open_on_phone,
  pendant_places, size_in_hand, tally,
}

with test_tabs

test "Size stops only at the raag's notes, and names them, and Free has every size" {
  tab = open_decorate()
  expect chosen_raag(tab) == "Bhupali" and size_in_hand(tab) == "52 mm, E6, Re"
  for reading in ["56 mm, D6, Sa", "61 mm, B5, Dha", "61 mm, B5, Dha"] {
    tab.press_in("Size", "right")
    expect size_in_hand(tab) == reading and tab.attribute("Size", "aria-valuetext") == reading
  }

  tab.click("Free")
  expect size_in_hand(tab) == "61 mm, B5" and tab.attribute("Size", "max") == "18"
  tab.press_in("Size", "left")
  expect size_in_hand(tab) == "59 mm, C6"
}

test "a shape that's chosen comes in the nearest size in the raag, even after Remove" {
  tab = open_decorate()
  tab.click("Disk")
  expect size_in_hand(tab) == "52 mm, B5, Dha"
  tab.click("Remove")
  tab.click("Malkauns")
  tab.click("Disk")
  expect size_in_hand(tab) == "54 mm, A♯5, komal Dha"
}

test "Durga changes four of Garland's hooks, in one step to undo" {
  tab = open_decorate()
  garland = hung_pieces(tab)
  four: List<Text> = ["5: 48 mm leaf", "6: 59 mm disk", "18: 59 mm disk", "19: 48 mm leaf"]
  for _ in 0..2 { tab.click("Durga") }
  expect changes_from(garland, tab) == four and chosen_raag(tab) == "Durga"
  tab.click("Undo")
  expect hung_pieces(tab) == garland and chosen_raag(tab) == "Bhupali" and tab.is_disabled("Undo")
  tab.click("Redo")
  expect changes_from(garland, tab) == four and chosen_raag(tab) == "Durga"
}

test "only the pendants that a raag changes are swung" {
  tab = open_decorate(address: "/?fringe=ll7------ln7------ds6{"---".repeat(16)}")
  tab.click("Durga")
  wait(250ms)
  places = pendant_places(tab).map(place => place.0)
  expect (places[0] - hook_x(0)).abs() > 3.0 and (places[2] - hook_x(6)).abs() > 3.0
  expect places[1] == hook_x(3)
}

test "Free changes no piece and moves nothing, and is one step to undo" {
  tab = open_decorate()
  (garland, chains) = (hung_pieces(tab), drawn_chains(tab))
  tab.click("Free")
  wait(1s)
  expect hung_pieces(tab) == garland and drawn_chains(tab) == chains and tally(tab) == (0, 0)
  tab.click("Undo")
  expect chosen_raag(tab) == "Bhupali" and tab.is_disabled("Undo")
}

test "a ready-made fringe brings its raag, and Remove all keeps it" {
  (pattern, raag, reading) = each(
    ("Peepal leaves", "Durga", "52 mm, E6, Re"),
    ("Anklet bells", "Tilang", "56 mm, D6, Sa"),
    ("Rising moons", "Malkauns", "51 mm, F6, komal Ga"),
  )
  tab = open_decorate()
  tab.click(pattern)
  expect chosen_raag(tab) == raag and size_in_hand(tab) == reading
  tab.click("Remove all")
  expect hung_pieces(tab).is_empty() and chosen_raag(tab) == raag and tab.is_disabled("Remove all")
}

test "the panel says what hangs on the chosen hook, whatever is in hand" {
  tab = open_decorate()
  expect tab.is_visible("Holds a 61 mm bell, E6, on 8 links")
  tab.type("Hook", "4")
  expect tab.is_visible("Holds a 49 mm leaf, F♯6, on 7 links")
  tab.click("Remove")
  tab.click("Durga")
  expect tab.is_visible("Holds a 48 mm leaf, G6, on 7 links")
  tab.click("Clear hook 5")
  expect tab.is_visible("This hook is bare")
}

const link_a = "/?fringe={old_garland}"
const one_higher = "lf5dm6lr7bm7lk7dr6lo5bk5lh6do7lm8br8lm8do7lh6bk5lo5dr6lk7bm7lr7dm6lf5"

fn copied_code(tab: BrowserTab) -> Text {
  tab.click("Copy link")
  (_, code) = (tab.copied() else "").cut('=')
  code else panic("the link has no fringe")
}

test "Higher makes every pendant a size smaller, leaves the hand alone, and rings the fringe" {
  set_time_limit(120s)
  tab = open_decorate(address: link_a)
  expect tab.is_disabled("Lower")
  tab.click("Higher")
  expect tab.is_visible("Holds a 59 mm bell, F6, on 8 links")
  tab.type("Hook", "0")
  expect tab.is_visible("Holds a 42 mm leaf, C7, on 5 links")
  expect copied_code(tab) == one_higher and size_in_hand(tab) == "52 mm, E6"

  wait(16s)
  ((recorded, sounded), chains) = (tally(tab), drawn_chains(tab))
  wait(1s)
  expect recorded > 10 and sounded == recorded and drawn_chains(tab) == chains
}

test "Lower takes back Higher, and each is one step to undo" {
  tab = open_decorate(address: link_a)
  for button in ["Higher", "Lower"] { tab.click(button) }
  expect copied_code(tab) == old_garland and tab.is_disabled("Lower")
  for code in [one_higher, old_garland] {
    tab.click("Undo")
    expect copied_code(tab) == code
  }
}

test "Higher stops when one pendant is the smallest, and the fringe outlasts a reload, in silence" {
  tab = open_decorate(address: link_a)
  for _ in 0..6 { tab.click("Higher") }
  expect tab.is_visible("Holds a 51 mm bell, A♯6, on 8 links")
  for hook in ["0", "22"] {
    tab.type("Hook", hook)
    expect tab.is_visible("Holds a 36 mm leaf, F7, on 5 links")
  }

  expect tab.is_disabled("Higher") and not tab.is_disabled("Lower")
  pieces = hung_pieces(tab)
  tab.reload()
  wait(2s)
  expect hung_pieces(tab) == pieces and tally(tab) == (0, 0)
}

test "Higher and Lower leave the chain in hand as it was set" {
  tab = open_decorate()
  tab.type("Chain", "4")
  for button in ["Higher", "Lower"] {
    tab.click(button)
    expect tab.texts(css(".reading"))[..2] == ["52 mm, E6, Re", "4 links"]
  }

  tab.click("Hang on hook 12")
  expect tab.is_visible("Holds a 52 mm leaf, E6, on 4 links")
}

test "a bare bumper goes neither higher nor lower, and a lone leaf is lowered in silence" {
  tab = open_decorate(address: link_a)
  tab.click("Remove all")
  expect tab.is_disabled("Higher") and tab.is_disabled("Lower")
  for (button, leaf) in [
    ("Hang on hook 12", "52 mm leaf, E6"),
    ("Lower", "54 mm leaf, D♯6"),
    ("Undo", "52 mm leaf, E6"),
    ("Redo", "54 mm leaf, D♯6"),
  ] {
    tab.click(button)
    wait(2s)
    expect tab.is_visible("Holds a {leaf}, on 7 links") and hung_pieces(tab).size == 1
    expect tab.is_visible("0 collisions, 0 sounded") and size_in_hand(tab) == "52 mm, E6"
  }
}

test "the tool, Both sides and the chosen hook make no difference to Higher, and stay as they are" {
  tool = each("Remove", "Pick up")
  tab = open_decorate(address: link_a)
  tab.type("Hook", "3")
  for control in [tool, "Both sides", "Higher"] { tab.click(control) }
  expect copied_code(tab) == one_higher and tab.attribute(tool, "aria-pressed") == "true"
  expect not tab.is_checked("Both sides") and tab.value("Hook") == "3"
}

test "another tab follows Higher without a swing or a sound" {
  set_time_limit(120s)
  other = open_decorate()
  tab = open_decorate(address: link_a)
  tab.click("Higher")
  chains = drawn_chains(other)
  wait(2s)
  expect hung_pieces(other) == hung_pieces(tab) and copied_code(other) == one_higher
  expect tally(tab).0 > 0 and tally(other) == (0, 0) and drawn_chains(other) == chains
}

test "in a raag, Higher and Lower go by its notes, and the raag and the hand stay" {
  tab = open_decorate()
  garland = copied_code(tab)
  for bell in ["57 mm bell, F♯6", "52 mm bell, A6"] {
    tab.click("Higher")
    expect tab.is_visible("Holds a {bell}, on 8 links")
    expect chosen_raag(tab) == "Bhupali" and size_in_hand(tab) == "52 mm, E6, Re"
  }

  // There's one smaller leaf, but it isn't in Bhupali.
  expect hung_pieces(tab)[0] == "37 mm leaf" and tab.is_disabled("Higher")
  for _ in 0..2 { tab.click("Lower") }
  expect copied_code(tab) == garland and tab.attribute("Garland", "aria-pressed") == "true"
}

test "Higher and Lower work by keyboard and by touch" {
  tab = open_on_phone()
  tab.tap("Decorate")
  garland = hung_pieces(tab)
  tab.tap("Higher")
  expect changes_from(garland, tab).size == 23
  tab.press_in("Lower", "enter")
  expect hung_pieces(tab) == garland
  tab.press_in("Higher", "space")
  expect changes_from(garland, tab).size == 23
  tab.tap("Lower")
  expect hung_pieces(tab) == garland
}

test "once the keyboard has run Higher out, Tab goes on to Lower" {
  tab = open_decorate()
  tab.focus("Higher")
  for _ in 0..3 { tab.press("enter") }
  wait(100ms)
  expect tab.is_disabled("Higher") and hung_pieces(tab)[0] == "37 mm leaf"
  tab.press("tab")
  expect tab.is_focused("Lower")
}
