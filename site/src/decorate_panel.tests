import test_tabs { BrowserTab, css, open_tab, wait }
import ./visiting {
  chosen_raag, drawn_chains, hung_pieces, open_decorate, pendant_places, size_in_hand, tally,
}

with test_tabs

const old_garland = "lg5dn6ls7bn7ll7ds6lp5bl5li6dp7ln8bs8ln8dp7li6bl5lp5ds6ll7bn7ls7dn6lg5"

// The hooks of a full fringe that no longer have these pieces, counted from 1, and what they have.
fn changes_from(before: [Text], tab: BrowserTab) -> List<Text> {
  now = hung_pieces(tab)
  List.filled_by(23, i => i).filter(i => now[i] != before[i]).map(i => "{i + 1}: {now[i]}")
}

test "Size stops only at the raag's notes, and names them, and Free has every size" {
  tab = open_decorate()
  expect chosen_raag(tab) == "Bhupali" and size_in_hand(tab) == "52 mm, E6, Re"
  for reading in ["56 mm, D6, Sa", "61 mm, B5, Dha", "61 mm, B5, Dha"] {
    tab.press_in("Size", "right")
    expect size_in_hand(tab) == reading and tab.attribute("Size", "aria-valuetext") == reading
  }

  tab.click("Free")
  expect size_in_hand(tab) == "61 mm, B5" and tab.attribute("Size", "max") == "18"
  tab.press_in("Size", "left")
  expect size_in_hand(tab) == "59 mm, C6"
}

test "a shape that's chosen comes in the nearest size in the raag, even after Remove" {
  tab = open_decorate()
  tab.click("Disk")
  expect size_in_hand(tab) == "52 mm, B5, Dha"
  tab.click("Remove")
  tab.click("Malkauns")
  tab.click("Disk")
  expect size_in_hand(tab) == "54 mm, A♯5, komal Dha"
}

test "Durga changes four of Garland's hooks, in one step to undo" {
  tab = open_decorate()
  garland = hung_pieces(tab)
  four: List<Text> = ["5: 48 mm leaf", "6: 59 mm disk", "18: 59 mm disk", "19: 48 mm leaf"]
  for _ in 0..2 { tab.click("Durga") }
  expect changes_from(garland, tab) == four and chosen_raag(tab) == "Durga"
  tab.click("Undo")
  expect hung_pieces(tab) == garland and chosen_raag(tab) == "Bhupali" and tab.is_disabled("Undo")
  tab.click("Redo")
  expect changes_from(garland, tab) == four and chosen_raag(tab) == "Durga"
}

test "only the pendants that a raag changes are swung" {
  tab = open_decorate(address: "/?fringe=ll7------ln7------ds6{"---".repeat(16)}")
  tab.click("Durga")
  wait(250ms)
  places = pendant_places(tab).map(place => place.0)
  expect (places[0] + 396.0).abs() > 3.0 and places[1] == -288.0 and (places[2] + 180.0).abs() > 3.0
}

test "Free changes no piece and moves nothing, and is one step to undo" {
  tab = open_decorate()
  (garland, chains) = (hung_pieces(tab), drawn_chains(tab))
  tab.click("Free")
  wait(1s)
  expect hung_pieces(tab) == garland and drawn_chains(tab) == chains and tally(tab) == (0, 0)
  tab.click("Undo")
  expect chosen_raag(tab) == "Bhupali" and tab.is_disabled("Undo")
}

test "Tilang changes eleven hooks and the hand, and outlasts a reload and a link, in silence" {
  tab = open_decorate()
  garland = hung_pieces(tab)
  tab.click("Tilang")
  changes = changes_from(garland, tab)
  expect changes.size == 11 and size_in_hand(tab) == "56 mm, D6, Sa"
  expect changes[4..7] == ["11: 56 mm leaf", "12: 57 mm bell", "13: 56 mm leaf"]
  expect tab.count(css(`.patterns [aria-pressed="true"]`)) == 0

  tab.click("Copy link")
  (_, query) = (tab.copied() else "").cut('?')
  tab.reload()
  for it in [tab, open_tab("/?{query else ""}", browser: "friend")] {
    it.click("Decorate")
    wait(1s)
    expect changes_from(garland, it) == changes and chosen_raag(it) == "Tilang"
    expect size_in_hand(it) == "56 mm, D6, Sa" and tally(it) == (0, 0)
  }
}

test "a ready-made fringe brings its raag, and Remove all keeps it" {
  (pattern, raag, reading) = each(
    ("Peepal leaves", "Durga", "52 mm, E6, Re"),
    ("Anklet bells", "Tilang", "56 mm, D6, Sa"),
    ("Rising moons", "Malkauns", "51 mm, F6, komal Ga"),
  )
  tab = open_decorate()
  tab.click(pattern)
  expect chosen_raag(tab) == raag and size_in_hand(tab) == reading
  tab.click("Remove all")
  expect hung_pieces(tab).is_empty() and chosen_raag(tab) == raag and tab.is_disabled("Remove all")
}

test "Undo and Redo keep the piece in hand to the raag that they bring back" {
  tab = open_decorate()
  tab.click("Malkauns")
  expect size_in_hand(tab) == "51 mm, F6, komal Ga"
  tab.click("Undo")
  expect size_in_hand(tab) == "52 mm, E6, Re"
  tab.click("Redo")
  expect size_in_hand(tab) == "51 mm, F6, komal Ga"
}

test "a link or a save from before there were raags is Free, with every piece as it was" {
  tab = open_decorate()
  garland = hung_pieces(tab)
  tab.visit("/?fringe={old_garland}")
  tab.click("Decorate")
  expect hung_pieces(tab) == garland and chosen_raag(tab) == "Free"

  tab.store(:local, "fringe", "\"lb3{old_garland[3..]}\"", is_heard: false)
  tab.store(:local, "set-aside", "\{\"codes\":[\"{old_garland}\"]}", is_heard: false)
  tab.visit("/")
  tab.click("Decorate")
  expect changes_from(garland, tab) == ["1: 37 mm leaf"] and chosen_raag(tab) == "Free"
  tab.click("Tilang")
  tab.click("Your fringe 1")
  expect hung_pieces(tab) == garland and chosen_raag(tab) == "Free"
}

test "a damaged link shows the visitor's own fringe, in its own raag, and says so" {
  set_time_limit(120s)
  notice = "That link is damaged, so this is your own fringe."
  tab = open_decorate()
  tab.click("Durga")
  own = hung_pieces(tab)
  for code in [
    old_garland[..68],
    "bhupali.{old_garland[..68]}",
    "tilang.{old_garland}",
    "",
    "%E0%A4",
  ] {
    tab.visit("/?fringe={code}")
    expect tab.is_visible(notice)
    tab.click("Decorate")
    expect hung_pieces(tab) == own and chosen_raag(tab) == "Durga" and tab.is_disabled("Undo")
  }

  for address in ["/", "/?fringe={old_garland}", "/?fringe=bhupali.{old_garland}"] {
    tab.visit(address)
    expect not tab.is_visible(notice)
  }
}

test "a fringe is set aside with its raag" {
  tab = open_decorate()
  tab.click("Durga")
  own = hung_pieces(tab)
  tab.visit("/?fringe={old_garland}")
  tab.click("Decorate")
  tab.click("Malkauns")
  tab.click("Your fringe 1")
  expect hung_pieces(tab) == own and chosen_raag(tab) == "Durga"
}

test "another tab's raag retunes the piece in hand, in silence" {
  tab = open_decorate()
  other = open_decorate()
  other.click("Rising moons")
  other.close()
  wait(2s)
  expect chosen_raag(tab) == "Malkauns" and size_in_hand(tab) == "51 mm, F6, komal Ga"
  expect tally(tab) == (0, 0)
}

test "the panel says what hangs on the chosen hook, whatever is in hand" {
  tab = open_decorate()
  expect tab.is_visible("Holds a 61 mm bell, E6, on 8 links")
  tab.type("Hook", "4")
  expect tab.is_visible("Holds a 49 mm leaf, F♯6, on 7 links")
  tab.click("Remove")
  tab.click("Durga")
  expect tab.is_visible("Holds a 48 mm leaf, G6, on 7 links")
  tab.click("Clear hook 5")
  expect tab.is_visible("This hook is bare")
}
