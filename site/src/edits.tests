import test_tabs
import ./visiting { hung_pieces, open_decorate, open_page, size_in_hand }

with test_tabs

test "hanging the same piece twice adds nothing to undo" {
  tab = open_page()
  tab.click("Decorate")
  garland = hung_pieces(tab)
  for _ in 0..2 { tab.click("Hang on hook 12") }
  expect hung_pieces(tab)[11] == "52 mm leaf"
  tab.press("ctrl+z")
  expect hung_pieces(tab) == garland and tab.is_disabled("Undo")
}

test "Undo goes back 200 changes, and no further" {
  set_time_limit(240s)
  tab = open_decorate()
  for click in 0..201 {
    tab.click(if click % 2 == 0 { "Higher" } else { "Lower" })
  }

  for _ in 0..200 {
    expect tab.is_enabled("Undo")
    tab.click("Undo")
  }

  expect tab.is_disabled("Undo") and tab.is_visible("Holds a 57 mm bell, F♯6, on 8 links")
}

test "Ctrl+Z undoes again each time that it repeats" {
  tab = open_decorate()
  garland = hung_pieces(tab)
  for pattern in ["Peepal leaves", "Anklet bells", "Rising moons"] { tab.click(pattern) }
  for key in ["ctrl", "z"] { tab.key_down(key) }
  for _ in 0..2 {
    expect tab.is_enabled("Undo")
    tab.key_repeat("z")
  }

  expect hung_pieces(tab) == garland and tab.is_disabled("Undo")
}

test "Undo and Redo keep the piece in hand to the raag that they bring back" {
  tab = open_decorate()
  tab.click("Malkauns")
  expect size_in_hand(tab) == "51 mm, F6, komal Ga"
  tab.click("Undo")
  expect size_in_hand(tab) == "52 mm, E6, Re"
  tab.click("Redo")
  expect size_in_hand(tab) == "51 mm, F6, komal Ga"
}
