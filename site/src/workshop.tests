import test_tabs { css, wait }
import ./visiting {
  hung_hooks, hung_pieces, open_bare, open_decorate, open_page, place_of_pendant, tally,
}

with test_tabs

test "a chosen piece shows its tones, and is hung on the chosen hook and its opposite" {
  tab = open_bare()
  tab.click("Free")
  tab.click("Disk")
  tab.type("Size", "15")
  tab.type("Chain", "4")
  tab.type("Hook", "2")
  expect tab.texts(css(".reading")) == ["56 mm, A5", "4 links", "3 of 23"]
  expect tab.is_visible("Rings at 880, 1522, 2049, 3617, 5544 Hz")
  tab.click("Hang on hook 3")
  expect hung_pieces(tab) == ["56 mm disk", "56 mm disk"] and hung_hooks(tab) == [2, 20]

  // That's 632 + 4 × 13 + 3 + 1.1 × 0.285 × 55.5.
  expect place_of_pendant(tab, 0).1.is_near(704.4, 0.2)
}

test "a piece that's hung on its own is silent, and is heard once it has a neighbor" {
  tab = open_bare()
  tab.click("Both sides")
  tab.click("Hang on hook 12")
  wait(2s)
  expect hung_hooks(tab) == [11] and tally(tab) == (0, 0)
  tab.click("Bell")
  tab.type("Hook", "12")
  tab.click("Hang on hook 13")
  wait(1s)
  expect tab.texts(css(".struck")) == ["E6 52 mm leaf", "A6 52 mm bell"]
}

test "Remove takes pieces down" {
  tab = open_page()
  tab.click("Decorate")
  tab.click("Remove")
  expect tab.is_disabled("Size") and tab.is_disabled("Chain")
  tab.type("Hook", "0")
  tab.click("Clear hook 1")
  expect hung_hooks(tab) == List.filled_by(21, i => i + 1)
}

test "a pattern replaces the fringe, and stays marked until it's changed" {
  tab = open_page()
  tab.click("Decorate")
  tab.click("Anklet bells")
  expect hung_pieces(tab).count(name => name.ends_with("bell")) == 23
  expect tab.texts(css(`.patterns [aria-pressed="true"] small`)) == ["in raag Tilang"]
  tab.click("Hang on hook 12")
  expect tab.count(css(`.patterns [aria-pressed="true"]`)) == 0
}

test "the main button picks up too, and leaves a link's fringe unsaved" {
  tab = open_decorate(address: "/?fringe=da3{"---".repeat(22)}")
  tab.click("Pick up")
  tab.press("h")
  tab.type("Hook", "0")
  expect tab.count(css(".ghost-hook")) == 1 and tab.is_disabled("Hear it")
  tab.click("Pick up from hook 1")
  wait(1s)
  expect tab.texts(css(".reading")) == ["36 mm, C7", "3 links", "1 of 23"] and tally(tab) == (1, 1)
  expect tab.is_visible("Hang on hook 1") and tab.stored(:local, "fringe") is none
}
