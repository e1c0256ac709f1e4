import test_tabs { wait }
import ./rules/playing { hook_x }
import ./visiting { drawn_chains, hung_pieces, open_page, picture, start_sound }

with test_tabs

test "the right button presses nothing, brushes nothing and hangs nothing" {
  tab = open_page()
  start_sound(tab)
  (garland, chains) = (hung_pieces(tab), drawn_chains(tab))
  for (panel, y) in [("Play", 400.0), ("Play", 758.0), ("Decorate", 720.0)] {
    tab.click(panel)
    tab.point_at(picture(), hook_x(11), y)
    tab.right_click(picture())
    wait(300ms)
    expect drawn_chains(tab) == chains and hung_pieces(tab) == garland
  }

  expect tab.is_visible("0 collisions, 0 sounded") and tab.is_disabled("Undo")
}
