import test_tabs { BrowserTab, css, open_blank_tab, open_tab, wait }
import ./rules/playing { hook_x }
import ./visiting {
  brush_roughly, changes_from, chosen_raag, drawn_chains, hooks_held_aside, hung_pieces, let_settle,
  old_garland, open_bare, open_decorate, open_page, pendant_places, picture, size_in_hand, tally,
}

with test_tabs

const one_bell = "bs8{"---".repeat(22)}"

test "the fringe is still there after a reload, hanging silent" {
  tab = open_bare()
  tab.click("Hang on hook 12")
  tab.click("Peepal leaves")
  tab.click("Undo")
  tab.reload()
  wait(1s)
  expect hung_pieces(tab) == ["52 mm leaf"] and tally(tab) == (0, 0)
}

test "a copied link gives a friend the same fringe" {
  tab = open_page()
  tab.click("Decorate")
  tab.click("Rising moons")
  tab.click("Copy link")
  expect tab.is_visible("Copied. Whoever opens the link gets this fringe.")
  (_, query) = (tab.copied() else "").cut('?')
  moons = hung_pieces(tab)
  friend = open_tab("/?{query else ""}", browser: "friend")
  expect hung_pieces(friend) == moons and moons[0] == "59 mm disk"
}

test "opening a link doesn't lose the visitor's own fringe" {
  tab = open_bare()
  tab.click("Hang on hook 12")
  tab.visit("/?fringe={one_bell}")
  expect hung_pieces(tab) == ["61 mm bell"]
  tab.visit("/")
  expect hung_pieces(tab) == ["52 mm leaf"]

  tab.visit("/?fringe={one_bell}")
  tab.click("Decorate")
  tab.click("Undo")
  expect hung_pieces(tab) == ["52 mm leaf"] and tab.address() == "/"
}

test "a change to a link's fringe outlasts a reload" {
  tab = open_page(address: "/?fringe={one_bell}")
  tab.click("Decorate")
  tab.click("Hang on hook 12")
  tab.reload()
  expect hung_pieces(tab) == ["61 mm bell", "52 mm leaf"]
}

// Every fringe that the visitor has: the one that shows, and those that a button brings back.
fn fringes_in_reach(tab: BrowserTab) -> List<List<Text>> {
  tab.visit("/")
  tab.click("Decorate")
  var fringes: List<List<Text>> = [hung_pieces(tab)]
  for number in 1..=tab.count(css(".set-aside button")) {
    tab.click("Your fringe {number}")
    fringes.push(hung_pieces(tab))
  }

  fringes
}

type Change = piece | pattern | removal | undo_and_redo | with_no_room | in_two_tabs

test "however links' fringes are changed, none that the visitor had made is lost" {
  set_time_limit(240s)
  change = each(Change.all)
  tab = open_bare()
  tab.click("Hang on hook 12")
  var made = List<List<Text>>()
  for link in [one_bell, "da3{"---".repeat(22)}"] {
    made.push(hung_pieces(tab))
    tab.visit("/?fringe={link}")
    tab.click("Decorate")
    tab.set_storage_full(change == :with_no_room)
    match change {
      :piece | :with_no_room | :in_two_tabs => tab.click("Hang on hook 12")
      :pattern => tab.click("Anklet bells")
      :removal => tab.click("Remove all")
      :undo_and_redo => for button in ["Undo", "Redo"] { tab.click(button) }
    }

    tab.set_storage_full(false)
    if change == :in_two_tabs { tab.store(:local, "fringe", "\"{link[..66]}la3\"") }

    // They come back another day, and make something of the link's fringe if it was saved.
    tab.visit("/")
    tab.click("Decorate")
    tab.click("Disk")
    if change != :with_no_room { tab.click("Hang on hook 12") }
  }

  in_reach = fringes_in_reach(tab)
  expect made.all(fringe => in_reach.has(fringe))
}

test "a fringe is set aside once, and not if it's ready-made or the link is only looked at" {
  tab = open_page(address: "/?fringe={one_bell}")
  tab.click("Decorate")
  tab.click("Hang on hook 12")
  expect tab.count(css(".set-aside button")) == 0
  for count in [0, 1] {
    tab.visit("/?fringe={one_bell}")
    tab.click("Decorate")
    expect tab.count(css(".set-aside button")) == count
    tab.click("Undo")
    expect tab.count(css(".set-aside button")) == 1
  }
}

test "a damaged link or a damaged save gives the usual fringe" {
  tab = open_blank_tab()
  tab.store(:local, "fringe", each("\"bs8\"", "\{"))
  tab.visit("/?fringe=nonsense")
  expect hung_pieces(tab).size == 23
}

test "Tilang changes eleven hooks and the hand, and outlasts a reload and a link, in silence" {
  tab = open_decorate()
  garland = hung_pieces(tab)
  tab.click("Tilang")
  changes = changes_from(garland, tab)
  expect changes.size == 11 and size_in_hand(tab) == "56 mm, D6, Sa"
  expect changes[4..7] == ["11: 56 mm leaf", "12: 57 mm bell", "13: 56 mm leaf"]
  expect tab.count(css(`.patterns [aria-pressed="true"]`)) == 0

  tab.click("Copy link")
  (_, query) = (tab.copied() else "").cut('?')
  tab.reload()
  for it in [tab, open_tab("/?{query else ""}", browser: "friend")] {
    it.click("Decorate")
    wait(1s)
    expect changes_from(garland, it) == changes and chosen_raag(it) == "Tilang"
    expect size_in_hand(it) == "56 mm, D6, Sa" and tally(it) == (0, 0)
  }
}

test "a link or a save from before there were raags is Free, with every piece as it was" {
  tab = open_decorate()
  garland = hung_pieces(tab)
  tab.visit("/?fringe={old_garland}")
  tab.click("Decorate")
  expect hung_pieces(tab) == garland and chosen_raag(tab) == "Free"

  tab.store(:local, "fringe", "\"lb3{old_garland[3..]}\"", is_heard: false)
  tab.store(:local, "set-aside", "\{\"codes\":[\"{old_garland}\"]}", is_heard: false)
  tab.visit("/")
  tab.click("Decorate")
  expect changes_from(garland, tab) == ["1: 37 mm leaf"] and chosen_raag(tab) == "Free"
  tab.click("Tilang")
  tab.click("Your fringe 1")
  expect hung_pieces(tab) == garland and chosen_raag(tab) == "Free"
}

test "a damaged link shows the visitor's own fringe, in its own raag, and says so" {
  set_time_limit(120s)
  notice = "That link is damaged, so this is your own fringe."
  tab = open_decorate()
  tab.click("Durga")
  own = hung_pieces(tab)
  for code in [
    old_garland[..68],
    "bhupali.{old_garland[..68]}",
    "tilang.{old_garland}",
    "",
    "%E0%A4",
  ] {
    tab.visit("/?fringe={code}")
    expect tab.is_visible(notice)
    tab.click("Decorate")
    expect hung_pieces(tab) == own and chosen_raag(tab) == "Durga" and tab.is_disabled("Undo")
  }

  for address in ["/", "/?fringe={old_garland}", "/?fringe=bhupali.{old_garland}"] {
    tab.visit(address)
    expect not tab.is_visible(notice)
  }
}

test "a fringe is set aside with its raag" {
  tab = open_decorate()
  tab.click("Durga")
  own = hung_pieces(tab)
  tab.visit("/?fringe={old_garland}")
  tab.click("Decorate")
  tab.click("Malkauns")
  tab.click("Your fringe 1")
  expect hung_pieces(tab) == own and chosen_raag(tab) == "Durga"
}

test "Higher sets the visitor's own fringe aside for a link's, and stays under the pointer" {
  tab = open_decorate()
  tab.click("Higher")
  own = hung_pieces(tab)
  tab.visit("/?fringe={old_garland}")
  tab.resize(1280, 800)
  tab.click("Decorate")
  place = tab.bounding_box("Higher")
  tab.click("Higher")
  expect tab.bounding_box("Higher") == place
  tab.click("Your fringe 1")
  expect hung_pieces(tab) == own
}

test "another tab's change is followed, and can't be undone from here" {
  tab = open_bare()
  tab.store(:local, "fringe", "\"{one_bell}\"")
  expect hung_pieces(tab) == ["61 mm bell"] and tab.is_disabled("Undo")
}

fn save_elsewhere(tab: BrowserTab, design: Design) {
  tab.store(:local, "fringe", "\"{design_code.write(design)}\"")
}

test "another tab's bells appear in silence, and a fringe that's then chosen here swings" {
  set_time_limit(120s)
  tab = open_page()
  tab.click("Decorate")
  save_elsewhere(tab, Pattern.anklet.design())
  expect hung_pieces(tab).count(name => name.ends_with("bell")) == 23
  places = pendant_places(tab)
  wait(10s)
  expect tally(tab) == (0, 0) and pendant_places(tab) == places

  tab.click("Garland")
  wait(2s)
  expect tally(tab).1 > 10
}

test "chains that were held aside by those that another tab takes down hang straight, in silence" {
  set_time_limit(240s)
  var design = Pattern.anklet.design()
  tab = open_page()
  save_elsewhere(tab, design)
  tab.click("Brush the fringe")
  let_settle(tab)
  counts = tally(tab)
  expect hooks_held_aside(tab).size >= 2

  for hook in 1..23 by 2 { design.hang(hook, none, false) }
  save_elsewhere(tab, design)
  wait(1s)
  for i, (x, _) in pendant_places(tab) { expect x.is_near(hook_x(2 * i), 3.0) }
  expect tab.is_visible("No tangles") and tally(tab) == counts
}

type Past = untouched | tangled | parked_in_a_rut | changed_here | undone_here

test "however the fringe came to be still, nothing that another tab saves moves it or rings it" {
  set_time_limit(240s)
  tab = open_page()
  past = each(Past.all)
  match past {
    :untouched => {}
    :tangled => brush_roughly(tab)
    :parked_in_a_rut => {
      tab.point_at(picture(), 0.0, 400.0)
      tab.pointer_down()
      tab.point_at(picture(), 139.2, 400.0)
      tab.pointer_up()
    }
    :changed_here | :undone_here => {
      tab.click("Decorate")
      tab.click("Rising moons")
      if past == :undone_here { tab.click("Undo") }
    }
  }

  wait(20s)
  counts = tally(tab)
  var gappy = Pattern.garland.design()
  for hook in 0..23 by 2 { gappy.hang(hook, none, false) }
  designs = [gappy, Design.bare()] + Pattern.all.map(it => it.design())
  saves = designs.map(it => some("\"{design_code.write(it)}\"")) + [some("\{"), none]
  for save in saves {
    tab.store(:local, "fringe", save)
    chains = drawn_chains(tab)
    wait(1s)
    expect tally(tab) == counts and drawn_chains(tab) == chains
  }
}

test "a moving fringe goes on moving, though another tab changes every piece" {
  set_time_limit(120s)
  tab = open_page()
  tab.click(each("Press the springs", "Brush the fringe", "Drive over the ruts"))
  wait(1800ms)
  save_elsewhere(tab, Pattern.anklet.design())
  (before, _) = tally(tab)
  wait(1s)
  expect hung_pieces(tab).count(name => name.ends_with("bell")) == 23
  expect tally(tab).0 > before + 10
}

test "another tab's raag retunes the piece in hand, in silence" {
  tab = open_decorate()
  other = open_decorate()
  other.click("Rising moons")
  other.close()
  wait(2s)
  expect chosen_raag(tab) == "Malkauns" and size_in_hand(tab) == "51 mm, F6, komal Ga"
  expect tally(tab) == (0, 0)
}
