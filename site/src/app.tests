import test_tabs { BrowserTab, css, wait }
import ./rules/playing { hook_x }
import ./visiting {
  drawn_chains, let_settle, open_page, pendant_places, picture, place_of_pendant, start_sound,
  tally,
}

with test_tabs

test "the fringe hangs straight down from its 23 hooks" {
  tab = open_page()
  places = pendant_places(tab)
  expect places.map(place => place.0) == List.filled_by(23, hook => hook_x(hook))

  // The middle one is a 61 mm bell on eight links: 632 + 8 × 13 + 3 + 1.1 × 0.285 × 60.5.
  expect places[11].1 == 758.0
}

test "a press lowers the fringe until it's let go" {
  set_time_limit(120s)
  tab = open_page()
  tab.point_at(picture(), 0.0, 400.0)
  tab.pointer_down()
  wait(3s)
  expect place_of_pendant(tab, 11).1.is_near(788.0, 1.5)
  tab.pointer_up()
  wait(6s)
  expect place_of_pendant(tab, 11).1.is_near(758.0, 1.5)
}

test "a brush sweeps aside the pendants that it reaches, and no others" {
  tab = open_page()
  tab.point_at(picture(), -440.0, 720.0)
  tab.pointer_down()
  tab.point_at(picture(), -300.0, 720.0)
  wait(200ms)
  expect place_of_pendant(tab, 0).0 > hook_x(0) + 10.0
  expect place_of_pendant(tab, 22).0 == hook_x(22)
}

const right_bells = "/?fringe={"---".repeat(15)}{"bs7".repeat(8)}"

// Goes through the fringe from the left end of the bumper, to one of these places every 50 ms, and
// lets go at once.
fn swipe(tab: BrowserTab, places: [F64], is_finger: Bool = false) {
  if is_finger {
    tab.finger_down(picture(), -425.0, 720.0)
  } else {
    tab.point_at(picture(), -425.0, 720.0)
    tab.pointer_down()
  }

  for x in places {
    wait(50ms)
    if is_finger { tab.finger_move(picture(), x, 720.0) } else { tab.point_at(picture(), x, 720.0) }
  }

  if is_finger { tab.finger_up() } else { tab.pointer_up() }
}

test "a quick swipe swings all eight bells at the far end, and is done within a second" {
  set_time_limit(240s)
  across: List<F64> = [-255.0, -85.0, 85.0, 255.0, 425.0]
  (places, is_finger) = each(
    (across, false),
    (across, true),
    ([-140.0, 140.0, 425.0].list(), false),
    (across + [255.0, 85.0, -85.0, -255.0, -425.0], false),
  )
  tab = open_page(address: right_bells)
  if is_finger { tab.resize(390, 844) }
  start_sound(tab)
  swipe(tab, places, is_finger: is_finger)
  var swung = Set<Int>()
  for _ in 0..10 {
    wait(100ms)
    for i, (x, _) in pendant_places(tab) {
      if not x.is_near(hook_x(15 + i), 10.0) { swung.add(i) }
    }
  }

  expect swung.size == 8 and tab.count(css(".finger")) == 0
  let_settle(tab)
  (recorded, sounded) = tally(tab)
  expect recorded == sounded > 0
}

test "a quick swipe that stops short of the bells moves none of them" {
  tab = open_page(address: right_bells)
  start_sound(tab)
  chains = drawn_chains(tab)
  swipe(tab, [-250.0, -72.0])
  wait(2s)
  expect drawn_chains(tab) == chains and tab.is_visible("0 collisions, 0 sounded")
}

test "the whole fringe shows, and nothing spills sideways, on a phone or a monitor" {
  (width, height) = each((360, 740), (844, 390), (1920, 1080))
  tab = open_page()
  tab.resize(width, height)
  tab.click(each("Play", "Decorate"))
  expect not tab.overflows_horizontally(css("html"))
    and not tab.overflows_horizontally(css("aside"))
  (stage, fringe) = (tab.bounding_box(css(".stage")), tab.bounding_box(css(".hung")))
  expect stage.x < fringe.x and fringe.x + fringe.width < stage.x + stage.width
  expect fringe.y + fringe.height < stage.y + stage.height and fringe.width > 0.5 * stage.width
}

test "the hint is clear of the longest pendants, on any screen" {
  set_time_limit(120s)
  tab = open_page(address: "/?fringe={"ls9".repeat(23)}")
  for panel in ["Play", "Decorate"] {
    tab.click(panel)
    for (width, height) in [
      (320, 480), (320, 568), (320, 800), (568, 320), (844, 390), (600, 960), (1280, 800),
    ] {
      tab.resize(width, height)
      (hint, stage) = (tab.bounding_box(css(".hint")), tab.bounding_box(css(".stage")))
      expect not hint.overlaps(tab.bounding_box(css(".hung")))
      expect hint.y + hint.height <= stage.y + stage.height
    }
  }
}

test "at 1280 × 800, the whole of Decorate shows without scrolling, and so do the counts" {
  tab = open_page()
  tab.resize(1280, 800)
  for control in ["Decorate", "Malkauns", "Disk"] { tab.click(control) }
  (top, bottom) = (tab.bounding_box(css("h1")), tab.bounding_box(css(".tally")))
  expect top.y >= 0.0 and bottom.y + bottom.height <= 800.0

  // The panel has its bottom margin too, so it gets no scroll bar.
  volume = tab.bounding_box(css(".volume"))
  expect volume.y + volume.height <= 794.0
}

test "on the narrowest screens, the longest reading fits, and no control spills" {
  (width, height) = each((320, 568), (568, 320))
  tab = open_page()
  tab.resize(width, height)
  for control in ["Decorate", "Malkauns", "Disk"] { tab.click(control) }
  tab.press_in("Size", "right")
  expect tab.is_visible("54 mm, A♯5, komal Dha")
  expect not tab.overflows_horizontally(css(".in-hand strong"))
  tab.click("Pick up")
  for part in ["aside", ".raags", ".shapes", ".at-hook", ".shifts"] {
    expect not tab.overflows_horizontally(css(part))
  }
}

test "nothing that's done at random breaks the page" {
  set_time_limit(240s)
  open_page().run_random_steps(40)
}
