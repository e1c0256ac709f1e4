import test_tabs { BrowserTab, css, wait }
import ./rules/design_code
import ./rules/patterns { Pattern }
import ./visiting {
  brush_roughly, hooks_held_aside, let_settle, open_page, picture, place_of_pendant, start_sound,
  tally,
}

with test_tabs

test "each button rings the fringe, and the hint goes" {
  tab = open_page()
  expect tab.is_visible("Press the truck, drag it sideways, or brush the chains")
  tab.click(each("Press the springs", "Brush the fringe", "Drive over the ruts"))
  wait(2s)
  expect tally(tab).1 > 10 and tab.count(css(".hint")) == 0
}

test "each key rings the fringe" {
  tab = open_page()
  tab.press(each("s", "b", "d"))
  wait(2s)
  expect tally(tab).1 > 10
}

test "pressing and brushing again at once leaves no hand behind" {
  set_time_limit(120s)
  tab = open_page()
  for _ in 0..2 {
    tab.click("Press the springs")
    tab.click("Brush the fringe")
    wait(200ms)
  }

  expect tab.count(css(".finger")) == 1
  wait(7s)
  expect tab.count(css(".finger")) == 0 and body_drop(tab).abs() < 0.1
}

// How far the truck's body is drawn below its place, in percent of the picture's height.
fn body_drop(tab: BrowserTab) -> F64 { body_shift(tab).1 }

// How far it's drawn to the right too.
fn body_shift(tab: BrowserTab) -> (F64, F64) {
  style = tab.attribute(css(".layer:has(#chevrons)"), "style") else ""
  numbers = style
    .replace("%", " ")
    .replace("px", " ")
    .replace(";", " ")
    .words()
    .list()
    .filter_map(word => word.to_float())
  (numbers.get(0) else 0.0, numbers.get(1) else 0.0)
}

test "a drag parks the truck in the same place, however soon after S it begins" {
  set_time_limit(120s)
  (delay, hold) = each((700ms, 1s), (250ms, 1s), (100ms, 0s))
  tab = open_page()
  start_sound(tab)
  wait(1s)
  tab.press("s")
  wait(delay)
  tab.point_at(picture(), 0.0, 400.0)
  tab.pointer_down()
  wait(hold)
  tab.point_at(picture(), 200.0, 400.0)
  wait(2s)
  tab.pointer_up()
  wait(1s)

  // The truck goes 250, and a fifth of that shows, in a picture that's 1000 wide.
  expect body_shift(tab).0.is_near(5.0, 0.001)
}

test "a truck that's dragged into a rut sinks by half the road's depth" {
  set_time_limit(120s)
  tab = open_page()
  tab.click("Dirt track")
  expect tab.attribute("Dirt track", "aria-pressed") == "true"
  tab.point_at(picture(), 0.0, 400.0)
  tab.pointer_down()
  tab.point_at(picture(), 139.2, 400.0)
  wait(1s)
  tab.pointer_up()
  wait(8s)

  // One wheel is 34 down, so the middle is 17 down, of 880. The hook is 204 above the ground.
  expect body_drop(tab).is_near(1.93, 0.02)
  expect place_of_pendant(tab, 11).0.is_near(0.2 * 174.0 + 204.0 * 34.0 / 580.0, 8.0)

  // The road has slid the other 139.2 to the left, at the wheels, which are 296 below the horizon.
  (_, skew) = (tab.attribute(css(".ground"), "style") else "").cut('(')
  angle = (skew else "").cut('r').0.to_float() else 0.0
  expect (296.0 * angle.tan()).is_near(-139.2, 0.1)
}

test "driving goes on until it's stopped" {
  set_time_limit(120s)
  tab = open_page()
  tab.click("Drive over the ruts")
  wait(8s)
  before = tally(tab).0
  wait(4s)
  expect tally(tab).0 > before + 50 and tab.is_visible("press again to stop")
  tab.click("Drive over the ruts")
  expect tab.attribute("Drive over the ruts", "aria-pressed") == "false"
  wait(20s)
  after = tally(tab).0
  wait(4s)
  expect tally(tab).0 == after
}

test "rough brushing tangles the chains, and they can be combed out" {
  set_time_limit(120s)
  tab = open_page()
  expect tab.is_visible("No tangles") and tab.is_disabled("Comb out")
  brush_roughly(tab)
  wait(5s)
  expect tab.count(css(".knot")) > 0
  expect tab.texts(css(".tangles span")) == [tab.count(css(".knot")).with_noun("tangle", "tangles")]
  tab.click("Comb out")
  expect tab.is_visible("No tangles") and tab.count(css(".knot")) == 0
}

test "chains that a brush leaves held aside are counted, and one combing hangs them all straight" {
  set_time_limit(240s)
  tab = open_page(address: "/?fringe={design_code.write(each(Pattern.all).design())}")
  tab.click("Brush the fringe")
  let_settle(tab)
  if not hooks_held_aside(tab).is_empty() {
    expect not tab.is_visible("No tangles") and tab.is_enabled("Comb out")
    tab.click("Comb out")
    let_settle(tab)
  }

  expect hooks_held_aside(tab) == []
  (recorded, sounded) = tally(tab)
  expect tab.is_visible("No tangles") and recorded == sounded > 0
}

test "a key that's held down counts once" {
  tab = open_page()
  start_sound(tab)
  tab.key_down("d")
  tab.key_repeat("d")
  tab.key_up("d")
  expect tab.attribute("Drive over the ruts", "aria-pressed") == "true"
}
