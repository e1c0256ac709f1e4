import test_tabs { wait }
import ./visiting {
  brush_roughly, drawn_chains, open_on_phone, open_page, picture, press_truck, tally,
}

with test_tabs

test "each collision of a bounce is sounded once, and a still fringe starts no more" {
  set_time_limit(120s)
  tab = open_page()
  tab.click("Mute")
  tab.click("Mute")
  wait(2s)
  expect tally(tab) == (0, 0)

  press_truck(tab)
  wait(20s)
  (recorded, heard) = tally(tab)
  expect recorded > 100 and heard == recorded
  wait(1m)
  expect tally(tab) == (recorded, recorded)
}

test "the very first press is heard whole, though it's what starts the sound" {
  set_time_limit(120s)
  tab = open_page()
  press_truck(tab)
  wait(1s)

  // A hidden tab has no frames, which lets the last collisions reach the audio thread.
  tab.hide()
  wait(100ms)
  (recorded, heard) = tally(tab)
  expect recorded > 50 and heard == recorded
}

type First = tap | click | key | push

test "a first tap on a button, a first key or a first push with a mouse gives a whole bounce" {
  set_time_limit(120s)
  first = each(First.all)
  tab = if first == :tap { open_on_phone() } else { open_page() }
  match first {
    :tap => tab.tap("Press the springs")
    :click => tab.click("Press the springs")
    :key => tab.press("s")
    :push => press_truck(tab)
  }

  wait(20s)
  (recorded, heard) = tally(tab)
  expect recorded > 50 and heard == recorded
}

test "the first collisions after a change of design are sounded like any others" {
  set_time_limit(120s)
  tab = open_page()
  press_truck(tab)
  wait(1s)
  before = tally(tab).0
  tab.click("Decorate")
  tab.click("Anklet bells")
  wait(1s)
  tab.hide()
  wait(100ms)
  (recorded, heard) = tally(tab)
  expect recorded > before > 0 and heard == recorded
}

test "moving the volume turns muted sound back on" {
  tab = open_page()
  tab.click("Mute")
  expect tab.attribute("Mute", "aria-pressed") == "true"
  tab.type("Volume", "40")
  expect tab.attribute("Mute", "aria-pressed") == "false" and tab.value("Volume") == "40"
}

test "the counts go on from where they were after the tangles are combed out" {
  set_time_limit(120s)
  tab = open_page()
  brush_roughly(tab)
  wait(16s)
  (before, _) = tally(tab)
  tab.click("Comb out")
  expect tally(tab).0 >= before > 0 and tally(tab).1 >= before
  tab.click("Press the springs")
  wait(20s)
  (recorded, heard) = tally(tab)
  expect recorded > before and heard == recorded
}

test "no control makes either count fall, or leaves a later collision unsounded" {
  set_time_limit(120s)
  tab = open_page()
  brush_roughly(tab)
  var counts = tally(tab)
  play = "Comb out,Highway,Dirt track,Press the springs,Brush the fringe,Drive over the ruts,Mute"
  hang = "Decorate,Hear it,Flick,Pick up,Pick up from hook 12,Durga,Disk,Both sides,Hang on hook 12,Remove,Clear hook 12,Remove all,Undo,Redo"
  for control in "{play},{hang},Anklet bells,Copy link,Play,Drive over the ruts".split(',') {
    tab.click(control)
    wait(100ms)
    expect tally(tab).0 >= counts.0 > 0 and tally(tab).1 >= counts.1
    counts = tally(tab)
  }

  tab.hide()
  wait(100ms)
  expect tally(tab).1 == tally(tab).0
}

test "on a phone, a first drag moves nothing, and after a tap the next one is heard whole" {
  set_time_limit(120s)
  tab = open_on_phone()
  expect tab.is_visible("Tap to start")
  chains = drawn_chains(tab)
  tab.finger_down(picture(), -400.0, 720.0)
  for x in [400.0, -400.0] {
    tab.finger_move(picture(), x, 720.0)
    wait(1s)
    expect tally(tab) == (0, 0) and drawn_chains(tab) == chains and tab.is_visible("Tap to start")
  }

  tab.finger_up()
  tab.tap(picture())
  tab.finger_down(picture(), -400.0, 720.0)
  tab.finger_move(picture(), 400.0, 720.0)
  wait(1s)
  expect not tab.is_visible("Tap to start")
  tab.finger_up()
  wait(20s)
  (recorded, heard) = tally(tab)
  expect recorded > 0 and heard == recorded
}
