import test_tabs { open_tab, wait }
import ./visiting { press_truck, tally }

with test_tabs

test "each collision of a bounce is sounded once, and a still fringe starts no more" {
  set_time_limit(120s)
  tab = open_tab("/")
  tab.set_frame_rate(20)
  tab.click("Mute")
  tab.click("Mute")
  wait(2s)
  expect tally(tab) == (0, 0)

  press_truck(tab)
  wait(20s)
  (recorded, heard) = tally(tab)
  expect recorded > 100 and heard == recorded
  wait(1m)
  expect tally(tab) == (recorded, recorded)
}

test "the very first press is heard whole, though it's what starts the sound" {
  tab = open_tab("/")
  press_truck(tab)
  wait(1s)
  (recorded, heard) = tally(tab)
  expect recorded > 50 and heard == recorded
}

test "moving the volume turns muted sound back on" {
  tab = open_tab("/")
  tab.click("Mute")
  expect tab.attribute("Mute", "aria-pressed") == "true"
  tab.type("Volume", "40")
  expect tab.attribute("Mute", "aria-pressed") == "false" and tab.value("Volume") == "40"
}
