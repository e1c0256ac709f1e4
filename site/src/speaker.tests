import test_tabs { wait }
import ./visiting { open_page, press_truck, tally }

with test_tabs

test "each collision of a bounce is sounded once, and a still fringe starts no more" {
  set_time_limit(120s)
  tab = open_page()
  tab.click("Mute")
  tab.click("Mute")
  wait(2s)
  expect tally(tab) == (0, 0)

  press_truck(tab)
  wait(20s)
  (recorded, heard) = tally(tab)
  expect recorded > 100 and heard == recorded
  wait(1m)
  expect tally(tab) == (recorded, recorded)
}

test "the very first press is heard whole, though it's what starts the sound" {
  tab = open_page()
  press_truck(tab)
  wait(1s)

  // A hidden tab has no frames, which lets the last collisions reach the audio thread.
  tab.hide()
  wait(100ms)
  (recorded, heard) = tally(tab)
  expect recorded > 50 and heard == recorded
}

test "moving the volume turns muted sound back on" {
  tab = open_page()
  tab.click("Mute")
  expect tab.attribute("Mute", "aria-pressed") == "true"
  tab.type("Volume", "40")
  expect tab.attribute("Mute", "aria-pressed") == "false" and tab.value("Volume") == "40"
}
