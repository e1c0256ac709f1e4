import test_tabs { css, wait }
import ./visiting { open_on_phone, open_page, picture, tally }

with test_tabs

test "a touch screen asks for a tap, on the picture and clear of the fringe, until it has one" {
  (width, height) = each((320, 568), (390, 800), (844, 390), (1024, 1366))
  tab = open_on_phone()
  tab.resize(width, height)
  (sign, stage) = (tab.bounding_box("Tap to start"), tab.bounding_box(css(".stage")))
  expect stage.x < sign.x and sign.x + sign.width < stage.x + stage.width
  expect stage.y < sign.y and sign.y + sign.height < tab.bounding_box(css(".hung")).y
  expect sign.height >= 44.0

  tab.tap("Tap to start")
  wait(4s)
  expect tab.texts(css(".signs > *")).is_empty() and tally(tab) == (0, 0)
}

test "a screen with a mouse asks for a tap only while a finger is waiting for one" {
  set_time_limit(120s)
  tab = open_page()
  wait(4s)
  expect not tab.is_visible("Tap to start")
  tab.finger_down(picture(), 0.0, 720.0)
  expect tab.is_visible("Tap to start")
  tab.cancel_touch()
  expect not tab.is_visible("Tap to start")
}
