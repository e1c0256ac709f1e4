import test_tabs { css, wait }
import ./visiting { open_page, picture }

with test_tabs

test "a tap that swings one pendant into the next shows those two" {
  tab = open_page()
  expect tab.is_visible("The last two pendants to strike each other will show here.")
  expect tab.count(css(".ribbon circle")) == 0

  // This catches only the second last pendant, which is a disk, and sends it toward the last.
  tab.point_at(picture(), 374.0, 750.0)
  tab.pointer_down()
  tab.pointer_up()
  wait(250ms)
  expect tab.texts(css(".struck")) == ["B5 52 mm disk", "B6 43 mm leaf"]
  expect tab.count(css(".glint")) == 2

  // B5 is a semitone below C6, which is at 80, and an octave is 32 high.
  expect tab.count(css(".ribbon circle")) == 2
  expect tab.attribute(css(".ribbon circle:nth-of-type(1)"), "cy") == "83"
  expect tab.attribute(css(".ribbon circle:nth-of-type(2)"), "cy") == "51"
}
