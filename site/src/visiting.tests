// Helpers for the tests that open the page.
import test_tabs { BrowserTab, css, open_blank_tab, open_tab, wait }
import ./rules/playing { hook_x }

// Every frame has to be drawn, so there are as few as still keep the page in real time.
pub fn open_page(address: Str = "/") -> BrowserTab {
  tab = open_tab(address)
  tab.set_frame_rate(20)
  tab
}

pub fn open_on_phone() -> BrowserTab {
  tab = open_blank_tab()
  tab.add_touch_screen()
  tab.resize(390, 800)
  tab.visit("/")
  tab.set_frame_rate(20)
  tab
}

// Any key allows sound, which starts a moment later.
pub fn start_sound(tab: BrowserTab) {
  tab.press("x")
  wait(100ms)
}

pub fn picture() -> Text { css("svg.fringe") }

// Where each pendant is drawn, from the left. A pendant's transform begins "translate(X Y)".
pub fn pendant_places(tab: BrowserTab) -> List<(F64, F64)> {
  List.filled_by(tab.count(css(".hung .pendant")), i => place_of_pendant(tab, i))
}

pub fn place_of_pendant(tab: BrowserTab, index: Int) -> (F64, F64) {
  transform = tab.attribute(css(".hung .pendants > :nth-child({index + 1})"), "transform") else ""
  (inside, _) = (transform.strip_prefix("translate(") else "").cut(')')
  numbers = inside.words().list().filter_map(word => word.to_float())
  (numbers[0], numbers[1])
}

// The line through every link and pendant, which changes if any of them moves.
pub fn drawn_chains(tab: BrowserTab) -> Text {
  tab.attribute(css(".hung > g:first-child > path:first-child"), "d") else panic("no chains")
}

fn all_hooks() -> List<Int> { List.filled_by(23, hook => hook) }

// The hook that each pendant is nearest to, since they swing a little when they're first hung.
pub fn hung_hooks(tab: BrowserTab) -> List<Int> {
  pendant_places(tab)
    .filter_map(place => all_hooks().min_by(hook => (place.0 - hook_x(hook)).abs()))
}

// The hooks of a full fringe whose pendants are over 3 units from straight below. The truck has to
// be in the middle of the road.
pub fn hooks_held_aside(tab: BrowserTab) -> List<Int> {
  places = pendant_places(tab)
  all_hooks().filter(hook => (places[hook].0 - hook_x(hook)).abs() > 3.0)
}

// Waits until a whole second changes nothing that's drawn.
pub fn let_settle(tab: BrowserTab) {
  for _ in 0..25 {
    chains = drawn_chains(tab)
    wait(1s)
    if drawn_chains(tab) == chains { return }
  }

  panic("the fringe never settled")
}

// How many collisions the page says that there have been, and how many it says were sounded.
pub fn tally(tab: BrowserTab) -> (Int, Int) {
  numbers =
    tab.texts(css(".tally"))[0].replace(",", "").words().list().filter_map(word => word.to_int())
  (numbers[0], numbers[1])
}

pub fn press_truck(tab: BrowserTab) {
  tab.point_at(picture(), 0.0, 400.0)
  tab.pointer_down()
  wait(500ms)
  tab.pointer_up()
}

// This leaves a tangle.
pub fn brush_roughly(tab: BrowserTab) {
  tab.point_at(picture(), -450.0, 720.0)
  tab.pointer_down()
  for x in [450.0, -450.0, 450.0] {
    tab.point_at(picture(), x, 720.0)
    wait(600ms)
  }

  tab.pointer_up()
}

// What's drawn on the hooks that aren't bare, from the left, as in "48 mm leaf".
pub fn hung_pieces(tab: BrowserTab) -> List<Text> {
  List.filled_by(
    tab.count(css(".hung .pendant")),
    i => tab.attribute(css(".hung .pendants > :nth-child({i + 1})"), "data-piece") else "",
  )
}

pub fn open_decorate(address: Str = "/") -> BrowserTab {
  tab = open_page(address: address)
  tab.click("Decorate")
  tab
}

pub fn chosen_raag(tab: BrowserTab) -> Text {
  tab.texts(css(`.raags [aria-pressed="true"]`)).join(" and ")
}

// What the piece in hand reads, as in "52 mm, E6, Re".
pub fn size_in_hand(tab: BrowserTab) -> Text { tab.texts(css(".reading"))[0] }

pub fn open_bare() -> BrowserTab {
  tab = open_decorate()
  tab.click("Remove all")
  tab
}

// Garland, as it was written before there were raags.
pub const old_garland = "lg5dn6ls7bn7ll7ds6lp5bl5li6dp7ln8bs8ln8dp7li6bl5lp5ds6ll7bn7ls7dn6lg5"

// The hooks of a full fringe that no longer have these pieces, by the page's numbers for them,
// and what they have.
pub fn changes_from(before: [Text], tab: BrowserTab) -> List<Text> {
  now = hung_pieces(tab)
  List.filled_by(23, i => i).filter(i => now[i] != before[i]).map(i => "{i + 1}: {now[i]}")
}
