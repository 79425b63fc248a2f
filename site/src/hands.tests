// Helpers with which a page test opens the game, plays it and reads it back. Places in the garden
// are in millimeters.
import test_tabs { BrowserTab, TestColor, css, open_blank_tab, open_tab, wait }
import ./samples { no_score }

pub fn open_garden(address: Str = "/") -> BrowserTab {
  tab = open_tab(address)
  tab.set_frame_rate(10)
  wait(200ms)
  tab
}

// This draws one frame a second, which is quicker for a test that seldom looks at the picture.
pub fn open_page(address: Str = "/", browser: Str = "tab") -> BrowserTab {
  tab = open_tab(address, browser: browser)
  tab.set_frame_rate(1)
  tab
}

pub fn open_touch_screen(width: Int, height: Int, address: Str = "/") -> BrowserTab {
  tab = open_blank_tab()
  tab.add_touch_screen()
  tab.resize(width, height)
  tab.visit(address)
  tab.set_frame_rate(1)
  tab
}

pub fn open_my_garden() -> BrowserTab {
  tab = open_garden()
  tab.click("My Garden")
  tab
}

// This goes by the number on a garden's button, since its name may have a rosette in it.
pub fn go_to_garden(tab: BrowserTab, number: Int) {
  tab.click(css("nav button:nth-child({number})"))
}

pub fn go_to_friends(tab: BrowserTab) { go_to_garden(tab, 10) }

// The picture is 11.2 m wide, and the lawn starts 0.6 m into it.
pub fn pixel_of(tab: BrowserTab, x: Int, y: Int) -> (F64, F64) {
  scale = tab.bounding_box(css(".board")).width / 11_200.0
  (F64(x + 600) * scale, F64(y + 600) * scale)
}

pub fn color_of(tab: BrowserTab, layer: Str, x: Int, y: Int) -> TestColor {
  (left, top) = pixel_of(tab, x, y)
  tab.color_at(css(layer), left, top)
}

pub fn is_shaded(tab: BrowserTab, x: Int, y: Int) -> Bool { color_of(tab, "#shade", x, y).a > 0 }

pub fn looks_mown(tab: BrowserTab, x: Int, y: Int) -> Bool {
  color_of(tab, "#ground", x, y).r > 140
}

pub fn point(tab: BrowserTab, x: Int, y: Int) {
  (left, top) = pixel_of(tab, x, y)
  tab.point_at(css(".board"), left, top)
}

pub fn start_drag(tab: BrowserTab, from: (Int, Int), to: (Int, Int)) {
  point(tab, from.0, from.1)
  tab.pointer_down()
  point(tab, to.0, to.1)
}

pub fn drag(tab: BrowserTab, from: (Int, Int), to: (Int, Int)) {
  start_drag(tab, from, to)
  tab.pointer_up()
}

pub fn click_at(tab: BrowserTab, x: Int, y: Int) { drag(tab, (x, y), (x, y)) }

pub fn put_down(tab: BrowserTab, finger: Int, x: Int, y: Int) {
  (left, top) = pixel_of(tab, x, y)
  tab.finger_down(css(".board"), left, top, finger: finger)
}

pub fn slide(tab: BrowserTab, finger: Int, x: Int, y: Int) {
  (left, top) = pixel_of(tab, x, y)
  tab.finger_move(css(".board"), left, top, finger: finger)
}

pub fn drag_finger(tab: BrowserTab, from: (Int, Int), to: (Int, Int)) {
  put_down(tab, 1, from.0, from.1)
  slide(tab, 1, to.0, to.1)
  tab.finger_up()
}

// These look for the stake's red cap, and for the knob on a post, which is blue or yellow.
pub fn shows_stake(tab: BrowserTab, x: Int, y: Int) -> Bool {
  wait(100ms)
  color_of(tab, "#scene", x, y - 530) == TestColor { r: 232, g: 73, b: 47, a: 255 }
}

pub fn shows_post(tab: BrowserTab, x: Int, y: Int) -> Bool {
  wait(100ms)
  color = color_of(tab, "#scene", x, y - 410)
  (color.r, color.g, color.b) is (191, 231, 245) | (255, 217, 59)
}

pub fn text_of(tab: BrowserTab, selector: Str) -> Text { tab.texts(css(selector)).join(" | ") }

pub fn is_borrowed(tab: BrowserTab) -> Bool { tab.is_visible(no_score) }

pub fn targets_on(tab: BrowserTab) -> Text { text_of(tab, ".targets li").replace(" | ", ", ") }

pub fn best_on(tab: BrowserTab) -> Text {
  "{tab.name_of(css("nav [aria-pressed=true]"))} {text_of(tab, "#score small")}".trim()
}

pub fn percent_on(tab: BrowserTab) -> Int {
  text_of(tab, "#score b").replace("%", "").to_int() else panic("there's no percentage")
}

pub fn expect_best(tab: BrowserTab, best: Int?) {
  expect text_of(tab, "#score small") == (best.map(percent => "(best {percent}%)") else "")
}

// What the picture's name says is in the garden, after its opening words.
pub fn contents(tab: BrowserTab) -> Text {
  tab.name_of(css(".board")).cut_text("top left. ").1 else panic("the picture has no name")
}

pub fn add(tab: BrowserTab, thing: Str, from: (Int, Int), to: (Int, Int)) {
  tab.click("Add a {thing}")
  drag(tab, from, to)
}

// Escape ends the run of changes to the rope, so that each is a step. The first press may only
// close a tooltip.
pub fn step_rope(tab: BrowserTab, key: Str) {
  for pressed in [key, "escape", "escape"] { tab.press(pressed) }
}

pub fn graze_at_once(tab: BrowserTab) {
  tab.click("Let her graze")
  tab.click("Skip to the end")
}

// Copies a link, and returns the address that it leads to.
pub fn link_from(tab: BrowserTab) -> Text {
  tab.click("Copy a link to this plan")
  "/#{(tab.copied() else "").cut('#').1 else panic("no link was copied")}"
}

// This is for the garden that `yard_link` opens.
pub fn win_silver(tab: BrowserTab) {
  tab.type("Rope", "4000")
  graze_at_once(tab)
  expect text_of(tab, "#score, h3, #tufts")
    == "Lawn mown (best 45%) 45% | Silver rosette! | 835 eaten + 1,002 standing = 1,837 tufts"
  expect not tab.is_visible("Next garden")
}
