// Helpers with which a page test points at the garden and looks at it, in millimeters.
import test_tabs { BrowserTab, TestColor, css, open_blank_tab, open_tab, wait }

pub fn open_garden(address: Str = "/") -> BrowserTab {
  tab = open_tab(address)
  tab.set_frame_rate(10)
  wait(200ms)
  tab
}

pub fn open_touch_screen(width: Int, height: Int, address: Str = "/") -> BrowserTab {
  tab = open_blank_tab()
  tab.add_touch_screen()
  tab.resize(width, height)
  tab.visit(address)
  tab.set_frame_rate(1)
  tab
}

pub fn open_my_garden() -> BrowserTab {
  tab = open_garden()
  tab.click(css("nav button:nth-child(9)"))
  tab
}

// The picture is 11.2 m wide, and the lawn starts 0.6 m into it.
pub fn pixel_of(tab: BrowserTab, x: Int, y: Int) -> (F64, F64) {
  scale = tab.bounding_box(css(".board")).width / 11_200.0
  (F64(x + 600) * scale, F64(y + 600) * scale)
}

pub fn color_of(tab: BrowserTab, layer: Str, x: Int, y: Int) -> TestColor {
  (left, top) = pixel_of(tab, x, y)
  tab.color_at(css(layer), left, top)
}

pub fn is_shaded(tab: BrowserTab, x: Int, y: Int) -> Bool { color_of(tab, "#shade", x, y).a > 0 }

pub fn looks_mown(tab: BrowserTab, x: Int, y: Int) -> Bool {
  color_of(tab, "#ground", x, y).r > 140
}

pub fn point(tab: BrowserTab, x: Int, y: Int) {
  (left, top) = pixel_of(tab, x, y)
  tab.point_at(css(".board"), left, top)
}

pub fn start_drag(tab: BrowserTab, from: (Int, Int), to: (Int, Int)) {
  point(tab, from.0, from.1)
  tab.pointer_down()
  point(tab, to.0, to.1)
}

pub fn drag(tab: BrowserTab, from: (Int, Int), to: (Int, Int)) {
  start_drag(tab, from, to)
  tab.pointer_up()
}

pub fn click_at(tab: BrowserTab, x: Int, y: Int) { drag(tab, (x, y), (x, y)) }

// These look for the stake's red cap, and for the knob on a post, which is blue or yellow.
pub fn shows_stake(tab: BrowserTab, x: Int, y: Int) -> Bool {
  wait(100ms)
  color_of(tab, "#scene", x, y - 530) == TestColor { r: 232, g: 73, b: 47, a: 255 }
}

pub fn shows_post(tab: BrowserTab, x: Int, y: Int) -> Bool {
  wait(100ms)
  color = color_of(tab, "#scene", x, y - 410)
  (color.r, color.g, color.b) is (191, 231, 245) | (255, 217, 59)
}

pub fn text_of(tab: BrowserTab, selector: Str) -> Text { tab.texts(css(selector)).join(" | ") }

pub fn is_borrowed(tab: BrowserTab) -> Bool { tab.is_visible("Borrowed plan: no score is kept.") }

// What the picture's name says is in the garden, after its opening words.
pub fn contents(tab: BrowserTab) -> Text {
  tab.name_of(css(".board")).cut_text("top left. ").1 else panic("the picture has no name")
}

pub fn add(tab: BrowserTab, thing: Str, from: (Int, Int), to: (Int, Int)) {
  tab.click("Add a {thing}")
  drag(tab, from, to)
}

pub fn graze_at_once(tab: BrowserTab) {
  tab.click("Let her graze")
  tab.click("Skip to the end")
}
