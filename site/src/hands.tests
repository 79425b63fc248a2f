// Helpers with which a page test points at the garden and looks at it, in millimeters.
import test_tabs { BrowserTab, TestColor, css, open_tab, wait }

pub fn open_garden(address: Str = "/") -> BrowserTab {
  tab = open_tab(address)
  tab.set_frame_rate(10)
  wait(200ms)
  tab
}

// The picture is 11.2 m wide, and the lawn starts 0.6 m into it.
pub fn pixel_of(tab: BrowserTab, x: Int, y: Int) -> (F64, F64) {
  scale = tab.bounding_box(css(".board")).width / 11_200.0
  (F64(x + 600) * scale, F64(y + 600) * scale)
}

pub fn color_of(tab: BrowserTab, layer: Str, x: Int, y: Int) -> TestColor {
  (left, top) = pixel_of(tab, x, y)
  tab.color_at(css(layer), left, top)
}

pub fn is_shaded(tab: BrowserTab, x: Int, y: Int) -> Bool { color_of(tab, "#shade", x, y).a > 0 }
