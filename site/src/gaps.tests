// The marks where a post or a wall's end stops short. The figures are the ticket's.
import test_tabs { BrowserTab, wait }
import ./hands { color_of, contents, drag, graze_at_once, open_garden, text_of }

with test_tabs

const leaky_link = "/#friend:2,red_emperor-750-750-500,wall-0-2250-5750-750:2500-2000-6000:12000-1000-4000-3750-0-3750-1250"

fn gaps_told(tab: BrowserTab) -> List<Text> {
  contents(tab).split_text(" There's a narrow gap at ").list()[1..].map(it => Text(it))
}

// The mark is the only thing in the picture that's magenta, and it goes all round its spot.
fn shows_mark(tab: BrowserTab, x: Int, y: Int) -> Bool {
  wait(100ms)
  [(-1, -1), (1, -1), (-1, 1), (1, 1)].all(((right, down)) => {
    color = color_of(tab, "#scene", x + 140 * right, y + 140 * down)
    color.r > 230 and color.g < 60 and color.b > 180
  })
}

test "a post that stops short inside a wall's stones is marked, until it's dragged across" {
  set_time_limit(120s)
  tab = open_garden(address: leaky_link)
  expect gaps_told(tab) == ["(3.75, 1.25)."] and shows_mark(tab, 3750, 1250)
  expect text_of(tab, "#score b, #danger") == "100% | She can reach 7 tulips!"
  drag(tab, (3750, 1250), (3750, 1500))
  expect gaps_told(tab) == [] and not shows_mark(tab, 3750, 1250)
  graze_at_once(tab)
  expect text_of(tab, "#score b, #tufts, #lost b")
    == "93% | 1,813 eaten + 133 standing = 1,946 tufts | None"
}
