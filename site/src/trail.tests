// A slow model of one garden's Undo and Redo, for the tests that make random visits. It shares no
// code with rules/history.stet, so that one slip can't change both.
import test_tabs { BrowserTab }

// These are all of the garden's steps, oldest first, and the one at `at` is on the screen.
pub data Trail<Step> { steps: List<Step>, at: Int = 0 }

pub fn Trail.current<Step: Copy>(self) -> Step { @steps[@at] }

pub fn Trail.add<Step: Equal + Copy + Owned>(edit self, step: Step) {
  if step == @current() { return }
  @steps.truncate(@at + 1)
  @steps.push(step)
  @at += 1
}

pub fn Trail.undo(edit self, tab: BrowserTab) {
  tab.press("ctrl+z")
  @at = max(@at - 1, 0)
}

pub fn Trail.redo(edit self, tab: BrowserTab) {
  tab.press("ctrl+shift+z")
  @at = min(@at + 1, @steps.size - 1)
}

pub fn Trail.expect_buttons_on(self, tab: BrowserTab) {
  expect tab.is_enabled("Undo") == (@at > 0)
  expect tab.is_enabled("Redo") == (@at < @steps.size - 1)
}
