// Links to a plan, which end in something like #cottage:4000-2750-4000.
import browser
import router
import ./editor
import ./game
import ./messages
import ./pasture
import ./rules/levels
import ./rules/notation

pub action copy_link() {
  skip if running

  page = window.location.origin + window.location.pathname
  if await Clipboard.write("{page}#{game.level.id}:{notation.write(game.plan)}") {
    messages.show("Copied a link to this plan.")
  } else {
    messages.show("This browser wouldn't copy the link.", is_error: true)
  }
}

task follow_link {
  restart on router.fragment()

  if router.fragment().is_empty() { return }
  (id, text) = router.fragment().cut(':')
  if levels.find(id) is some(level) and notation.parse(text else "", level) is some(plan) {
    pasture.move_to(level)
    editor.borrow(plan, "This plan came from a link.")
  } else {
    messages.show("The goat seems to have chewed that link.", is_error: true)
  }

  // Otherwise a reload would put the link's plan over whatever has been made of it since.
  router.replace("/")
}
