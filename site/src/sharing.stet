// Links to a plan or a garden, which end in something like #cottage:4000-2750-4000, and copying
// a garden that came by one.
import browser
import router
import ./changes
import ./game
import ./messages
import ./pasture
import ./rules/homemade { least_to_send }
import ./rules/links { Link }
import ./saves

pub action copy_link() {
  skip if running

  link = Link.from(game.level, game.plan) else {
    messages.show("Mow at least {least_to_send}% and spare every tulip first.", is_error: true)
    return
  }

  page = window.location.origin + window.location.pathname
  if await Clipboard.write("{page}#{link.write()}") {
    messages.show("Copied a link to this plan.")
  } else {
    messages.show("This browser wouldn't copy the link.", is_error: true)
  }
}

task follow_link {
  restart on router.fragment()

  if router.fragment().is_empty() { return }
  if Link.parse(router.fragment()) is some(link) {
    open(link)
  } else {
    messages.show("The goat seems to have chewed that link.", is_error: true)
  }

  // Otherwise a reload would put the link's plan over whatever has been made of it since.
  router.replace("/")
}

fn open(link: Link) {
  is_new_layout = saves.is_new_layout(link.level)
  if link.level.kind is :friends(_, _) { saves.keep_friends_garden(link.level) }
  pasture.move_to(link.level)
  plan = link.plan else {
    messages.show("This garden came from a link. Can you match your friend's plan?")
    return
  }

  is_step = changes.borrow(plan)

  // Each layout has its own steps, so Undo doesn't lead back to the one that was replaced.
  if is_new_layout {
    messages.show("This garden and plan came from a link.")
  } else {
    messages.show_borrowed("This plan came from a link.", is_step)
  }
}

pub fn copy_to_my_garden() {
  :friends(layout, _) = game.level.kind else return
  is_step = changes.copy_to_my_garden(layout, game.entry)
  pasture.move_to(saves.my_garden)
  if is_step {
    messages.show("Copied to My Garden. Undo brings your old one back.", promises_undo: true)
  } else {
    messages.show("My Garden already has this.")
  }
}
