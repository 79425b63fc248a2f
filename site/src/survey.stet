// The garden on the screen, and all that follows from it and the plan there. Either of those may be
// partway through a drag.
import ./controls
import ./editor
import ./game
import ./landscaper
import ./rules/fans { fans_of }
import ./rules/homemade { my_garden }
import ./rules/lawn { Lawn }
import ./rules/temptation

pub live level = if controls.is_laying_out { my_garden(landscaper.draft) } else { game.level }
pub live garden = @level.garden
pub live plants = @garden.plants()
pub live tether = editor.draft.tether(@garden)
pub live arcs = fans_of(@tether)
pub live way_to_tulip = temptation.way_to_nearest_tulip(@tether, @plants)
pub live waiting_rope = temptation.waiting_rope(@tether, @way_to_tulip)

// The lawn as she would leave it.
pub live outcome = Lawn.grazed(@tether, @plants)
