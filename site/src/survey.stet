// All that follows from the garden and the plan on the screen, which may be partway through a drag.
import ./editor
import ./landscaper
import ./rules/fans { fans_of }
import ./rules/lawn { Lawn }
import ./rules/temptation

pub live plants = landscaper.garden.plants()
pub live tether = editor.draft.tether(landscaper.garden)
pub live arcs = fans_of(@tether)
pub live way_to_tulip = temptation.way_to_nearest_tulip(@tether, @plants)
pub live waiting_rope = temptation.waiting_rope(@tether, @way_to_tulip)

// The lawn as she would leave it.
pub live outcome = Lawn.grazed(@tether, @plants)
