// The garden that's being played, and the plan for it.
import ./rules/fans { fans_of }
import ./rules/lawn { Lawn }
import ./rules/levels
import ./rules/plan { RopeLength }
import ./rules/temptation

pub live level = levels.all[0]
pub var plan = levels.all[0].opening_plan

pub live plants = @level.garden.plants()
pub live tether = @plan.tether(@level.garden)
pub live arcs = fans_of(@tether)
pub live way_to_tulip = temptation.way_to_nearest_tulip(@tether, @plants)
pub live waiting_rope = temptation.waiting_rope(@tether, @way_to_tulip)

// The lawn as she would leave it.
pub live outcome = Lawn.grazed(@tether, @plants)

pub fn set_rope(length: Int) { @plan.rope = RopeLength.of(length) else return }
